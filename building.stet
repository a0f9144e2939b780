// Builds and rearranges rules, without changing what they accept or cost.

part proofs/building

import ./lines { asks_for_all, is_below }
import ./rules { Rule, is_met_in, mentions, mentions_in }
import ./tables { are_positions }

// What a rule over numbered conditions costs.
pub spec fn cost_at(rule: Rule<Size>, prices: [u32]) -> Int {
  mentions(rule).sum(number => price_at(number, prices))
}

pub spec fn price_at(number: Int, prices: [u32]) -> Int {
  if 0 <= number < prices.size { prices[number] } else { 0 }
}

// No condition is in `fewer` more often than it's in `more`.
pub spec fn is_within(fewer: [Size], more: [Size]) -> Bool {
  every number: Size {
    fewer.count(each => each == number) <= more.count(each => each == number)
  }
}

// "Always" or "never".
pub fn constant(holds: Bool) -> Rule<Size> {
  if holds { :all_of([]) } else { :any_of([]) }
}

// Joins parts by "and", without an "and" inside another or a group of one.
pub fn all_of<C: Equal + Copy + Owned>(parts: [Rule<C>]) -> Rule<C> {
  claim every case: List<C> {
    is_met_in(result, case) == every part in parts { is_met_in(part, case) }
  }

  claim mentions(result) == mentions_in(parts)

  var flat = List<Rule<C>>()
  for at, part in parts {
    invariant mentions_in(flat) == mentions_in(parts[..at])
    invariant every case: List<C> {
      (every each in flat { is_met_in(each, case) })
        == every each in parts[..at] { is_met_in(each, case) }
    }

    if part is :all_of(inner) { flat.extend(inner) } else { flat.push(part) }
  }

  if flat is [only] { only } else { :all_of(flat) }
}

// Joins parts by "or", without an "or" inside another or a group of one.
pub fn any_of<C: Equal + Copy + Owned>(parts: [Rule<C>]) -> Rule<C> {
  claim every case: List<C> {
    is_met_in(result, case) == any part in parts { is_met_in(part, case) }
  }

  claim mentions(result) == mentions_in(parts)

  var flat = List<Rule<C>>()
  for at, part in parts {
    invariant mentions_in(flat) == mentions_in(parts[..at])
    invariant every case: List<C> {
      (any each in flat { is_met_in(each, case) })
        == any each in parts[..at] { is_met_in(each, case) }
    }

    if part is :any_of(inner) { flat.extend(inner) } else { flat.push(part) }
  }

  if flat is [only] { only } else { :any_of(flat) }
}

// The rule that asks for each of `conditions`, and for `rest`.
pub fn all_and<C: Key + Copy + Owned>(conditions: [C], rest: Rule<C>) -> Rule<C> {
  claim mentions(result) == conditions + mentions(rest)
  claim every case: List<C> {
    is_met_in(result, case)
      == (conditions.all(condition => case.has(condition)) and is_met_in(rest, case))
  }

  all_of(conditions.map(condition => Rule<C>.condition(condition)) + [rest])
}

// Replaces each number by the condition at that position.
pub fn labeled<C: Equal + Copy + Owned>(rule: Rule<Size>, conditions: [C]) -> Rule<C> {
  proved require is_below(mentions(rule), conditions.size)
  claim are_labels(mentions(result), mentions(rule), conditions)
  claim every case: List<C> {
    every numbers: List<Size> {
      if is_same_case(numbers, case, conditions) {
        is_met_in(result, case) == is_met_in(rule, numbers)
      }
    }
  }

  match rule {
    :condition(number) => :condition(conditions[number])
    :all_of(parts) => :all_of(labeled_parts(parts, conditions))
    :any_of(parts) => :any_of(labeled_parts(parts, conditions))
    :at_least(needed, parts) => :at_least(needed, labeled_parts(parts, conditions))
  }
}

fn labeled_parts<C: Equal + Copy + Owned>(parts: [Rule<Size>], conditions: [C]) -> List<Rule<C>> {
  proved require is_below(mentions_in(parts), conditions.size)
  claim result.size == parts.size
  claim are_labels(mentions_in(result), mentions_in(parts), conditions)
  claim every case: List<C> {
    every numbers: List<Size> {
      if is_same_case(numbers, case, conditions) {
        every at, part in parts { is_met_in(result[at], case) == is_met_in(part, numbers) }
      }
    }
  }

  var done = List<Rule<C>>()
  for part in parts { done.push(labeled(part, conditions)) }

  done
}

pub spec fn are_labels<C: Equal>(labels: [C], numbers: [Size], conditions: [C]) -> Bool {
  labels.size == numbers.size and every at, number in numbers {
    number < conditions.size and labels[at] == conditions[number]
  }
}

// `numbers` has the positions of just those conditions that are true in `case`.
pub spec fn is_same_case<C: Equal>(numbers: [Size], case: [C], conditions: [C]) -> Bool {
  every number, condition in conditions { numbers.has(number) == case.has(condition) }
}

// Replaces each condition by its position in `conditions`, which undoes `labeled`.
pub fn numbered<C: Key + Copy + Owned>(
  rule: Rule<C>,
  positions: Map<C, Size>,
  conditions: [C],
) -> Rule<Size> {
  proved require are_positions(positions, conditions), asks_for_all(conditions, mentions(rule))
  claim are_labels(mentions(rule), mentions(result), conditions)
  claim is_numbered_form(result, rule, conditions)

  match rule {
    :condition(condition) => :condition(positions[condition])
    :all_of(parts) => :all_of(numbered_parts(parts, positions, conditions))
    :any_of(parts) => :any_of(numbered_parts(parts, positions, conditions))
    :at_least(needed, parts) => :at_least(needed, numbered_parts(parts, positions, conditions))
  }
}

fn numbered_parts<C: Key + Copy + Owned>(
  parts: [Rule<C>],
  positions: Map<C, Size>,
  conditions: [C],
) -> List<Rule<Size>> {
  proved require are_positions(positions, conditions), asks_for_all(conditions, mentions_in(parts))
  claim result.size == parts.size
  claim are_labels(mentions_in(parts), mentions_in(result), conditions)
  claim every at, part in parts { is_numbered_form(result[at], part, conditions) }

  var done = List<Rule<Size>>()
  for part in parts { done.push(numbered(part, positions, conditions)) }

  done
}

// `by_number` accepts the same cases as `rule`, once they're put in terms of numbers.
pub spec fn is_numbered_form<C: Equal + Owned>(
  by_number: Rule<Size>,
  rule: Rule<C>,
  conditions: [C],
) -> Bool {
  every case: List<C> {
    every numbers: List<Size> {
      if is_same_case(numbers, case, conditions) {
        is_met_in(rule, case) == is_met_in(by_number, numbers)
      }
    }
  }
}

// Puts each group's short parts first.
pub fn in_reading_order(rule: Rule<Size>) -> Rule<Size> {
  claim every prices: List<u32> { cost_at(result, prices) == cost_at(rule, prices) }
  claim every count: Int {
    if is_below(mentions(rule), count) { is_below(mentions(result), count) }
  }

  claim every case: List<Size> { is_met_in(result, case) == is_met_in(rule, case) }

  match rule {
    :condition(_) => rule
    :all_of(parts) => :all_of(ordered_parts(parts))
    :any_of(parts) => :any_of(ordered_parts(parts))
    :at_least(needed, parts) => :at_least(needed, ordered_parts(parts))
  }
}

fn ordered_parts(parts: [Rule<Size>]) -> List<Rule<Size>> {
  claim result.size == parts.size
  claim every prices: List<u32> {
    result.sum(part => cost_at(part, prices)) == parts.sum(part => cost_at(part, prices))
  }

  claim every case: List<Size> {
    result.count(part => is_met_in(part, case)) == parts.count(part => is_met_in(part, case))
  }

  claim every count: Int {
    if is_below(mentions_in(parts), count) { is_below(mentions_in(result), count) }
  }

  ordered = parts.map(part => in_reading_order(part)).sorted_by(reading_order)
  proof below_part_by_part(parts)
  proof below_part_by_part(ordered)
  ordered
}

fn reading_order(rule: Rule<Size>) -> (Size, List<Size>) {
  numbers = rule.conditions()
  (numbers.size, numbers)
}
