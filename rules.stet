// The nested rule: what it accepts, what it costs to read, and how it's shown.

// A nested rule over conditions of type C. An empty all_of always holds, and an empty any_of never
// does.
pub type Rule<C: Owned> =
  | condition(C)
  | all_of(List<Rule<C>>)
  | any_of(List<Rule<C>>)
  | at_least(Size, List<Rule<C>>)

// What a rule means, for the claims.
pub spec fn is_met<C: Owned>(rule: Rule<C>, holds: fn(C) -> Bool) -> Bool {
  match rule {
    :condition(condition) => holds(condition)
    :all_of(parts) => every part in parts { is_met(part, holds) }
    :any_of(parts) => any part in parts { is_met(part, holds) }
    :at_least(needed, parts) => parts.count(part => is_met(part, holds)) >= needed
  }
}

// The same, for a case that's given as a list of the conditions that are true.
pub spec fn is_met_in<C: Equal + Owned>(rule: Rule<C>, case: [C]) -> Bool {
  is_met(rule, condition => case.has(condition))
}

// What someone reads in a rule, for the claims.
pub spec fn mentions<C: Copy + Owned>(rule: Rule<C>) -> [C] {
  match rule {
    :condition(condition) => [condition]
    :all_of(parts) | :any_of(parts) | :at_least(_, parts) => parts.flat_map(part => mentions(part))
  }
}

pub spec fn mentions_in<C: Copy + Owned>(parts: [Rule<C>]) -> [C] {
  parts.flat_map(part => mentions(part))
}

// What a rule over numbered conditions costs.
pub spec fn cost_at(rule: Rule<Size>, prices: [u32]) -> Int {
  mentions(rule).sum(number => price_at(number, prices))
}

pub spec fn price_at(number: Int, prices: [u32]) -> Int {
  if 0 <= number < prices.size { prices[number] } else { 0 }
}

pub proof fn costs_add_up(parts: [Rule<Size>], prices: [u32]) {
  claim mentions_in(parts).sum(number => price_at(number, prices))
    == parts.sum(part => cost_at(part, prices))
}

pub proof fn group_cost(rule: Rule<Size>, prices: [u32]) {
  about cost_at(rule, prices)
  claim if rule is :all_of(parts) | :any_of(parts) | :at_least(_, parts) {
    cost_at(rule, prices) == parts.sum(part => cost_at(part, prices))
  }

  if rule is :all_of(parts) | :any_of(parts) | :at_least(_, parts) { costs_add_up(parts, prices) }
}

// Whether the rule accepts a case. `holds` says which conditions are true in that case.
pub fn Rule.accepts(self, holds: fn(C) -> Bool) -> Bool {
  claim result == is_met(self, holds)

  match self {
    :condition(condition) => holds(condition)
    :all_of(parts) => count_accepting(parts, holds) == parts.size
    :any_of(parts) => count_accepting(parts, holds) > 0
    :at_least(needed, parts) => count_accepting(parts, holds) >= needed
  }
}

fn count_accepting<C: Owned>(parts: [Rule<C>], holds: fn(C) -> Bool) -> Int {
  claim result == parts.count(part => is_met(part, holds))

  var count = 0
  for part in parts {
    if part.accepts(holds) { count += 1 }
  }

  count
}

// The cost of reading the rule, which counts a condition each time that it appears.
pub fn Rule.cost<C: Copy + Owned>(self, cost_of: fn(C) -> u32) -> Int {
  claim result == mentions(self).sum(condition => Int(cost_of(condition)))

  @conditions().sum(condition => Int(cost_of(condition)))
}

// The rule's conditions in the order that they're read, each as often as it appears.
pub fn Rule.conditions<C: Copy + Owned>(self) -> List<C> {
  claim identical(result, mentions(self))

  match self {
    :condition(condition) => [condition]
    :all_of(parts) | :any_of(parts) | :at_least(_, parts) => {
      var found = List<C>()
      for at, part in parts {
        invariant identical(found, mentions_in(parts[..at]))

        found.append(part.conditions())
      }

      found
    }
  }
}

// Joins parts by "and", without an "and" inside another or a group of one.
pub fn all_of<C: Equal + Copy + Owned>(parts: [Rule<C>]) -> Rule<C> {
  claim every case: List<C> {
    is_met_in(result, case) == every part in parts { is_met_in(part, case) }
  }

  claim mentions(result) == mentions_in(parts)

  var flat = List<Rule<C>>()
  for at, part in parts {
    invariant mentions_in(flat) == mentions_in(parts[..at])
    invariant every case: List<C> {
      (every each in flat { is_met_in(each, case) })
        == every each in parts[..at] { is_met_in(each, case) }
    }

    if part is :all_of(inner) { flat.extend(inner) } else { flat.push(part) }
  }

  if flat is [only] { only } else { :all_of(flat) }
}

// Joins parts by "or", without an "or" inside another or a group of one.
pub fn any_of<C: Equal + Copy + Owned>(parts: [Rule<C>]) -> Rule<C> {
  claim every case: List<C> {
    is_met_in(result, case) == any part in parts { is_met_in(part, case) }
  }

  claim mentions(result) == mentions_in(parts)

  var flat = List<Rule<C>>()
  for at, part in parts {
    invariant mentions_in(flat) == mentions_in(parts[..at])
    invariant every case: List<C> {
      (any each in flat { is_met_in(each, case) })
        == any each in parts[..at] { is_met_in(each, case) }
    }

    if part is :any_of(inner) { flat.extend(inner) } else { flat.push(part) }
  }

  if flat is [only] { only } else { :any_of(flat) }
}

// Replaces each number by the condition at that position.
pub fn labeled<C: Equal + Copy + Owned>(rule: Rule<Size>, conditions: [C]) -> Rule<C> {
  claim are_labels(mentions(result), mentions(rule), conditions)
  claim every case: List<C> {
    every numbers: List<Size> {
      if is_same_case(numbers, case, conditions) {
        is_met_in(result, case) == is_met_in(rule, numbers)
      }
    }
  }

  match rule {
    :condition(number) => :condition(conditions[number])
    :all_of(parts) => :all_of(labeled_parts(parts, conditions))
    :any_of(parts) => :any_of(labeled_parts(parts, conditions))
    :at_least(needed, parts) => :at_least(needed, labeled_parts(parts, conditions))
  }
}

fn labeled_parts<C: Equal + Copy + Owned>(parts: [Rule<Size>], conditions: [C]) -> List<Rule<C>> {
  claim result.size == parts.size
  claim are_labels(mentions_in(result), mentions_in(parts), conditions)
  claim every case: List<C> {
    every numbers: List<Size> {
      if is_same_case(numbers, case, conditions) {
        every at, part in parts { is_met_in(result[at], case) == is_met_in(part, numbers) }
      }
    }
  }

  var done = List<Rule<C>>()
  for at, part in parts {
    invariant done.size == at
      and are_labels(mentions_in(done), mentions_in(parts[..at]), conditions)

    done.push(labeled(part, conditions))
  }

  done
}

pub spec fn are_labels<C: Equal>(labels: [C], numbers: [Size], conditions: [C]) -> Bool {
  labels.size == numbers.size and every at, number in numbers {
    number < conditions.size and labels[at] == conditions[number]
  }
}

// `numbers` has the positions of just those conditions that are true in `case`.
pub spec fn is_same_case<C: Equal>(numbers: [Size], case: [C], conditions: [C]) -> Bool {
  every number, condition in conditions { numbers.has(number) == case.has(condition) }
}

// Puts each group's short parts first.
pub fn in_reading_order(rule: Rule<Size>) -> Rule<Size> {
  claim every prices: List<u32> { cost_at(result, prices) == cost_at(rule, prices) }
  claim every case: List<Size> { is_met_in(result, case) == is_met_in(rule, case) }

  match rule {
    :condition(_) => rule
    :all_of(parts) => :all_of(short_first(parts.map(part => in_reading_order(part))))
    :any_of(parts) => :any_of(short_first(parts.map(part => in_reading_order(part))))
    :at_least(needed, parts) =>
      :at_least(needed, short_first(parts.map(part => in_reading_order(part))))
  }
}

fn short_first(parts: [Rule<Size>]) -> List<Rule<Size>> {
  claim result.size == parts.size
  claim every prices: List<u32> {
    result.sum(part => cost_at(part, prices)) == parts.sum(part => cost_at(part, prices))
  }

  claim every case: List<Size> {
    result.count(part => is_met_in(part, case)) == parts.count(part => is_met_in(part, case))
  }

  parts.sorted_by(reading_order)
}

fn reading_order(rule: Rule<Size>) -> (Size, List<Size>) {
  numbers = rule.conditions()
  (numbers.size, numbers)
}

// The rule on one line, as in `member and (adult or at least 2 of (a, b, c))`.
pub Rule<C: Owned + Shown> is Shown {
  fn text(self) -> Text { one_line(self) }
}

fn one_line<C: Owned + Shown>(rule: Rule<C>) -> Text {
  match rule {
    :condition(condition) => "{condition}"
    :all_of([]) => "always"
    :any_of([]) => "never"
    :all_of(parts) => parts.map(operand).join(" and ")
    :any_of(parts) => parts.map(operand).join(" or ")
    :at_least(needed, parts) => "at least {needed} of ({parts.map(one_line).join(", ")})"
  }
}

// A nested "and" or "or" always gets parentheses, so a reviewer needn't know which binds tighter.
fn operand<C: Owned + Shown>(rule: Rule<C>) -> Text {
  match rule {
    :all_of(parts) | :any_of(parts) if parts.size > 1 => "({one_line(rule)})"
    else => one_line(rule)
  }
}

// The rule as an indented list with an item for each condition. It has no final newline.
pub fn Rule.outline<C: Owned + Shown>(self) -> Text {
  match self {
    :condition(condition) => "{condition}"
    :all_of([]) => "always"
    :any_of([]) => "never"
    :all_of(parts) => "all of:{items(parts)}"
    :any_of(parts) => "any of:{items(parts)}"
    :at_least(needed, parts) => "at least {needed} of:{items(parts)}"
  }
}

fn items<C: Owned + Shown>(parts: [Rule<C>]) -> Text {
  parts.map(part => "\n- {part.outline().replace("\n", "\n  ")}").join("")
}
