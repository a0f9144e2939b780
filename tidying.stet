// Takes out of a rule what the facts, or another part, make needless among each group's own parts.
// Each change only removes conditions, so a rule that's changed is always easier to read.

import ./building { constant, is_within }
import ./fact_index { FactIndex }
import ./implication { implies, split_by_relation }
import ./lines { is_below }
import ./rules { Rule, is_met_in, mentions, mentions_in }

// The rule may have "always" and "never" among its parts, and the result doesn't.
pub fn tidied(rule: Rule<Size>, index: FactIndex) -> Rule<Size> {
  proved require is_below(mentions(rule), index.count())
  claim is_within(mentions(result), mentions(rule))
  claim every case: List<Size> {
    if index.allows(case) { is_met_in(result, case) == is_met_in(rule, case) }
  }

  match rule {
    :condition(_) => rule
    :all_of(parts) => tidy_group(parts.size, tidied_parts(parts, index), index)
    :any_of(parts) => tidy_group(1, tidied_parts(parts, index), index)
    :at_least(needed, parts) => tidy_group(needed, tidied_parts(parts, index), index)
  }
}

fn tidied_parts(parts: [Rule<Size>], index: FactIndex) -> List<Rule<Size>> {
  proved require is_below(mentions_in(parts), index.count())
  claim result.size == parts.size
  claim is_within(mentions_in(result), mentions_in(parts))
  claim every case: List<Size> {
    if index.allows(case) {
      every at, part in parts { is_met_in(result[at], case) == is_met_in(part, case) }
    }
  }

  parts.map(part => tidied(part, index))
}

// At least `needed` of `parts`.
fn tidy_group(needed: Size, parts: [Rule<Size>], index: FactIndex) -> Rule<Size> {
  proved require is_below(mentions_in(parts), index.count())
  claim is_within(mentions(result), mentions_in(parts))
  claim every case: List<Size> {
    if index.allows(case) {
      is_met_in(result, case) == (parts.count(part => is_met_in(part, case)) >= needed)
    }
  }

  open = parts.filter(part => part is not :all_of([]) | :any_of([]))
  missing = needed - parts.count(part => part is :all_of([]))

  proof building.fewer_parts(parts, part => part is not :all_of([]) | :any_of([]))
  prove every case: List<Size> {
    parts.count(part => is_met_in(part, case))
      == open.count(part => is_met_in(part, case)) + parts.count(part => part is :all_of([]))
  }

  if missing <= 0 { return constant(true) }
  if missing > open.size { return constant(false) }
  if missing == open.size { return tidy_and(open, index) }
  if missing == 1 { return tidy_or(open, index) }
  :at_least(missing, open)
}

fn tidy_and(parts: [Rule<Size>], index: FactIndex) -> Rule<Size> {
  proved require is_below(mentions_in(parts), index.count())
  claim is_within(mentions(result), mentions_in(parts))
  claim every case: List<Size> {
    if index.allows(case) {
      is_met_in(result, case) == every part in parts { is_met_in(part, case) }
    }
  }

  joined = building.all_of(parts)
  :all_of(factors) = joined else return joined
  if index.has_clash(own_conditions(factors)) { return constant(false) }
  building.all_of(without_needless(factors, :by_and, index))
}

fn tidy_or(parts: [Rule<Size>], index: FactIndex) -> Rule<Size> {
  proved require is_below(mentions_in(parts), index.count())
  claim is_within(mentions(result), mentions_in(parts))
  claim every case: List<Size> {
    if index.allows(case) {
      is_met_in(result, case) == any part in parts { is_met_in(part, case) }
    }
  }

  joined = building.any_of(parts)
  :any_of(sides) = joined else return joined
  if index.has_whole_column(own_conditions(sides)) { return constant(true) }
  (related, unrelated) = split_by_relation(sides, index)
  building.any_of(without_needless(related, :by_or, index) + unrelated)
}

// What joins a group's parts.
type Joint = by_and | by_or

// One part settles an "and" by failing, and an "or" by holding.
spec fn settles(part: Rule<Size>, joint: Joint, case: [Size]) -> Bool {
  is_met_in(part, case) == (joint == :by_or)
}

// Drops each part that another makes needless. Of two that are the same, it keeps the first.
fn without_needless(parts: [Rule<Size>], joint: Joint, index: FactIndex) -> List<Rule<Size>> {
  proved require is_below(mentions_in(parts), index.count())
  claim is_within(mentions_in(result), mentions_in(parts))
  claim every case: List<Size> {
    if index.allows(case) {
      (any part in result { settles(part, joint, case) })
        == any part in parts { settles(part, joint, case) }
    }
  }

  var kept = List<Rule<Size>>()
  for at, part in parts {
    invariant every each in kept { parts.has(each) }
    invariant is_within(mentions_in(kept), mentions_in(parts[..at]))
    invariant every case: List<Size> {
      if index.allows(case) {
        (any each in kept { settles(each, joint, case) })
          == any each in parts[..at] { settles(each, joint, case) }
      }
    }

    if kept.any(other => makes_needless(other, part, joint, index)) { continue }
    spec before = kept
    kept.retain(other => not makes_needless(part, other, joint, index))
    prove kept == before.filter(other => not makes_needless(part, other, joint, index))
    prove every number: Size {
      building.times_named(number, kept) <= building.times_named(number, before)
    }

    proof building.counts_add_up(before)
    proof building.counts_add_up(kept)
    prove is_within(mentions_in(kept), mentions_in(before))
    prove every other in before { kept.has(other) or makes_needless(part, other, joint, index) }
    kept.push(part)
  }

  kept
}

// An "and" only needs the stronger of two parts, and an "or" the weaker.
fn makes_needless(part: Rule<Size>, other: Rule<Size>, joint: Joint, index: FactIndex) -> Bool {
  proved require is_below(mentions(part), index.count()), is_below(mentions(other), index.count())
  claim every case: List<Size> {
    if result and index.allows(case) and settles(other, joint, case) { settles(part, joint, case) }
  }

  match joint {
    :by_and => implies(part, other, index)
    :by_or => implies(other, part, index)
  }
}

// The parts that are single conditions.
fn own_conditions(parts: [Rule<Size>]) -> List<Size> {
  claim every number in result { mentions_in(parts).has(number) }
  claim every number in result {
    any part in parts { part is :condition(named) and named == number }
  }

  parts.filter_map(part => if part is :condition(number) { number } else { none })
}
