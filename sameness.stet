// Whether two tidied rules only differ in the order of their groups' parts.

import ./rules { Rule, is_met_in }

spec fn accept_the_same(first: Rule<Size>, second: Rule<Size>) -> Bool {
  every case: List<Size> { is_met_in(first, case) == is_met_in(second, case) }
}

pub fn is_same(first: Rule<Size>, second: Rule<Size>) -> Bool {
  claim if result { accept_the_same(first, second) }

  if first is :condition(_) or second is :condition(_) { return first == second }
  names_in(first) == names_in(second) and standard(first) == standard(second)
}

pub fn has_same(parts: [Rule<Size>], wanted: Rule<Size>) -> Bool {
  claim if result {
    any part in parts { accept_the_same(part, wanted) }
  }

  parts.any(part => is_same(part, wanted))
}

// Rules that are the same give the same list.
pub fn names_in(rule: Rule<Size>) -> List<Size> { rule.conditions().sorted() }

// Rules that are the same are equal in this form. The reading order won't do, since it can't tell
// "a and b" from "a or b".
fn standard(rule: Rule<Size>) -> Rule<Size> {
  claim accept_the_same(result, rule)

  match rule {
    :condition(_) => rule
    :all_of(parts) => :all_of(standard_parts(parts))
    :any_of(parts) => :any_of(standard_parts(parts))
    :at_least(needed, parts) => :at_least(needed, standard_parts(parts))
  }
}

fn standard_parts(parts: [Rule<Size>]) -> List<Rule<Size>> {
  claim result.size == parts.size
  claim every case: List<Size> {
    result.count(part => is_met_in(part, case)) == parts.count(part => is_met_in(part, case))
  }

  parts.map(part => standard(part)).sorted_by(encoded)
}

// No two tidied rules give the same numbers. A group begins with how many parts it has, and a
// condition with 0, which is no tidied group's size.
fn encoded(rule: Rule<Size>) -> List<Size> {
  match rule {
    :condition(number) => [0, number]
    :all_of(parts) => encoded_at_least(parts.size, parts)
    :any_of(parts) => encoded_at_least(1, parts)
    :at_least(needed, parts) => encoded_at_least(needed, parts)
  }
}

// An "and" is at least all of its parts, and an "or" at least one. A tidied "at least" is neither.
fn encoded_at_least(needed: Size, parts: [Rule<Size>]) -> List<Size> {
  [parts.size, needed] + parts.flat_map(encoded)
}
