import random

import ./tests/helpers { has_absorbed_part }

// 0 and 1 are a column, and 3 is a step below 2.
fn shown(rule: Rule<Size>) -> Text { "{tidied(rule, FactIndex.new([[0, 1]], [[3, 2]], 8))}" }

fn named(numbers: [Size]) -> List<Rule<Size>> { numbers.map(number => :condition(number)) }

test "a group needs fewer of its members once one always holds" {
  either: Rule<Size> = :any_of(named([0, 1]))
  expect shown(:at_least(3, named([4, 5, 6]) + [either])) == "at least 2 of (4, 5, 6)"
  expect shown(:at_least(2, named([4, 5, 6]) + [either])) == "4 or 5 or 6"
  expect shown(:at_least(2, named([4]) + [either, either])) == "always"
}

test "a group loses a member that never holds" {
  both: Rule<Size> = :all_of(named([0, 1]))
  expect shown(:at_least(2, named([4, 5, 6]) + [both])) == "at least 2 of (4, 5, 6)"
  expect shown(:at_least(3, named([4, 5, 6]) + [both])) == "4 and 5 and 6"
  expect shown(:at_least(2, named([4]) + [both, both])) == "never"
}

test "parts that move up into a group are compared with its own" {
  expect shown(:all_of(named([3]) + [:any_of([:condition(2), constant(false)])])) == "2"
  expect shown(:any_of(named([0, 4]) + [:all_of([:condition(1), constant(true)])])) == "always"
  expect shown(:any_of(named([4, 5]) + [:all_of([:condition(4), constant(true)])])) == "4 or 5"
}

fn reordered(rule: Rule<Size>, edit rng: random.Rng) -> Rule<Size> {
  :at_least(needed, parts) = rule else return rule
  var mixed = parts.map(part => reordered(part, edit rng))
  rng.shuffle(edit mixed)
  :at_least(needed, mixed)
}

// Each rule is made of earlier ones, so that a group often recurs with its parts in another order.
test "whatever the rule, no part is left that another absorbs" (seed: u64) {
  index = FactIndex.new([[0, 1]], [[3, 2]], 8)
  var rng = random.new(seed)
  for _ in 0..10 {
    var drawn = named(List.filled_by(3, _ => Size(rng.below(8))))
    for _ in 0..8 {
      parts =
        List.filled_by(2 + rng.below(2), _ => reordered(drawn[rng.below(drawn.size)], edit rng))
      rule: Rule<Size> = :at_least(1 + rng.below(parts.size), parts)
      expect not has_absorbed_part(tidied(rule, index))
      drawn.push(rule)
    }
  }
}

test "parts are the same in any order, even if two inside them name the same conditions" {
  (both, either) = (Rule<Size>.all_of(named([4, 5])), Rule<Size>.any_of(named([4, 5])))
  group: Rule<Size> = :at_least(2, [:condition(6), both, either])
  same: Rule<Size> = :at_least(2, [either, both, :condition(6)])
  expect shown(:any_of([group, :all_of([same, :condition(7)])])) == shown(group)
  expect shown(:all_of([:any_of([same, :condition(7)]), group])) == shown(group)
}

// The reading order can't tell these two apart, so any other order would show in the rule.
test "parts that name the same conditions stay in their order" {
  (both, either) = (Rule<Size>.all_of(named([4, 5])), Rule<Size>.any_of(named([4, 5])))
  expect shown(:at_least(2, [:condition(6), both, either])) == "at least 2 of (6, 4 and 5, 4 or 5)"
  expect shown(:at_least(2, [:condition(6), either, both])) == "at least 2 of (6, 4 or 5, 4 and 5)"
}
