// 0 and 1 are a column, and 3 is a step below 2.
fn shown(rule: Rule<Size>) -> Text { "{tidied(rule, FactIndex.new([[0, 1]], [[3, 2]], 8))}" }

fn named(numbers: [Size]) -> List<Rule<Size>> { numbers.map(number => :condition(number)) }

test "a group needs fewer of its members once one always holds" {
  either: Rule<Size> = :any_of(named([0, 1]))
  expect shown(:at_least(3, named([4, 5, 6]) + [either])) == "at least 2 of (4, 5, 6)"
  expect shown(:at_least(2, named([4, 5, 6]) + [either])) == "4 or 5 or 6"
  expect shown(:at_least(2, named([4]) + [either, either])) == "always"
}

test "a group loses a member that never holds" {
  both: Rule<Size> = :all_of(named([0, 1]))
  expect shown(:at_least(2, named([4, 5, 6]) + [both])) == "at least 2 of (4, 5, 6)"
  expect shown(:at_least(3, named([4, 5, 6]) + [both])) == "4 and 5 and 6"
  expect shown(:at_least(2, named([4]) + [both, both])) == "never"
}

test "parts that move up into a group are compared with its own" {
  expect shown(:all_of(named([3]) + [:any_of([:condition(2), constant(false)])])) == "2"
  expect shown(:any_of(named([0, 4]) + [:all_of([:condition(1), constant(true)])])) == "always"
  expect shown(:any_of(named([4, 5]) + [:all_of([:condition(4), constant(true)])])) == "4 or 5"
}
