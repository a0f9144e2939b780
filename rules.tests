fn is_true(name: Str) -> Rule<Text> { :condition(name) }

fn sample() -> Rule<Text> {
  two_of_three: Rule<Text> = :at_least(2, [is_true("a"), is_true("b"), is_true("c")])
  :all_of([is_true("m"), :any_of([is_true("a"), two_of_three])])
}

test "a rule accepts a case when enough of its parts do" {
  accepted = ["", "m", "a", "abc", "ma", "mb", "mbc", "mabc"].filter(case => {
    sample().accepts(name => case.contains(name))
  })

  expect accepted == ["ma", "mbc", "mabc"]
}

test "a condition is paid for each time that it appears" {
  expect sample().cost(name => if name == "a" { 10 } else { 1 }) == 23
}

test "a rule is shown on one line" {
  expect "{sample()}" == "m and (a or at least 2 of (a, b, c))"
}

test "a rule is shown as an outline" {
  expect sample().outline() == """
    all of:
    - m
    - any of:
      - a
      - at least 2 of:
        - a
        - b
        - c
    """
}

test "a condition of several lines stays inside its item" {
  rule: Rule<Text> = :any_of([is_true("a\nb"), is_true("c")])
  expect rule.outline() == "any of:\n- \"a\\nb\"\n- c"
}

test "empty groups are always and never" {
  always_true: Rule<Text> = :all_of([])
  never_true: Rule<Text> = :any_of([])
  expect always_true.accepts(_ => false) and not never_true.accepts(_ => true)
  expect "{always_true}" == "always" and always_true.outline() == "always"
  expect "{never_true}" == "never" and never_true.outline() == "never"
}

test "a rule lists its conditions in reading order" {
  expect sample().conditions() == ["m", "a", "a", "b", "c"]
}
