// When facts are refused, and which refusal comes first.

import factoring { Fact, ListedTwice, SameText, ShortFact, factor_with_facts }

import ./texts { Cell }

fn member_with(facts: [Fact<Text>]) -> Text {
  "{factor_with_facts<Text>([["member"]], facts, _ => 1)}"
}

test "there needn't be any facts" { expect member_with([]) == "member" }

test "a fact has to list two conditions" {
  expect member_with([:column(["eu"])]) fails ShortFact {}
  expect member_with([:scale([])]) fails ShortFact {}
  expect member_with([:column(["eu", "uk"]), :scale(["over 18", "over 21"])]) == "member"
}

test "a condition can't be listed twice, and the refusal names the first in byte order" {
  expect member_with([:column(["us", "uk", "eu"]), :scale(["us", "uk"])]) fails ListedTwice {
    text: "uk",
  }

  expect member_with([:column(["eu", "eu"])]) fails ListedTwice { text: "eu" }
  expect member_with([:scale(["é", "a", "Z", "a", "Z", "é"])]) fails ListedTwice { text: "Z" }
  expect member_with([:column(["b", "a,"]), :column(["b", "a,"])]) fails ListedTwice { text: "a," }
}

test "a short fact is refused before a condition that's listed twice" {
  expect member_with([:column(["eu", "eu"]), :column(["pro"])]) fails ShortFact {}
}

test "the same text is refused first, in the lines, the facts or one of each" {
  (one, other) = (Cell { text: "eu", row: 1 }, Cell { text: "eu", row: 2 })
  faulty: List<Fact<Cell>> = [:column([one, one]), :scale([])]
  expect factor_with_facts<Cell>([[one], [one, other]], faulty, _ => 1) fails SameText {
    text: "eu",
  }

  expect factor_with_facts<Cell>([[other]], faulty, _ => 1) fails SameText { text: "eu" }
  expect factor_with_facts<Cell>([], faulty + [:column([other])], _ => 1) fails SameText {
    text: "eu",
  }
}

test "each refusal says what's wrong" {
  expect "{ShortFact {}}" == "a column or a scale lists fewer than two conditions"
  expect "{ListedTwice { text: "uk" }}" == `the facts list "uk" twice`
}
