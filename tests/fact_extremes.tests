// Large tables with facts, and questions that are too hard to answer.

import factoring { Fact, Rule, factor_with_facts }
import random

import ./line_lists { every_combination }

// Condition 203 is value 3 of column 2.
fn columns_of(count: Int, size: Int) -> List<List<Int>> {
  List.filled_by(count, column => List.filled_by(size, value => 100 * (column + 1) + value))
}

fn full_table(columns: [List<Int>]) -> List<List<Int>> {
  every_combination(columns.map(values => values.map(value => [value].list())))
}

fn rule_with_columns(lines: [List<Int>], columns: [List<Int>]) -> Rule<Int> {
  factor_with_facts(lines, columns.map(values => Fact<Int>.column(values)), _ => 1)
}

test "a policy that's spelled out over six columns of five values comes back" {
  set_time_limit(120s)

  lines = full_table(columns_of(6, 5)).filter(line => line.count(value => value % 100 == 0) >= 2)
  expect lines.size == 5385
  expect "{rule_with_columns(lines, columns_of(6, 5))}"
    == "at least 2 of (100, 200, 300, 400, 500, 600)"
}

test "5,000 scattered lines over six columns of five values keep their answers" {
  set_time_limit(120s)

  var rng = random.new(1), cases = full_table(columns_of(6, 5))
  rng.shuffle(edit cases)
  rule = rule_with_columns(cases[..5000], columns_of(6, 5))
  for at in 0..cases.size by 10 {
    expect rule.accepts(value => cases[at].has(value)) == (at < 5000)
  }
}

test "the search never gives up on a table that spells out all its columns" {
  set_time_limit(120s)

  expect "{rule_with_columns(full_table(columns_of(12, 2)), columns_of(12, 2))}" == "always"
}

test "the search gives up on a question that would take too long" {
  set_time_limit(120s)

  // Two of 13 columns must have the same one of 12 values, but showing it takes some 12! tries.
  crowded = columns_of(13, 12)
  var lines = List<List<Int>>()
  for at, values in crowded {
    for earlier in crowded[..at] {
      for place, value in values { lines.push([earlier[place], value]) }
    }
  }

  rule = rule_with_columns(lines, crowded)
  var rng = random.new(1)
  for _ in 0..100 {
    case = crowded.map(values => values[rng.below(values.size)])
    expect rule.accepts(value => case.has(value))
  }
}

test "a long chain of yes-or-no questions comes back as any yes" {
  set_time_limit(120s)

  questions = columns_of(100, 2)
  lines = List.filled_by(100, at => questions[..at].map(values => values[0]) + [questions[at][1]])
  expect "{rule_with_columns(lines, questions)}"
    == questions.map(values => "{values[1]}").sorted().join(" or ")
}
