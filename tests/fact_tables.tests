// Helpers that draw facts and tables over a few letters, and list the possible cases.

import factoring { Fact }
import random

import ./line_lists { every_case }
import ./nested_rules { flattened, random_rule }

pub const letters = "abcdefghij".char_list()

// Up to four facts, each with two to four of the letters.
pub fn drawn_facts(edit rng: random.Rng) -> List<Fact<Char>> {
  var left = copy letters, facts = List<Fact<Char>>()
  rng.shuffle(edit left)
  for _ in 0..=rng.below(4) {
    size = 2 + rng.below(2) + Int(rng.below(6) == 0)
    if size > left.size { break }
    listed = left.split_off(left.size - size)
    facts.push(if rng.below(3) == 0 { :scale(listed) } else { :column(listed) })
  }

  facts
}

pub fn columns_of(facts: [Fact<Char>]) -> List<List<Char>> {
  facts.filter_map(fact => if fact is :column(values) { copy values } else { none })
}

pub fn scales_of(facts: [Fact<Char>]) -> List<List<Char>> {
  facts.filter_map(fact => if fact is :scale(steps) { copy steps } else { none })
}

// Each case lists the letters that are true in it.
pub fn possible_cases(facts: [Fact<Char>]) -> List<List<Char>> {
  every_case(letters).filter(case => facts.all(fact => keeps(case, fact)))
}

fn keeps(case: [Char], fact: Fact<Char>) -> Bool {
  match fact {
    :column(values) => values.count(value => case.has(value)) == 1
    :scale(steps) => steps.map(step => not case.has(step)).is_sorted()
  }
}

// Writes each line once for every value of each column that it doesn't name.
pub fn spelled_out(lines: [List<Char>], columns: [List<Char>]) -> List<List<Char>> {
  [values, ..] = columns else return lines
  spelled_out(lines, columns[1..]).flat_map(line => {
    if values.any(value => line.has(value)) {
      [line].list()
    } else {
      values.map(value => line + [value])
    }
  })
}

// The lines of a nested rule, or scattered ones. Some of the columns may be spelled out, a line may
// be missing, and all the lines may share a letter or two.
pub fn drawn_lines(facts: [Fact<Char>], edit rng: random.Rng) -> List<List<Char>> {
  numbers = if rng.below(2) == 0 {
    conditions = List.filled_by(1 + rng.below(8), _ => rng.below(letters.size))
    flattened(random_rule(conditions, edit rng))
  } else {
    List.filled_by(
      rng.below(12),
      _ => List.filled_by(2 + rng.below(3), _ => rng.below(letters.size)),
    )
  }

  shared = List.filled_by(rng.below(2) * rng.below(3), _ => letters[rng.below(letters.size)])
  columns = columns_of(facts)
  var lines = spelled_out(
    numbers.map(line => line.map(at => letters[at]) + shared),
    columns.first_items(rng.below(4)),
  )

  if not lines.is_empty() and rng.below(3) == 0 { lines.remove(rng.below(lines.size)) }
  lines
}
