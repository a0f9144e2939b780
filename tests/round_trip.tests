// Spells out a nested rule as lines, and expects to get as short a rule back.

import factoring { Rule, factor }
import random

// A rule that names each of the conditions once, in groups of two to four.
fn random_rule(conditions: [Int], edit rng: random.Rng) -> Rule<Int> {
  if conditions is [only] { return :condition(only) }

  var shares = List.filled(min(2 + rng.below(3), conditions.size), List<Int>())
  for at, condition in conditions {
    share = if at < shares.size { at } else { rng.below(shares.size) }
    shares[share].push(condition)
  }

  :at_least(1 + rng.below(shares.size), shares.map(share => random_rule(share, edit rng)))
}

fn lines_of(rule: Rule<Int>) -> List<List<Int>> {
  match rule {
    :condition(condition) => [[condition]]
    :all_of(parts) => lines_for(parts.size, parts)
    :any_of(parts) => lines_for(1, parts)
    :at_least(needed, parts) => lines_for(needed, parts)
  }
}

fn lines_for(needed: Int, parts: [Rule<Int>]) -> List<List<Int>> {
  if needed == 0 { return [[]] }
  [first, ..] = parts else return []
  rest = lines_for(needed - 1, parts[1..])
  lines_of(first).flat_map(line => rest.map(other => line + other)) + lines_for(needed, parts[1..])
}

fn as_sets(lines: [List<Int>]) -> List<List<Int>> { lines.map(line => line.sorted()).sorted() }

test "a rule that needs each condition only once is always found" (seed: u64) {
  var rng = random.new(seed), conditions = List.filled_by(1 + rng.below(14), at => at)
  rng.shuffle(edit conditions)
  lines = lines_of(random_rule(conditions, edit rng))

  rule = factor(lines, condition => u32(condition % 3))
  expect rule.conditions().sorted() == conditions.sorted()
  expect as_sets(lines_of(rule)) == as_sets(lines)
}
