// Helpers that draw a nested rule, and spell it out as lines.

import factoring { Rule }
import random

// A rule that has one mention for each item of `conditions`, in groups of two to four.
pub fn random_rule(conditions: [Int], edit rng: random.Rng) -> Rule<Int> {
  if conditions is [only] { return :condition(only) }

  var shares = List.filled(min(2 + rng.below(3), conditions.size), List<Int>())
  for at, condition in conditions {
    share = if at < shares.size { at } else { rng.below(shares.size) }
    shares[share].push(condition)
  }

  :at_least(1 + rng.below(shares.size), shares.map(share => random_rule(share, edit rng)))
}

pub fn lines_of(rule: Rule<Int>) -> List<List<Int>> {
  match rule {
    :condition(condition) => [[condition]]
    :all_of(parts) => lines_for(parts.size, parts)
    :any_of(parts) => lines_for(1, parts)
    :at_least(needed, parts) => lines_for(needed, parts)
  }
}

pub fn lines_for(needed: Int, parts: [Rule<Int>]) -> List<List<Int>> {
  if needed == 0 { return [[]] }
  [first, ..] = parts else return []
  rest = lines_for(needed - 1, parts[1..])
  lines_of(first).flat_map(line => rest.map(other => line + other)) + lines_for(needed, parts[1..])
}
