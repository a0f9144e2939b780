// Helpers that draw a nested rule, and spell it out as lines.

import factoring { Rule }
import random

// A rule that has one mention for each item of `conditions`, in groups of two to four.
pub fn random_rule(conditions: [Int], edit rng: random.Rng) -> Rule<Int> {
  if conditions is [only] { return :condition(only) }

  var shares = List.filled(min(2 + rng.below(3), conditions.size), List<Int>())
  for at, condition in conditions {
    share = if at < shares.size { at } else { rng.below(shares.size) }
    shares[share].push(condition)
  }

  :at_least(1 + rng.below(shares.size), shares.map(share => random_rule(share, edit rng)))
}

pub fn flattened(rule: Rule<Int>) -> List<List<Int>> {
  match rule {
    :condition(condition) => [[condition]]
    :all_of(parts) => flattened_group(parts.size, parts)
    :any_of(parts) => flattened_group(1, parts)
    :at_least(needed, parts) => flattened_group(needed, parts)
  }
}

// The lines for "at least `needed` of `parts`".
pub fn flattened_group(needed: Int, parts: [Rule<Int>]) -> List<List<Int>> {
  if needed == 0 { return [[]] }
  [first, ..] = parts else return []
  rest = flattened_group(needed - 1, parts[1..])
  flattened(first).flat_map(line => rest.map(other => line + other))
    + flattened_group(needed, parts[1..])
}
