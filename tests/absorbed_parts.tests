// No "or" or "and" has a part that another of its parts absorbs.

import factoring { Fact, factor, factor_with_facts }
import random

import ./helpers { has_absorbed_part, letter_lines }

// Only about one drawn table in 40,000 is left with such a part when it's pruned. So the tables
// here are drawn near some of those. Each comes with its scales.
const near_misses: List<(Text, Text)> = [
  ("ab ac ae bce bdf bef cef def", "cda eb"),
  ("af ce de df abc abd abe bcd", "bc dfe"),
  ("de abh bcd bce bcg bch bdg bdh bgh cdg cdh cgh dgh", "fg cb deh"),
  ("ac ah adf aef bdf bdg cef fgh abeg bcde", "ceg dfh"),
]

test "no part absorbs another, with or without facts" (seed: u64) {
  var rng = random.new(seed), letters = "abcdefghij".char_list()
  for (table, scales) in near_misses {
    // One letter may need another with it, or have one that stands in for it.
    varied = letters[rng.below(letters.size)]
    ways = letter_lines(["{varied}", "{varied}x", "{varied} x"][rng.below(3)])
    var lines = letter_lines(table).flat_map(line => ways.map(way => {
      if line.has(varied) { line.filter(letter => letter != varied) + way } else { line }
    }))

    if rng.below(2) == 0 { lines = lines.map(line => line + ['y']) }
    for _ in 0..rng.below(3) {
      rng.shuffle(edit letters)
      lines.push(letters[..2 + rng.below(3)])
    }

    facts = letter_lines(scales).map(steps => Fact<Char>.scale(steps))
    expect not has_absorbed_part(factor(lines, _ => 1))
    expect not has_absorbed_part(factor_with_facts(lines, facts, _ => 1))
  }
}
