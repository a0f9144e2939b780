// How short the rules are. Most of these spell out a nested rule as lines, and expect to get as
// short a rule back.

import factoring { Rule, factor }
import random

import ./helpers { cost_in, crowded_lines }
import ./nested_rules { flattened, flattened_group, random_rule }

fn as_sets(lines: [List<Int>]) -> List<List<Int>> { lines.map(line => line.sorted()).sorted() }

test "a rule that needs each condition only once is always found" (seed: u64) {
  var rng = random.new(seed), conditions = List.filled_by(1 + rng.below(14), at => at)
  rng.shuffle(edit conditions)
  lines = flattened(random_rule(conditions, edit rng))

  rule = factor(lines, condition => u32(condition % 3))
  expect rule.conditions().sorted() == conditions.sorted()
  expect as_sets(flattened(rule)) == as_sets(lines)
}

// The search is greedy, so the tests below measure it on a fixed sample and not on every input.

test "rules that repeat conditions come back within 5% of their length overall" {
  var source_cost = 0, found_cost = 0
  for seed in 0..300 {
    var rng = random.new(u64(seed)), conditions = List.filled_by(13, at => at % 10)
    rng.shuffle(edit conditions)
    source_cost += conditions.size
    found_cost += factor(flattened(random_rule(conditions, edit rng)), _ => 1).cost(_ => 1)
  }

  expect found_cost * 100 <= source_cost * 105
}

fn leaves_a_common_factor(rule: Rule<Char>) -> Bool {
  match rule {
    :condition(_) => false
    :all_of(parts) | :at_least(_, parts) => parts.any(leaves_a_common_factor)
    :any_of(parts) => {
      factors = parts.flat_map(part => if part is :all_of(inner) { inner } else { [part] })
      Set.of(factors).size < factors.size or parts.any(leaves_a_common_factor)
    }
  }
}

test "the sides of an or are left with no factor in common" {
  costs: [u32; 7] = each([1, 1, 1, 1, 1, 1, 1], [0, 0, 1, 0, 1, 1, 0], [0, 0, 0, 1, 1, 2, 1])
  for seed in 0..100 {
    rule = factor(crowded_lines(u64(seed)), letter => cost_in(costs, letter))
    expect not leaves_a_common_factor(rule)
  }
}

test "a group of many lines is one group" {
  members = List.filled_by(12, at => Rule<Int>.condition(10 + at))
  expect factor(flattened_group(6, members), _ => 1) == :at_least(6, members)
}

test "a group that would be mostly absorbed lines isn't spelled out" {
  // The pairs absorb nearly all the combinations of a group that's grown from the wide line.
  wide = List.filled_by(20, at => at)
  near =
    List.filled_by(40, at => wide.map(each => if each == at % 2 { 100 + at / 2 } else { each }))
  pairs = flattened_group(2, List.filled_by(20, at => Rule<Int>.condition(100 + at)))
  expect factor([wide].list() + near + pairs, _ => 1).cost(_ => 1) <= 60
}
