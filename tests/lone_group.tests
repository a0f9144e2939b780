// A lone "any two of these four" is never broken up for a rule that's no easier to read. The plain
// answer is worked out here by brute force, from the words of README.md.

import factoring { Rule, factor }
import random

import ./helpers { check_promises, cost_in }
import ./line_lists { some_of }

const alphabet = "abcdefghijk"

fn pairs_of(letters: [Char]) -> List<List<Char>> {
  letters.flat_map(low => letters.filter(high => low < high).map(high => [low, high].list()))
}

// The pairs of four letters, and other lines that compete for those letters. Sometimes all the
// lines share a letter, or the other lines share one and have a group of their own.
fn drawn_table(edit rng: random.Rng) -> List<List<Char>> {
  letters = some_of(alphabet.char_list(), alphabet.size, edit rng)
  (members, outsiders) = (letters[..4], letters[4..9])

  var others = List<List<Char>>()
  for _ in 0..rng.below(4) {
    other_use = some_of(outsiders, 1 + rng.below(3), edit rng)
    for member in some_of(members, 1 + rng.below(4), edit rng) { others.push(other_use + [member]) }
  }

  for _ in 0..rng.below(3) {
    others.push(some_of(letters[..9], 2 + rng.below(3), edit rng))
  }

  if rng.below(4) == 0 {
    others = (others + pairs_of(letters[3..7])).map(line => line + [letters[9]])
  }

  shared = letters[10..10 + rng.below(2)].list()
  (pairs_of(members) + others).map(line => line + shared)
}

// Drops the absorbed lines, and returns the letters that every line shares and then what's left.
fn set_aside(lines: [List<Char>]) -> (List<Char>, List<List<Char>>) {
  sets = Set.of(lines.map(line => Set.of(line).keys().sorted())).keys()
  kept = sets.filter(line => sets.all(other => other == line or not other.all(c => line.has(c))))
  shared = alphabet.char_list().filter(letter => kept.all(line => line.has(letter)))
  (shared, kept.map(line => line.filter(letter => not shared.has(letter))))
}

fn complete_fours(lines: [List<Char>]) -> List<List<Char>> {
  pairs = lines.filter(line => line.size == 2)
  joined = pairs.flat_map(low => pairs.filter(high => low[1] < high[0]).map(high => low + high))
  joined.filter(four => pairs_of(four).all(pair => lines.has(pair)))
}

fn contains(rule: Rule<Char>, wanted: Rule<Char>) -> Bool {
  match rule {
    :condition(_) => false
    :all_of(parts) | :any_of(parts) | :at_least(_, parts) =>
      rule == wanted or parts.any(part => contains(part, wanted))
  }
}

// Returns whether the lines have a lone group, since nothing is promised of one otherwise.
fn check_lone_group(lines: [List<Char>], cost_of: fn(Char) -> u32) -> Bool {
  (shared, left) = set_aside(lines)
  [four] = complete_fours(left) else return false
  group = Rule<Char>.at_least(2, four.map(letter => Rule<Char>.condition(letter)))
  others = factor(left.filter(line => not pairs_of(four).has(line)), cost_of)
  plain = Rule<Char>.all_of(
    shared.map(letter => Rule<Char>.condition(letter)) + [:any_of([group, others])]
  )

  rule = factor(lines, cost_of)
  expect rule.cost(cost_of) <= plain.cost(cost_of)
  expect contains(rule, group)
    or rule.cost(cost_of) < plain.cost(cost_of)
    or rule.conditions().size < plain.conditions().size
  true
}

test "a lone group is only broken up for an easier rule" (seed: u64, costs: [u32; 11]) {
  var rng = random.new(seed)
  lines = drawn_table(edit rng)
  _ = check_lone_group(lines, letter => cost_in(costs, letter))
  check_promises(lines, letter => cost_in(costs, letter))
}

// Ties are rare unless the costs are close, and many conditions are free or cost the same.
test "the same holds where rules often tie" {
  (lowest, highest) = each((0, 0), (1, 1), (0, 1), (1, 3))
  var rng = random.new(1), lone_count = 0
  for _ in 0..500 {
    costs = List.filled_by(alphabet.size, _ => u32(lowest + rng.below(highest - lowest + 1)))
    lines = drawn_table(edit rng)
    if check_lone_group(lines, letter => cost_in(costs, letter)) { lone_count += 1 }
  }

  expect lone_count >= 300
}
