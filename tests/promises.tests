// What holds for any lines.

import factoring { factor }
import random

import ./helpers { check_promises, cost_in, crowded_lines }

// With only a few letters, generated lines often overlap.
type Letter = Char where 'a' <= it <= 'g'

fn plain(drawn: [List<Letter>]) -> List<List<Char>> {
  drawn.map(line => line.map(letter => Char(letter)))
}

test "the promises hold for any lines and costs" (drawn: List<List<Letter>>, costs: [u32; 7]) {
  check_promises(plain(drawn), letter => cost_in(costs, letter))
}

test "the promises hold for crowded tables" (seed: u64, costs: [u32; 7]) {
  check_promises(crowded_lines(seed), letter => cost_in(costs, letter))
}

test "order and repeats don't matter, among lines or inside one" (seed: u64, costs: [u32; 7]) {
  lines = crowded_lines(seed)
  var rng = random.new(seed), mixed = lines + lines[..1].list()
  rng.shuffle(edit mixed)
  for edit line in mixed {
    line.push(line[0])
    rng.shuffle(edit line)
  }

  expect factor(mixed, letter => cost_in(costs, letter))
    == factor(lines, letter => cost_in(costs, letter))
}

test "an absorbed line leaves no trace" (seed: u64, extra: List<Char>) {
  lines = crowded_lines(seed)
  expect factor([extra + lines[0]].list() + lines, _ => 1) == factor(lines, _ => 1)
}

// The lines have every second letter, so that a new one can come before, between or after them.
fn check_absorbed_lines(lines: [List<Char>], costs: [u32], edit rng: random.Rng) {
  alphabet = "abcdefghijklmno".char_list()
  spread = lines.map(line => line.map(letter => alphabet[2 * (Int(letter) - Int('a')) + 1]))

  var padded = copy spread
  for _ in 0..rng.below(12) {
    extra = List.filled_by(1 + rng.below(3), _ => alphabet[rng.below(alphabet.size)])
    padded.push(extra + (rng.choice(padded) else break))
  }

  rng.shuffle(edit padded)
  expect factor(padded, letter => cost_in(costs, letter))
    == factor(spread, letter => cost_in(costs, letter))
}

test "absorbed lines leave no trace, whichever lines they extend and whatever they cost" (
  drawn: List<List<Letter>>,
  seed: u64,
  costs: [u32; 15],
) {
  var rng = random.new(seed)
  check_absorbed_lines(plain(drawn), costs, edit rng)
  check_absorbed_lines(crowded_lines(seed), costs, edit rng)

  // With costs this close, the search often has to settle a tie.
  check_absorbed_lines(crowded_lines(seed), costs.map(cost => cost % 3), edit rng)
}

test "cost_of is asked about each condition once at most" (seed: u64) {
  var asked = List<Char>()
  _ = factor(crowded_lines(seed), letter => {
    asked.push(letter)
    1
  })

  expect Set.of(asked).size == asked.size
}

// These have too many conditions to try every case, so it tries those that are nearest to the edge.
test "a large table accepts each of its lines, and no line with a condition missing" {
  (condition_count, width) = each((30, 6), (300, 3))
  var rng = random.new(1), conditions = List.filled_by(condition_count, at => at)
  lines = List.filled_by(300, _ => {
    rng.shuffle(edit conditions)
    conditions[..width].list()
  })

  rule = factor(lines, _ => 1)
  expect rule.cost(_ => 1) < 300 * width
  for line in lines {
    expect rule.accepts(condition => line.has(condition))
    for missing in line {
      expect not rule.accepts(condition => condition != missing and line.has(condition))
    }
  }
}
