import random

import ./tests/line_lists { accept, every_combination }

// There are four columns, and no line uses the last. 10 is a step below 9, and no fact names 11.
fn small_index() -> FactIndex {
  FactIndex.new([[0, 1], [2, 3], [4, 5, 6], [7, 8]], [[10, 9]], 12)
}

const cells = every_combination<Size>([[[0], [1]], [[2], [3]], [[4], [5], [6]]])
const possible_cases = every_combination<Size>([cells, [[7], [8]], [[], [10], [9, 10]], [[], [11]]])

fn accepted_by(lines: [Line]) -> List<Line> { possible_cases.filter(case => accept(lines, case)) }

test "lines that spell out their columns keep no needless line or value, whatever the budget" (
  seed: u64,
  budget: Budget,
) {
  var rng = random.new(seed), lines = every_combination<Size>([cells, [[], [9], [10]], [[], [11]]])
  rng.shuffle(edit lines)
  lines.truncate(rng.below(lines.size))
  (index, accepted) = (small_index(), accepted_by(lines))

  prices = List.filled_by(12, _ => u32(rng.below(3)))
  needed = needed_lines(live_lines(lines, index), index, prices, budget)
  expect accepted_by(needed) == accepted
  for line in needed {
    expect accepted_by(needed.filter(other => other != line)) != accepted
    for value in line.filter(number => number < 7) {
      expect accepted_by(needed + [line.filter(number => number != value)]) != accepted
    }
  }
}
