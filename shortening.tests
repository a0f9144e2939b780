import random

// There are four columns, and no line uses the last. 10 is a step below 9, and no fact names 11.
fn small_index() -> FactIndex {
  FactIndex.new([[0, 1], [2, 3], [4, 5, 6], [7, 8]], [[10, 9]], 12)
}

fn combined(choices: [List<Line>]) -> List<Line> {
  var lines: List<Line> = [[]]
  for choice in choices {
    lines = lines.flat_map(line => choice.map(more => line + more))
  }

  lines
}

const cells = combined([[[0], [1]], [[2], [3]], [[4], [5], [6]]])
const possible_cases = combined([cells, [[7], [8]], [[], [10], [9, 10]], [[], [11]]])

fn accepted_by(lines: [Line]) -> List<Line> {
  possible_cases.filter(case => lines.any(line => line.all(number => case.has(number))))
}

test "lines that spell out their columns keep no needless line or value, whatever the budget" (
  seed: u64,
  budget: Budget,
) {
  var rng = random.new(seed), lines = combined([cells, [[], [9], [10]], [[], [11]]])
  rng.shuffle(edit lines)
  lines.truncate(rng.below(lines.size))
  (index, accepted) = (small_index(), accepted_by(lines))

  prices = List.filled_by(12, _ => u32(rng.below(3)))
  needed = needed_lines(live_lines(lines, index), index, prices, budget)
  expect accepted_by(needed) == accepted
  for line in needed {
    expect accepted_by(needed.filter(other => other != line)) != accepted
    for value in line.filter(number => number < 7) {
      expect accepted_by(needed + [line.filter(number => number != value)]) != accepted
    }
  }
}
