import random

import ./effort { Effort }
import ./lines { mention_count, without_absorbed }

fn drawn_lines(seed: u64) -> List<Line> {
  var rng = random.new(seed)
  without_absorbed(List.filled_by(1 + rng.below(30), _ => {
    Set.of(List.filled_by(2 + rng.below(4), _ => Size(rng.below(8)))).keys().sorted()
  }))
}

// nesting.stet skips any other, which would cost it a factor unnoticed.
test "every divisor that's proposed is smaller than the lines" (seed: u64, costs: [u32; 8]) {
  lines = drawn_lines(seed)
  weights = costs.map(cost => Effort { cost, condition_count: 1 }.weight())
  for divisor in next_divisors(lines, weights) {
    expect divisor.size_to_nest() < mention_count(lines)
  }
}

test "a divisor is turned down if it doesn't go in, or would make the lines weigh more" {
  weights = List.filled(10, i128(1))
  group: Divisor = :group(Group { needed: 2, members: [0, 1, 2], absorbed_beside: [9] })
  expect weight_after([[0, 1], [0, 2, 9], [1, 2, 9]], group, weights) == 6
  expect weight_after([[0, 1], [0, 2], [1, 2, 9]], group, weights) is none
  expect weight_after([[0, 1], [2, 3]], :plain([[1], [3]]), weights) is none
}
