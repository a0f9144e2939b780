// Tables that could keep `factor` from ending, or make it panic.

import factoring { factor }

import ./helpers { crowded_lines }

test "a table whose lines have the same fingerprints isn't taken for one enormous group" {
  // The fingerprints of these numbers cancel out, as line_index.tests checks. So the first line
  // looks one swap away from each of the next 31, as if they were part of "any 15 of these 46".
  low: List<Int> = [1, 4, 5, 8, 9, 11, 12, 13, 15, 18, 19, 26, 27, 29]
  high: List<Int> = [31, 32, 34, 39, 40, 42, 43, 44, 46, 47, 48, 49, 51, 52, 55, 57, 62, 63]
  others = List.filled_by(63, at => at + 1).filter(n => not low.has(n) and not high.has(n))
  numbers = [low + [0, 64]].list() + others.map(other => high + [other, 64]) + [[65]]

  rule = factor(numbers.map(line => line.map(n => n.zero_pad(2))), _ => 1)
  expect rule.conditions().sorted() == List.filled_by(66, n => n.zero_pad(2))
}

// The proofs leave out overflow and the stack, so these two go to the edge of each.

test "a full table whose conditions all have the highest cost is factored as if they cost 1" (
  seed: u64,
) {
  lines = crowded_lines(seed)
  rule = factor(lines, _ => u32.max_value())
  expect rule == factor(lines, _ => 1)
  expect rule.cost(_ => u32.max_value()) == rule.conditions().size * 4_294_967_295
}

test "a rule that's 200 levels deep can be made and read" {
  // Line n has the first n of the steps, and a way out of its own.
  lines = List.filled_by(101, n => List.filled_by(n, step => step) + [1000 + n])
  rule = factor(lines, _ => 1)
  expect rule.cost(_ => 1) == 201
  expect lines.all(line => rule.accepts(condition => line.has(condition)))
  expect not rule.accepts(condition => condition < 99 or condition == 1100)
  expect "{rule}".ends_with("(1099 or (1100 and 99" + ")".repeat(199))
  expect rule.outline().ends_with("\n" + "  ".repeat(199) + "- 99")
  expect rule.short_outline(414).ends_with("\n" + "  ".repeat(198) + "- all of: 1100, 99")
  expect rule.short_outline(413) == rule.outline()
}
