// Tables that could keep `factor` from ending, or make it panic.

import factoring { factor }

test "a table whose lines have the same fingerprints isn't taken for one enormous group" {
  // The fingerprints of these numbers cancel out, as line_index.tests checks. So the first line
  // looks one swap away from each of the next 31, as if they were part of "any 15 of these 46".
  low: List<Int> = [1, 4, 5, 8, 9, 11, 12, 13, 15, 18, 19, 26, 27, 29]
  high: List<Int> = [31, 32, 34, 39, 40, 42, 43, 44, 46, 47, 48, 49, 51, 52, 55, 57, 62, 63]
  others = List.filled_by(63, at => at + 1).filter(n => not low.has(n) and not high.has(n))
  numbers = [low + [0, 64]].list() + others.map(other => high + [other, 64]) + [[65]]

  rule = factor(numbers.map(line => line.map(n => n.zero_pad(2))), _ => 1)
  expect rule.conditions().sorted() == List.filled_by(66, n => n.zero_pad(2))
}
