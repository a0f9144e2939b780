import ./lines { without_absorbed }
import ./tests/line_lists { accept, every_case }

test "a product divides by one of its factors" {
  // 02 + 03 + 12 + 13 + 04 = (0 + 1)(2 + 3) + 04
  expect divide([[0, 2], [0, 3], [1, 2], [1, 3], [0, 4]], [[2], [3]])
    == Division { quotient: [[0], [1]], remainder: [[0, 4]] }
}

test "a divisor that doesn't go in leaves everything over" {
  expect divide([[0, 1], [2, 3]], [[1], [3]])
    == Division { quotient: [], remainder: [[0, 1], [2, 3]] }
}

test "a product that's missing isn't made up, even if it would be absorbed" {
  expect divide([[0, 2], [0, 1, 3]], [[2], [3]])
    == Division { quotient: [], remainder: [[0, 2], [0, 1, 3]] }
}

type Small = Int where 0 <= it < 5

fn unabsorbed_lines(drawn: [List<Small>]) -> List<Line> {
  without_absorbed(drawn.map(numbers => Set.of(numbers).map(n => Size(n)).sorted()))
}

test "a division accepts what its lines do" (a: List<List<Small>>, b: List<List<Small>>) {
  (lines, divisor) = (unabsorbed_lines(a), unabsorbed_lines(b))
  Division { quotient, remainder } = divide(lines, divisor)
  for case in every_case<Size>([0, 1, 2, 3, 4]) {
    expect accept(lines, case)
      == (accept(quotient, case) and accept(divisor, case) or accept(remainder, case))
  }
}
