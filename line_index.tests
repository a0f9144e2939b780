// These parts' fingerprints cancel out, so any two halves of them have the same fingerprint.
// tests/extremes.tests makes a table from the same numbers.
const canceling: List<Size> = [
  1, 4, 5, 8, 9, 11, 12, 13, 15, 18, 19, 26, 27, 29, 31, 32,
  34, 39, 40, 42, 43, 44, 46, 47, 48, 49, 51, 52, 55, 57, 62, 63,
]

// Compares each of the index's answers with what building the swapped line shows.
fn check_answers(lines: [Line]) {
  index = LineIndex.new(lines)
  parts = Set.of(lines.flatten()).keys().sorted()
  for row, line in lines {
    var swaps = Map<Size, List<Size>>()
    for part in line {
      rest = line.filter(each => each != part)
      stand_ins = parts.filter(other => lines.has((rest + [other]).sorted()))
      expect index.stand_ins(row, part).sorted() == stand_ins
      expect parts.filter(other => index.can_swap(row, part, other)) == stand_ins
      for other in stand_ins {
        if other != part { swaps.get_or_insert(other, []).push(part) }
      }
    }

    expect index.swaps(row) == swaps
  }
}

type Small = Int where 0 <= it < 6

test "the index finds exactly the lines that are one swap away" (drawn: List<List<Small>>) {
  check_answers(Set.of(drawn.map(numbers => Set.of(numbers).map(n => Size(n)).sorted())).keys())
}

test "lines aren't taken for each other because their fingerprints are the same" {
  expect fingerprint_of(canceling) == 0

  half = each(1, 15, 16)
  (low, high) = (canceling[..half].list(), canceling[half..].list())
  check_answers([low + [70], high + [71], high + [72]])
}
