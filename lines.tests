type Small = Int where 0 <= it < 5

fn line_of(numbers: [Small]) -> Line { Set.of(numbers).map(n => Size(n)).sorted() }

test "repeated and absorbed lines are dropped" {
  expect without_absorbed([[0, 1, 2], [2, 3], [1], [2, 3], [1, 3]]) == [[1], [2, 3]]
  expect without_absorbed([[0], [], [1]]) == [[]]
}

test "exactly the lines that include no other are kept, once each" (drawn: List<List<Small>>) {
  lines = drawn.map(numbers => line_of(numbers))
  minimal = lines.filter(line => {
    lines.all(other => other == line or not other.all(n => line.has(n)))
  })

  expect without_absorbed(lines).sorted() == Set.of(minimal).keys().sorted()
}
