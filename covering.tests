type Small = Int where 0 <= it < 10

// There are three columns, 8 is a step below 7, and no fact names 9.
fn small_index() -> FactIndex { FactIndex.new([[0, 1], [2, 3], [4, 5, 6]], [[8, 7]], 10) }

fn small_cases() -> List<Line> {
  choices: List<List<Line>> = [
    [[0], [1]],
    [[2], [3]],
    [[4], [5], [6]],
    [[], [8], [7, 8]],
    [[], [9]],
  ]
  var cases: List<Line> = [[]]
  for choice in choices {
    cases = cases.flat_map(case => choice.map(more => case + more))
  }

  cases
}

test "a line is covered exactly if the others accept all its possible cases" (
  pairs: List<(Small, Small)>,
) {
  index = small_index()
  others = pairs
    .map(((a, b)) => Set.of([Size(a), Size(b)]).keys().sorted())
    .filter(line => not index.has_clash(line))
  rejected = small_cases().filter(case => not others.any(line => line.all(n => case.has(n))))

  lines: List<Line> = [[], [0], [4], [7], [8], [9], [1, 2], [5, 7], [8, 9], [3, 6, 9]]
  for line in lines {
    expect is_covered(line, others, index, 10_000)
      == not rejected.any(case => line.all(n => case.has(n)))
  }
}

test "a question that runs out of budget is answered no" {
  others: List<Line> = [[0, 2], [0, 3], [1]]
  expect is_covered([], others, small_index(), 8)
  expect not is_covered([], others, small_index(), 7)
  expect is_covered([1, 9], others, small_index(), 0)
}
