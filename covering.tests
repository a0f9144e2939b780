import random

import ./tests/line_lists { accept, every_combination, some_of }

type Small = Int where 0 <= it < 10

// There are three columns, 8 is a step below 7, and no fact names 9.
fn small_index() -> FactIndex { FactIndex.new([[0, 1], [2, 3], [4, 5, 6]], [[8, 7]], 10) }

fn small_cases() -> List<Line> {
  every_combination([[[0], [1]], [[2], [3]], [[4], [5], [6]], [[], [8], [7, 8]], [[], [9]]])
}

fn answer_for(line: Line, others: [Line], allowance: Int) -> Answer {
  var budget = Budget { per_full_question: allowance, unspent: 1_000_000 }
  ask(line, Catalog.new(others, small_index()), :full, small_index(), edit budget)
}

test "a line is covered exactly if the others accept all its possible cases" (
  pairs: List<(Small, Small)>,
) {
  index = small_index()
  others = pairs
    .map(((a, b)) => Set.of([Size(a), Size(b)]).keys().sorted())
    .filter(line => not index.has_clash(line))
  rejected = small_cases().filter(case => not accept(others, case))

  lines: List<Line> = [[], [0], [4], [7], [8], [9], [1, 2], [5, 7], [8, 9], [3, 6, 9]]
  for line in lines {
    expect answer_for(line, others, 10_000)
      == if rejected.any(case => accept([line], case)) { :no } else { :yes }
  }
}

test "a question that runs out of budget gives up" {
  others: List<Line> = [[0, 2], [0, 3], [1]]
  expect answer_for([], others, 8) == :yes
  expect answer_for([], others, 7) == :gave_up
  expect answer_for([1, 9], others, 0) == :yes
}

test "questions share what's unspent, and pay for gathering their lines too" {
  others = Catalog.new([[0, 2], [0, 3], [1]], small_index())
  var budget = Budget { per_full_question: 8, unspent: 21 }
  expect ask([], others, :full, small_index(), edit budget) == :yes
  expect budget.unspent == 10
  expect ask([], others, :full, small_index(), edit budget) == :gave_up
}

fn drawn_line(size: Int, edit rng: random.Rng) -> Line {
  case = small_cases()[rng.below(72)]
  some_of(case, size, edit rng).sorted()
}

test "a catalog of several words of rows still finds every cover as lines come and go" (seed: u64) {
  var rng = random.new(seed)
  (index, cases) = (small_index(), small_cases())

  // Most rows have the same line, so that an answer often turns on a single row.
  filler = drawn_line(6, edit rng)
  var model =
    List.filled_by(135, _ => if rng.below(8) == 0 { drawn_line(3, edit rng) } else { filler })
  var catalog = Catalog.new(model, index)
  var budget = Budget { ..Budget.unlimited(), per_full_question: 10_000 }
  for _ in 0..40 {
    row = rng.below(model.size)
    expect catalog.swap_remove(row, index) == model.swap_remove(row)

    line = drawn_line(1 + rng.below(5), edit rng)
    own_cases = cases.filter(case => accept([line], case))
    expect is_covered_by_one(line, catalog, index)
      == model.any(other => own_cases.all(case => accept([other], case)))
    for question in Question.all {
      expect ask(line, catalog, question, index, edit budget)
        == if own_cases.all(case => accept(model, case)) { :yes } else { :no }
    }

    if line.size > 2 {
      catalog.push(line, index)
      model.push(line)
    }
  }
}
