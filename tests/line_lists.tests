// Helpers that build lines and cases, and say what lines accept. They use none of the package.

import random

// Whether some line holds. The case lists the conditions that are true.
pub fn accept<C: Equal>(lines: [List<C>], case: [C]) -> Bool {
  lines.any(line => line.all(condition => case.has(condition)))
}

// Each way to take one option from every choice, with the options joined into one list.
pub fn every_combination<C: Copy + Owned>(choices: [List<List<C>>]) -> List<List<C>> {
  var combined: List<List<C>> = [[]]
  for options in choices {
    combined = combined.flat_map(so_far => options.map(option => so_far + option))
  }

  combined
}

// Each way for the conditions to be true or false.
pub fn every_case<C: Copy + Owned>(conditions: [C]) -> List<List<C>> {
  every_combination(conditions.map(condition => [List<C>(), [condition]].list()))
}

// Draws up to `count` of the items, in any order.
pub fn some_of<T: Copy + Owned>(items: [T], count: Int, edit rng: random.Rng) -> List<T> {
  var shuffled = items.list()
  rng.shuffle(edit shuffled)
  shuffled.first_items(count).list()
}
