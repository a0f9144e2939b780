// Facts over numbered conditions, and what they say about each one.

import ./lines { Line }

// Where the facts list a condition.
type Place = nowhere | value_of(Size) | step_of(Size, Size)

// What a line's hardest cases say of a condition. Those are the possible cases in which as little
// else holds as can be, so they differ only in the columns that the line leaves open.
pub type Standing = implied | open | unmet

pub type FactIndex {
  pub readonly columns: List<Line>,
  scales: List<List<Size>>,
  places: List<Place>,
}

// There are `count` conditions.
pub fn FactIndex.new(
  take columns: List<Line>,
  take scales: List<List<Size>>,
  count: Size,
) -> FactIndex {
  var places = List.filled(count, Place.nowhere)
  for column, values in columns {
    for value in values { places[value] = :value_of(column) }
  }

  for scale, steps in scales {
    for height, step in steps { places[step] = :step_of(scale, height) }
  }

  FactIndex { columns, scales, places }
}

// Whether `second` is `first`, or a lower step of its scale.
pub fn FactIndex.implies(self, first: Size, second: Size) -> Bool {
  match (@places[first], @places[second]) {
    (:step_of(scale, height), :step_of(other_scale, other_height)) =>
      scale == other_scale and height >= other_height
    else => first == second
  }
}

// All the values of the column that lists this condition.
pub fn FactIndex.column_of(self, number: Size) -> [Size]? {
  if @places[number] is :value_of(column) { @columns[column] } else { none }
}

pub fn FactIndex.share_a_column(self, first: Size, second: Size) -> Bool {
  @places[first] is :value_of(_) and @places[second] == @places[first]
}

// Whether `conditions` has two values of one column.
pub fn FactIndex.has_clash(self, conditions: [Size]) -> Bool {
  conditions.any(
    first => conditions.any(second => second != first and @share_a_column(first, second))
  )
}

// Whether `conditions` has every value of some column.
pub fn FactIndex.has_whole_column(self, conditions: [Size]) -> Bool {
  @columns.any(values => values.all(value => conditions.has(value)))
}

// Keeps only the highest of the line's steps from each scale.
pub fn FactIndex.without_lower_steps(self, line: Line) -> Line {
  var kept = copy line
  for number in line {
    if kept.any(other => other != number and @implies(other, number)) {
      kept.retain(other => other != number)
    }
  }

  kept
}

// The standing of every condition, by its number.
pub fn FactIndex.standings_given(self, line: Line) -> List<Standing> {
  var standings = @places.map(place => if place is :value_of(_) { Standing.open } else { :unmet })
  for number in line {
    match @places[number] {
      :nowhere => {}
      :value_of(column) => for value in @columns[column] { standings[value] = :unmet }
      :step_of(scale, height) => for lower in @scales[scale][..height] {
        standings[lower] = :implied
      }
    }

    standings[number] = :implied
  }

  standings
}
