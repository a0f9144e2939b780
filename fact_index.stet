// Facts over numbered conditions, and what they say about each one.

import ./lines { Line }

// Where the facts list a condition.
type Place = nowhere | value_of(Size) | step_of(Size, Size)

// What a line's possible cases say of a condition.
pub type Standing = implied | not_implied

pub type FactIndex { columns: List<Line>, scales: List<List<Size>>, places: List<Place> }

// There are `count` conditions.
pub fn FactIndex.new(
  take columns: List<Line>,
  take scales: List<List<Size>>,
  count: Size,
) -> FactIndex {
  var places = List.filled(count, Place.nowhere)
  for column, values in columns {
    for value in values { places[value] = :value_of(column) }
  }

  for scale, steps in scales {
    for height, step in steps { places[step] = :step_of(scale, height) }
  }

  FactIndex { columns, scales, places }
}

// Whether `second` is `first`, or a lower step of its scale.
pub fn FactIndex.implies(self, first: Size, second: Size) -> Bool {
  match (@places[first], @places[second]) {
    (:step_of(scale, height), :step_of(other_scale, other_height)) =>
      scale == other_scale and height >= other_height
    else => first == second
  }
}

// Whether `conditions` has two values of one column.
pub fn FactIndex.has_clash(self, conditions: [Size]) -> Bool {
  conditions.any(first => {
    @places[first] is :value_of(_)
      and conditions.any(second => second != first and @places[second] == @places[first])
  })
}

// Whether `conditions` has every value of some column.
pub fn FactIndex.has_whole_column(self, conditions: [Size]) -> Bool {
  @columns.any(values => values.all(value => conditions.has(value)))
}

// The standing of every condition in the cases that `line` accepts.
pub fn FactIndex.standings_given(self, line: Line) -> List<Standing> {
  var standings = List.filled(@places.size, Standing.not_implied)
  for number in line {
    if @places[number] is :step_of(scale, height) {
      for lower in @scales[scale][..height] { standings[lower] = :implied }
    }

    standings[number] = :implied
  }

  standings
}
