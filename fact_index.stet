// Facts over numbered conditions, and what they say about each one.

import ./lines { Line, are_below, asks_for_all, is_below }

// Where the facts list a condition.
type Place = nowhere | value_of(Size) | step_of(Size, Size)

pub type FactIndex {
  pub readonly columns: List<Line>,
  pub readonly scales: List<List<Size>>,
  places: List<Place>,
}
  claim are_below(@columns, @places.size) and are_below(@scales, @places.size)
  claim are_separate(@columns, @scales)
  claim every number, place in @places { is_place_of(number, place, @columns, @scales) }

// How many conditions there are.
pub spec fn FactIndex.count(self) -> Int { @places.size }

// Whether a case is possible. It's given as a list of the conditions that are true.
pub spec fn FactIndex.allows(self, case: [Size]) -> Bool {
  (every values in @columns { keeps_column(case, values) })
    and every steps in @scales { keeps_scale(case, steps) }
}

// Exactly one of the values holds.
pub spec fn keeps_column<C: Equal>(case: [C], values: [C]) -> Bool {
  (any value in values { case.has(value) }) and every first in values {
    every second in values {
      if case.has(first) and case.has(second) { first == second }
    }
  }
}

// Each step implies all the lower ones.
pub spec fn keeps_scale<C: Equal>(case: [C], steps: [C]) -> Bool {
  every higher in 0..steps.size {
    every lower in 0..higher {
      if case.has(steps[higher]) { case.has(steps[lower]) }
    }
  }
}

// No column is empty, or shares a value with another or with a scale.
pub spec fn are_separate<C: Equal>(columns: [List<C>], scales: [List<C>]) -> Bool {
  every values in columns {
    values.size > 0 and every value in values {
      (every others in columns { not others.has(value) or others == values })
        and every steps in scales { not steps.has(value) }
    }
  }
}

spec fn is_place_of(number: Size, place: Place, columns: [Line], scales: [List<Size>]) -> Bool {
  match place {
    :nowhere => true
    :value_of(column) => column < columns.size and columns[column].has(number)
    :step_of(scale, height) =>
      scale < scales.size and height < scales[scale].size and scales[scale][height] == number
  }
}

// There are `count` conditions.
pub fn FactIndex.new(
  take columns: List<Line>,
  take scales: List<List<Size>>,
  count: Size,
) -> FactIndex {
  proved require are_below(columns, count), are_below(scales, count), are_separate(columns, scales)
  claim result.count() == count
  claim every case: List<Size> {
    result.allows(case)
      == ((every values in old columns { keeps_column(case, values) })
        and every steps in old scales { keeps_scale(case, steps) })
  }

  var places = List.filled(count, Place.nowhere)
  for column, values in columns {
    for value in values { places[value] = :value_of(column) }
  }

  for scale, steps in scales {
    for height, step in steps { places[step] = :step_of(scale, height) }
  }

  FactIndex { columns, scales, places }
}

// Whether `second` is `first`, or a lower step of its scale.
pub fn FactIndex.implies(self, first: Size, second: Size) -> Bool {
  proved require first < @count(), second < @count()
  claim every case: List<Size> {
    if result and @allows(case) and case.has(first) { case.has(second) }
  }

  match (@places[first], @places[second]) {
    (:step_of(scale, height), :step_of(other_scale, other_height)) =>
      scale == other_scale and height >= other_height
    else => first == second
  }
}

pub fn FactIndex.is_step(self, number: Size) -> Bool { @places.get(number) is some(:step_of(_, _)) }

// All the values of the column that lists this condition.
pub fn FactIndex.column_of(self, number: Size) -> [Size]? {
  proved require number < @count()
  claim if result is some(values) { is_below(values, @count()) }
  claim every case: List<Size> {
    if result is some(values) and @allows(case) {
      any value in values { case.has(value) }
    }
  }

  if @places[number] is :value_of(column) { @columns[column] } else { none }
}

// Which of the columns lists this condition.
pub fn FactIndex.column_number(self, number: Size) -> Size? {
  proved require number < @count()

  if @places[number] is :value_of(column) { column } else { none }
}

pub fn FactIndex.share_a_column(self, first: Size, second: Size) -> Bool {
  proved require first < @count(), second < @count()
  claim every case: List<Size> {
    if result and @allows(case) and case.has(first) and case.has(second) { first == second }
  }

  @places[first] is :value_of(_) and @places[second] == @places[first]
}

// Whether `conditions` has two values of one column.
pub fn FactIndex.has_clash(self, conditions: [Size]) -> Bool {
  proved require is_below(conditions, @count())
  claim every case: List<Size> {
    if result and @allows(case) { not asks_for_all(case, conditions) }
  }

  conditions.any(
    first => conditions.any(second => second != first and @share_a_column(first, second))
  )
}

// Whether `conditions` has every value of some column.
pub fn FactIndex.has_whole_column(self, conditions: [Size]) -> Bool {
  claim every case: List<Size> {
    if result and @allows(case) {
      any number in conditions { case.has(number) }
    }
  }

  named = Set.of(conditions)
  @columns.any(values => values.all(value => named.has(value)))
}

// Keeps only the highest of the line's steps from each scale.
pub fn FactIndex.without_lower_steps(self, line: Line) -> Line {
  proved require is_below(line, @count())
  claim asks_for_all(line, result)
  claim every case: List<Size> {
    if @allows(case) and asks_for_all(case, result) { asks_for_all(case, line) }
  }

  var kept = copy line
  for number in line {
    if kept.any(other => other != number and @implies(other, number)) {
      kept.retain(other => other != number)
    }
  }

  kept
}

// The line's conditions, and the lower steps of its scales.
pub fn FactIndex.implied_by(self, line: Line) -> List<Size> {
  proved require is_below(line, @count())
  claim is_below(result, @count()) and @follow_from(result, line)

  var implied = copy line
  for number in line {
    if @places[number] is :step_of(scale, height) { implied.extend(@scales[scale][..height]) }
  }

  implied
}

// The conditions hold in all the line's possible cases.
pub spec fn FactIndex.follow_from(self, conditions: [Size], line: [Size]) -> Bool {
  every case: List<Size> {
    if @allows(case) and asks_for_all(case, line) { asks_for_all(case, conditions) }
  }
}

// For each condition, whether it's one of these.
pub fn FactIndex.marked(self, conditions: [Size]) -> List<Bool> {
  proved require is_below(conditions, @count())
  claim result.size == @count()
  claim every number, is_marked in result { is_marked == conditions.has(number) }

  var marks = List.filled(@places.size, false)
  for number in conditions { marks[number] = true }
  marks
}
