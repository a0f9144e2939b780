// Puts the user's lines in a standard form, which doesn't depend on the order that they came in.

import ./lines { Line }

// Two different conditions are shown as this text. A reviewer couldn't tell them apart, and only
// the order of the lines could decide which comes first.
pub data SameText { text: Text }

pub SameText is Shown {
  fn text(self) -> Text { "two different conditions are both shown as \"{@text}\"" }
}

// The conditions that every line has are in `shared`. Each of `lines` has the rest of a line's
// conditions, as positions in `varying`.
pub data Table<C: Owned> { shared: List<C>, varying: List<C>, lines: List<Line> }

// What the user's lines mean, for a case that's given as a list of the conditions that are true.
pub spec fn some_line_holds<C: Equal>(lines: [List<C>], case: [C]) -> Bool {
  any line in lines {
    every condition in line { case.has(condition) }
  }
}

pub spec fn Table.holds<C: Equal + Owned>(self, case: [C]) -> Bool {
  (every condition in @shared { case.has(condition) })
    and any line in @lines { numbers_hold(line, @varying, case) }
}

pub spec fn numbers_hold<C: Equal>(line: [Size], conditions: [C], case: [C]) -> Bool {
  every number in line { number < conditions.size and case.has(conditions[number]) }
}

pub fn table_of<C: Key + Copy + Owned + Shown>(lines: [List<C>]) -> Table<C> fails SameText {
  claim if succeeds {
    every case: List<C> { result.holds(case) == some_line_holds(lines, case) }
  }

  conditions = in_text_order(lines)
  shared = conditions.filter(condition => lines.all(line => line.has(condition)))
  varying = conditions.filter(condition => not lines.all(line => line.has(condition)))
  Table { shared, varying, lines: numbered(lines, varying) }
}

// Lists each condition once. They're ordered by their text, since a variant has no `<`.
fn in_text_order<C: Key + Copy + Owned + Shown>(lines: [List<C>]) -> List<C> fails SameText {
  claim if succeeds {
    every condition: C {
      result.has(condition) == any line in lines { line.has(condition) }
    }
  }

  conditions = Set.of(lines.flatten()).keys().sorted_by(condition => "{condition}")
  for at in 1..conditions.size {
    text = "{conditions[at]}"
    if text == "{conditions[at - 1]}" { fail SameText { text } }
  }

  conditions
}

// Replaces each condition by its position in `conditions`, and leaves out those that aren't there.
fn numbered<C: Key + Copy + Owned>(lines: [List<C>], conditions: [C]) -> List<Line> {
  claim every case: List<C> {
    (any line in result { numbers_hold(line, conditions, case) }) == any line in lines {
      every condition in line { case.has(condition) or not conditions.has(condition) }
    }
  }

  positions = positions_of(conditions)
  ascending(lines.map(line => numbered_line(line, positions, conditions)))
}

fn numbered_line<C: Key + Copy + Owned>(
  line: [C],
  positions: Map<C, Size>,
  conditions: [C],
) -> Line {
  proved require are_positions(positions, conditions)
  claim every case: List<C> {
    numbers_hold(result, conditions, case)
      == every condition in line { case.has(condition) or not conditions.has(condition) }
  }

  ascending(line.filter_map(condition => positions.get(condition)))
}

spec fn are_positions<C: Key>(positions: Map<C, Size>, conditions: [C]) -> Bool {
  (every condition in conditions { positions.has(condition) })
    and every condition, at in positions { at < conditions.size and conditions[at] == condition }
}

fn positions_of<C: Key + Copy + Owned>(conditions: [C]) -> Map<C, Size> {
  claim are_positions(result, conditions)

  var positions = Map<C, Size>()
  for position, condition in conditions { positions[condition] = position }
  positions
}

fn ascending<T: Ordered>(take items: List<T>) -> List<T> {
  claim every item in result { (old items).has(item) }
  claim every item in old items { result.has(item) }

  var sorted = items
  sorted.sort()
  sorted.dedup()
  sorted
}
