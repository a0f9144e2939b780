// Puts the user's lines in a standard form, which doesn't depend on the order that they came in.

import ./lines { Line }

// Two different conditions are shown as this text. A reviewer couldn't tell them apart, and only
// the order of the lines could decide which comes first.
pub data SameText { text: Text }

pub SameText is Shown {
  fn text(self) -> Text { "two different conditions are both shown as \"{@text}\"" }
}

// The conditions that every line has are in `shared`. Each of `lines` has the rest of a line's
// conditions, as positions in `varying`.
pub data Table<C: Owned> { shared: List<C>, varying: List<C>, lines: List<Line> }

pub fn table_of<C: Key + Copy + Owned + Shown>(lines: [List<C>]) -> Table<C> fails SameText {
  conditions = in_text_order(lines)
  shared = conditions.filter(condition => lines.all(line => line.has(condition)))
  varying = conditions.filter(condition => not lines.all(line => line.has(condition)))
  Table { shared, varying, lines: numbered(lines, varying) }
}

// Lists each condition once. They're ordered by their text, since a variant has no `<`.
fn in_text_order<C: Key + Copy + Owned + Shown>(lines: [List<C>]) -> List<C> fails SameText {
  conditions = Set.of(lines.flatten()).keys().sorted_by(condition => "{condition}")
  for at in 1..conditions.size {
    text = "{conditions[at]}"
    if text == "{conditions[at - 1]}" { fail SameText { text } }
  }

  conditions
}

// Replaces each condition by its position in `conditions`, and leaves out those that aren't there.
fn numbered<C: Key + Copy + Owned>(lines: [List<C>], conditions: [C]) -> List<Line> {
  var positions = Map<C, Size>()
  for position, condition in conditions { positions[condition] = position }

  ascending(lines.map(line => ascending(line.filter_map(condition => positions.get(condition)))))
}

fn ascending<T: Ordered>(take items: List<T>) -> List<T> {
  var sorted = items
  sorted.sort()
  sorted.dedup()
  sorted
}
