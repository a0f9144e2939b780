// A list of lines that's filed by condition, so that a question about one line needn't go through
// all the others. It only proposes rows to look at, and covering.stet checks each one.

import ./fact_index { FactIndex }
import ./lines { Line, are_below, is_below }

type Heading =
  | value(Size)
  | column(Size)
  // A line's rarest condition, if it has any.
  | rarest(Size?)
  // The same, among those of its conditions that no column lists.
  | rarest_outside_columns(Size?)

// A set of rows. Bit b of the word at n stands for row 64 × n + b.
type Rows = Map<Size, u64>

pub type Catalog {
  pub readonly lines: List<Line> = [],
  filed: Map<Heading, Rows> = Map(),
  // How many of the table's lines have each condition.
  uses: Map<Size, Int>,
}

// It starts with no lines. `table` only says which conditions are rare.
pub fn Catalog.empty_for(table: [Line]) -> Catalog {
  claim result.lines.is_empty()

  var uses = Map<Size, Int>()
  for line in table {
    for number in line { uses.increment(number) }
  }

  Catalog { uses }
}

pub fn Catalog.new(lines: [Line], index: FactIndex) -> Catalog {
  proved require are_below(lines, index.count())
  claim result.lines == lines

  var catalog = Catalog.empty_for(lines)
  for at, line in lines {
    invariant catalog.lines == lines[..at]

    catalog.push(line, index)
  }

  catalog
}

pub fn Catalog.push(edit self, line: Line, index: FactIndex) {
  proved require is_below(line, index.count())
  claim @lines == old @lines + [line]

  toggle(edit @filed, @headings_of(line, index), @lines.size)
  @lines.push(line)
}

// Moves the last line into the gap.
pub fn Catalog.swap_remove(edit self, row: Size, index: FactIndex) -> Line {
  proved require row < @lines.size, are_below(@lines, index.count())

  toggle(edit @filed, @headings_of(@lines[row], index), row)

  // The line that moves is taken out under its old row, and filed under its new one.
  last = @lines.size - 1
  if row != last {
    moved = @headings_of(@lines[last], index)
    toggle(edit @filed, moved, last)
    toggle(edit @filed, moved, row)
  }

  @lines.swap_remove(row)
}

fn Catalog.headings_of(self, line: Line, index: FactIndex) -> List<Heading> {
  proved require is_below(line, index.count())

  outside = line.filter(number => index.column_number(number) is none)
  var headings: List<Heading> = [
    :rarest(@rarest_of(line)),
    :rarest_outside_columns(@rarest_of(outside)),
  ]
  for number in line {
    if index.column_number(number) is some(column) { headings += [:value(number), :column(column)] }
  }

  headings
}

fn Catalog.rarest_of(self, numbers: [Size]) -> Size? { numbers.min_by(number => @uses_of(number)) }

pub fn Catalog.uses_of(self, number: Size) -> Int { @uses.get(number) else 0 }

// Adds the row under each heading, or takes it out if it's there.
fn toggle(edit filed: Map<Heading, Rows>, headings: [Heading], row: Size) {
  for heading in headings {
    filed.get_or_insert(heading, Map()).get_or_insert(row / 64, 0) ^= u64(1) << (row % 64)
  }
}

// The rows of the lines whose rarest condition is `number`, or for none, of the empty lines.
pub fn Catalog.rows_led_by(self, number: Size?) -> List<Size> {
  claim is_below(result, @lines.size)

  var rows = List<Size>()
  for at, word in @filed.get(:rarest(number)) else return [] { @add_rows(edit rows, at, word) }
  rows
}

// The rows, in order, of the lines that could help to cover one that implies just these conditions.
// It leaves out each line that has another value of one of their columns, and most lines that have
// some other condition that's in no column.
pub fn Catalog.rows_open_to(self, implied: [Size], index: FactIndex) -> List<Size> {
  proved require is_below(implied, index.count())
  claim is_below(result, @lines.size)

  var words = List.filled(@lines.size.ceil_div(64), u64(0))
  @merge_filed(edit words, :rarest_outside_columns(none), (_, word, filed) => word | filed)
  for number in implied {
    @merge_filed(edit words, :rarest_outside_columns(number), (_, word, filed) => word | filed)
  }

  // Of the lines that name each value's column, only those with that very value stay.
  for number in implied {
    column = index.column_number(number) else continue
    before = copy words
    @merge_filed(edit words, :column(column), (_, word, filed) => word & ~filed)
    @merge_filed(edit words, :value(number), (at, word, filed) => word | (filed & before[at]))
  }

  var rows = List<Size>()
  for at, word in words { @add_rows(edit rows, at, word) }
  rows
}

// Combines each of `words` with the one that's filed at the same place under the heading.
inline fn Catalog.merge_filed(
  self,
  edit words: [u64],
  heading: Heading,
  combined: fn(Size, u64, u64) -> u64,
) {
  for at, filed in @filed.get(heading) else return {
    // A word is still filed once its lines have been removed.
    if at < words.size { words[at] = combined(at, words[at], filed) }
  }
}

// Adds the rows that the word at `at` stands for. Nothing is proved of what's filed, so they're
// checked here.
fn Catalog.add_rows(self, edit rows: List<Size>, at: Size, word: u64) {
  proved require is_below(rows, @lines.size)
  claim is_below(rows, @lines.size)

  var left = word
  for _ in 0..word.count_ones() {
    row = 64 * at + left.trailing_zeros()
    if row < @lines.size { rows.push(row) }
    left &= left -% 1
  }
}
