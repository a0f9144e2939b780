// Drops from each line the conditions that it needn't name, which is to say that it widens it.

import ./budgets { Budget }
import ./catalog { Catalog }
import ./covering { are_covered, ask, is_covered_by_one }
import ./fact_index { FactIndex }
import ./lines { Line, are_below, are_drawn_from, is_below, shortest_first }

type Widener {
  index: read FactIndex,
  prices: [u32],
  // The lines as they were given.
  table: Catalog,
  droppable: Set<Size>,
  // The lines so far. The last is the one that's being widened.
  found: Catalog,
  // Lines that the table is known not to cover.
  too_wide: Set<Line> = Set(),
}
  claim @prices.size == @index.count() and are_below(@table.lines, @index.count())
  claim are_drawn_from(@found.lines, @table.lines)

  // No line ever accepts a possible case that the table rejects.
  claim are_covered(@found.lines, @table.lines, @index)

// Drops from each line its lower steps, and then the values that it needn't name.
// If it could do without any other condition, then the other lines cover it, so it isn't needed.
pub fn widened(lines: [Line], index: FactIndex, prices: [u32], edit budget: Budget) -> List<Line> {
  proved require are_below(lines, index.count()), prices.size == index.count()
  claim are_drawn_from(result, lines)
  claim are_covered(result, lines, index) and are_covered(lines, result, index)

  table = Catalog.new(lines, index)
  droppable = droppable_values(table, index)
  var widener = Widener { index, prices, table, droppable, found: Catalog.empty_for(lines) }
  by_size = shortest_first(lines)
  for at, line in by_size {
    invariant are_covered(by_size[..at], widener.found.lines, index)

    if not is_covered_by_one(line, widener.found, index) {
      widener.add(index.without_lower_steps(line), edit budget)
    }
  }

  widener.found.lines
}

// The values that a line might do without. It needs those of a column that every line names, if
// that has a value that no line accepts.
fn droppable_values(table: Catalog, index: FactIndex) -> Set<Size> {
  Set.of(
    index.columns
      .filter(values => {
        values.all(value => table.uses_of(value) > 0)
          or values.sum(value => table.uses_of(value)) < table.lines.size
      })
      .flatten()
  )
}

// Adds the line, and drops the values that it needn't name, dearest first.
fn Widener.add(edit self, line: Line, edit budget: Budget) {
  proved require are_drawn_from([line], @table.lines), are_covered([line], @table.lines, @index)
  claim identical(@table, old @table) and identical(@index, old @index)
  claim are_covered(old @found.lines + [line], @found.lines, @index)

  last = @found.lines.size
  @found.push(line, @index)
  values = line.filter(number => @droppable.has(number))
  for value in reverse values.sorted_by(number => @prices[number]) {
    invariant @found.lines.size == last + 1
    invariant are_covered(old @found.lines + [line], @found.lines, @index)

    wider = @found.lines[last].filter(number => number != value)
    if @may_widen_to(wider, value, edit budget) {
      _ = @found.swap_remove(last, @index)
      @found.push(wider, @index)
    }
  }
}

// Whether the table covers `wider`, which is the last line without its value `dropped`. It's false
// if the search gives up.
fn Widener.may_widen_to(edit self, wider: Line, dropped: Size, edit budget: Budget) -> Bool {
  proved require is_below(wider, @index.count()), dropped < @index.count()
  claim identical(self, Widener { ..old self, too_wide: @too_wide })
  claim if result { are_covered([wider], @table.lines, @index) }

  if @too_wide.has(wider) { return false }

  // The lines that are already widened often settle it in a step, where the table would take many.
  if ask(wider, @found, :quick, @index, edit budget) == :yes { return true }
  answer = ask(wider, @table, :full, @index, edit budget)

  // Each of the column's values could raise this question again. Remembering it for a small column
  // would save little, and take gigabytes for very long lines.
  if answer == :no and @index.column_of(dropped) is some(column) and column.size > wider.size {
    @too_wide.add(wider)
  }

  answer == :yes
}
