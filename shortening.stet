// Uses facts to drop lines, and conditions from lines.

import ./budgets { Budget }
import ./catalog { Catalog }
import ./covering { ask, is_covered_by_one }
import ./fact_index { FactIndex }
import ./kernels
import ./lines { Line, appears_in, are_below, are_drawn_from, is_below, mention_count }
import ./tables { is_shared, some_line_holds }
import ./widening { widened }

// Some lines, and what the facts leave of them.
pub type Shortened {
  pub readonly index: read FactIndex,
  pub readonly given: [Line],
  // The given lines that aren't dead.
  pub readonly live: List<Line>,
  // As few and as short lines as the search could make of the live ones.
  pub readonly needed: List<Line>,
}
  claim are_below(@given, @index.count())
  claim (every line in @live { @given.has(line) }) and agree(@live, @given, @index)
  claim are_drawn_from(@needed, @live) and agree(@needed, @live, @index)

pub fn Shortened.new(given: [Line], index: FactIndex, prices: [u32]) -> Shortened {
  proved require are_below(given, index.count()), prices.size == index.count()
  claim result.given == given and identical(result.index, index)

  live = live_lines(given, index)
  needed = needed_lines(live, index, prices, Budget.for_table(live))
  Shortened { index, given, live, needed }
}

// Whether no line was shortened or dropped. Shortening never adds a condition, so counting will do.
pub fn Shortened.is_unchanged(self) -> Bool { mention_count(@needed) == mention_count(@given) }

// The two lists of lines accept the same possible cases.
pub spec fn agree(first: [Line], second: [Line], index: FactIndex) -> Bool {
  every case: List<Size> {
    if index.allows(case) {
      some_line_holds(first, case) == some_line_holds(second, case)
    }
  }
}

// Drops the dead lines. Of those that accept the very same cases, it keeps the first.
fn live_lines(lines: [Line], index: FactIndex) -> List<Line> {
  proved require are_below(lines, index.count())
  claim every line in result { lines.has(line) }
  claim agree(result, lines, index)

  var possible = List<Line>()
  for at, line in lines {
    invariant every each in possible { lines.has(each) }
    invariant agree(possible, lines[..at], index)

    if not index.has_clash(line) { possible.push(line) }
  }

  without_covered(possible, index, :one_line)
}

// Returns fewer and shorter lines that accept the same possible cases as the live ones. `budget`
// only applies if some line leaves a column open.
fn needed_lines(live: [Line], index: FactIndex, prices: [u32], budget: Budget) -> List<Line> {
  proved require are_below(live, index.count()), prices.size == index.count()
  claim are_drawn_from(result, live)
  claim agree(result, live, index)

  // If the lines spell out their columns, each try that succeeds stands for a line of its own, and
  // the first that fails ends the question. So no question takes exponential time.
  var allowed = if spell_out_columns(live, index) { Budget.unlimited() } else { copy budget }

  wide = widened(live, index, prices, edit allowed)
  prove are_below(wide, prices.size)
  cheapest_first = wide.sorted_by(line => (line.sum(number => Int(prices[number])), line.size))
  without_covered(cheapest_first, index, :several_lines(allowed))
}

// Whether every line has a value from each column that the lines use.
fn spell_out_columns(live: [Line], index: FactIndex) -> Bool {
  proved require are_below(live, index.count())

  first = columns_named(live.first() else return true, index)
  live.all(line => columns_named(line, index) == first)
}

fn columns_named(line: Line, index: FactIndex) -> List<Size> {
  proved require is_below(line, index.count())

  var columns = List<Size>()
  for number in line { columns.push(index.column_number(number) else continue) }
  columns.sorted()
}

// What may cover a line. It takes a budget to compare a line with several others at once.
type CoveredBy = one_line | several_lines(Budget)

// Goes from the last line to the first, and drops each one that the remaining others cover.
fn without_covered(lines: [Line], index: FactIndex, covered_by: CoveredBy) -> List<Line> {
  proved require are_below(lines, index.count())
  claim every line in result { lines.has(line) }
  claim agree(result, lines, index)

  var left = Catalog.new(lines, index), cover = copy covered_by
  for at in reverse 0..lines.size {
    // No possible case is lost, even if two lines cover each other.
    invariant agree(left.lines, lines, index)

    line = left.swap_remove(at, index)
    is_needless = if edit cover is :several_lines(budget) and not budget.is_spent() {
      ask(line, left, :full, index, edit budget) == :yes
    } else {
      is_covered_by_one(line, left, index)
    }

    if not is_needless { left.push(line, index) }
  }

  left.lines
}

// A step that all the `live` lines have may be left in only some of the `needed` ones. This gives
// it back to the others, so that it's still written only once.
pub fn with_shared_steps(needed: [Line], live: [Line]) -> List<Line> {
  claim are_drawn_from(result, needed)
  claim every case: List<Size> {
    if some_line_holds(needed, case) == some_line_holds(live, case) {
      some_line_holds(result, case) == some_line_holds(live, case)
    }
  }

  claim still_share(result, live)

  shared = kernels.common_parts(live).filter(number => needed.any(line => line.has(number)))
  needed.map(line => line + shared)
}

// A condition that every live line has is in all of `lines`, or in none.
pub spec fn still_share(lines: [Line], live: [Line]) -> Bool {
  every number: Size {
    if live.size > 0 and is_shared(number, live) and appears_in(number, lines) {
      is_shared(number, lines)
    }
  }
}
