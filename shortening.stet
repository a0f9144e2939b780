// Uses facts to drop lines, and conditions from lines and from a rule.

part proofs/shortening

import ./budgets { Budget }
import ./building { is_settled, is_within, settled }
import ./catalog { Catalog }
import ./covering { are_covered, ask, is_covered_by_one }
import ./fact_index { FactIndex }
import ./kernels
import ./lines {
  Line, appears_in, are_below, asks_for_all, is_below, mention_count, shortest_first,
}
import ./rules { Rule, is_met_in, mentions }
import ./tables { is_shared, some_line_holds }

// The two lists of lines accept the same possible cases.
pub spec fn agree(first: [Line], second: [Line], index: FactIndex) -> Bool {
  every case: List<Size> {
    if index.allows(case) {
      some_line_holds(first, case) == some_line_holds(second, case)
    }
  }
}

// The rule accepts the same possible cases as the lines.
pub spec fn is_rule_for(rule: Rule<Size>, lines: [Line], index: FactIndex) -> Bool {
  every case: List<Size> {
    if index.allows(case) { is_met_in(rule, case) == some_line_holds(lines, case) }
  }
}

// Each of `lines` only has conditions that are in `sources`.
pub spec fn are_drawn_from(lines: [Line], sources: [Line]) -> Bool {
  every line in lines {
    every number in line { appears_in(number, sources) }
  }
}

// Drops the dead lines. Of those that accept the very same cases, it keeps the first.
pub fn live_lines(lines: [Line], index: FactIndex) -> List<Line> {
  proved require are_below(lines, index.count())
  claim every line in result { lines.has(line) }
  claim agree(result, lines, index)

  var possible = List<Line>()
  for at, line in lines {
    invariant every each in possible { lines.has(each) }
    invariant agree(possible, lines[..at], index)

    if not index.has_clash(line) { possible.push(line) }
  }

  without_covered(possible, index, :one_line)
}

// Returns fewer and shorter lines that accept the same possible cases as the live ones. `budget`
// only applies if some line leaves a column open.
pub fn needed_lines(live: [Line], index: FactIndex, prices: [u32], budget: Budget) -> List<Line> {
  proved require are_below(live, index.count()), prices.size == index.count()
  claim are_drawn_from(result, live)
  claim agree(result, live, index)

  // If the lines spell out their columns, each try that succeeds stands for a line of its own, and
  // the first that fails ends the question. So no question takes exponential time.
  var allowed = if spell_out_columns(live, index) { Budget.unlimited() } else { copy budget }

  wide = widened(live, index, prices, edit allowed)
  prove are_below(wide, prices.size)
  cheapest_first = wide.sorted_by(line => (line.sum(number => Int(prices[number])), line.size))
  without_covered(cheapest_first, index, :several_lines(allowed))
}

// Whether every line has a value from each column that the lines use.
fn spell_out_columns(live: [Line], index: FactIndex) -> Bool {
  proved require are_below(live, index.count())

  first = columns_named(live.first() else return true, index)
  live.all(line => columns_named(line, index) == first)
}

fn columns_named(line: Line, index: FactIndex) -> List<Size> {
  proved require is_below(line, index.count())

  var columns = List<Size>()
  for number in line { columns.push(index.column_number(number) else continue) }
  columns.sorted()
}

// Drops from each line its lower steps, and then the values that it needn't name.
// If it could do without any other condition, then the other lines cover it, so it isn't needed.
fn widened(lines: [Line], index: FactIndex, prices: [u32], edit budget: Budget) -> List<Line> {
  proved require are_below(lines, index.count()), prices.size == index.count()
  claim are_drawn_from(result, lines)
  claim agree(result, lines, index)

  table = Catalog.new(lines, index)
  droppable = droppable_values(table, index)
  var found = Catalog.empty_for(lines), too_wide = Set<Line>()
  by_size = shortest_first(lines)
  for at, line in by_size {
    invariant are_covered(found.lines, lines, index)
      and are_covered(by_size[..at], found.lines, index)

    if is_covered_by_one(line, found, index) { continue }

    found.push(index.without_lower_steps(line), index)
    widen_last(edit found, edit too_wide, droppable, table, index, prices, edit budget)
  }

  found.lines
}

// The values that a line might do without. It needs those of a column that every line names, if
// that has a value that no line accepts.
fn droppable_values(table: Catalog, index: FactIndex) -> Set<Size> {
  Set.of(
    index.columns
      .filter(values => {
        values.all(value => table.uses_of(value) > 0)
          or values.sum(value => table.uses_of(value)) < table.lines.size
      })
      .flatten()
  )
}

// Drops the values that the last of `found` needn't name, dearest first. `too_wide` has lines that
// the table is known not to cover.
fn widen_last(
  edit found: Catalog,
  edit too_wide: Set<Line>,
  droppable: Set<Size>,
  table: Catalog,
  index: FactIndex,
  prices: [u32],
  edit budget: Budget,
) {
  proved require found.lines.size > 0,
    prices.size == index.count(),
    are_below(table.lines, index.count())
  proved require are_drawn_from(found.lines, table.lines),
    are_covered(found.lines, table.lines, index)
  claim are_drawn_from(found.lines, table.lines) and are_covered(found.lines, table.lines, index)
  claim are_covered(old found.lines, found.lines, index)

  last = found.lines.size - 1
  values = found.lines[last].filter(number => droppable.has(number))
  for value in reverse values.sorted_by(number => prices[number]) {
    invariant found.lines.size == last + 1 and are_drawn_from(found.lines, table.lines)

    // It loses no case, and never accepts a possible one that the table rejects.
    invariant are_covered(old found.lines, found.lines, index)
      and are_covered(found.lines, table.lines, index)

    wider = found.lines[last].filter(number => number != value)
    if too_wide.has(wider) { continue }

    // The lines that are already widened often settle it in a step, where the table would take
    // many.
    var answer = ask(wider, found, :quick, index, edit budget)
    if answer != :yes { answer = ask(wider, table, :full, index, edit budget) }

    if answer == :yes {
      _ = found.swap_remove(last, index)
      found.push(wider, index)
    } else if answer == :no
        and index.column_of(value) is some(column)
        and column.size > wider.size {
      // Each of the column's values could raise this question again. Remembering it for a small
      // column would save little, and take gigabytes for very long lines.
      too_wide.add(wider)
    }
  }
}

// What may cover a line. It takes a budget to compare a line with several others at once.
type CoveredBy = one_line | several_lines(Budget)

// Goes from the last line to the first, and drops each one that the remaining others cover.
fn without_covered(lines: [Line], index: FactIndex, take covered_by: CoveredBy) -> List<Line> {
  proved require are_below(lines, index.count())
  claim every line in result { lines.has(line) }
  claim agree(result, lines, index)

  var left = Catalog.new(lines, index)
  for at in reverse 0..lines.size {
    // No possible case is lost, even if two lines cover each other.
    invariant agree(left.lines, lines, index)

    line = left.swap_remove(at, index)
    is_needless = if edit covered_by is :several_lines(budget) and not budget.is_spent() {
      ask(line, left, :full, index, edit budget) == :yes
    } else {
      is_covered_by_one(line, left, index)
    }

    if not is_needless { left.push(line, index) }
  }

  left.lines
}

// A step that all the `live` lines have may be left in only some of the `needed` ones. This gives
// it back to the others, so that it's still written only once.
pub fn with_shared_steps(needed: [Line], live: [Line]) -> List<Line> {
  claim are_drawn_from(result, needed)
  claim every case: List<Size> {
    if some_line_holds(needed, case) == some_line_holds(live, case) {
      some_line_holds(result, case) == some_line_holds(live, case)
    }
  }

  claim still_share(result, live)

  shared = kernels.common_parts(live).filter(number => needed.any(line => line.has(number)))
  needed.map(line => line + shared)
}

// A condition that every live line has is in all of `lines`, or in none.
pub spec fn still_share(lines: [Line], live: [Line]) -> Bool {
  every number: Size {
    if live.size > 0 and is_shared(number, live) and appears_in(number, lines) {
      is_shared(number, lines)
    }
  }
}

// Puts "never" in the place of each condition that no live line has.
pub fn without_dead_conditions(rule: Rule<Size>, live: [Line]) -> Rule<Size> {
  claim is_within(mentions(result), mentions(rule))
  claim every case: List<Size> {
    is_met_in(result, case) == is_met_in(rule, case.filter(number => appears_in(number, live)))
  }

  dead = Set.of(rule.conditions()).difference(Set.of(live.flatten()))
  nothing = Set<Size>()
  prove every case: List<Size> {
    is_settled(case.filter(number => appears_in(number, live)), case, mentions(rule), dead, nothing)
  }

  settled(rule, dead, nothing)
}

// A column that no needed line names never changes the answer, so its first value is taken to hold.
pub fn without_idle_columns(rule: Rule<Size>, needed: [Line], index: FactIndex) -> Rule<Size> {
  proved require is_below(mentions(rule), index.count()), are_below(needed, index.count())
  proved require is_rule_for(rule, needed, index)
  claim is_within(mentions(result), mentions(rule))
  claim is_rule_for(result, needed, index)

  named = Set.of(needed.flatten())
  idle = index.columns.filter(values => not values.any(value => named.has(value)))
  (idle_values, firsts) = values_and_firsts(idle)
  without = settled(rule, idle_values, firsts)

  proof only_idle_columns_are_fixed(idle, needed, index, idle_values, firsts)
  prove every case: List<Size> {
    if index.allows(case) { is_met_in(without, case) == some_line_holds(needed, case) }
  } by {
    settled_case_exists(case, mentions(rule), needed, index, idle_values, firsts)
  }

  without
}

fn values_and_firsts(columns: [Line]) -> (Set<Size>, Set<Size>) {
  proved require every values in columns { values.size > 0 }
  claim are_values_and_firsts(result.0, result.1, columns)

  (Set.of(columns.flatten()), Set.of(columns.map(values => values[0])))
}
