// Uses facts to drop lines, and conditions from lines and from a rule.

import ./building { constant, substituted }
import ./covering { is_covered }
import ./fact_index { FactIndex }
import ./kernels
import ./lines { Line, mention_count, shortest_first }
import ./rules { Rule }
import ./weighing { plus }

// What a question may spend beyond the size of the table, so that a small one is answered exactly.
const spare_budget = 10_000

// Drops the dead lines. Of those that accept the very same cases, it keeps the first.
pub fn live_lines(lines: [Line], index: FactIndex) -> List<Line> {
  without_covered(lines.filter(line => not index.has_clash(line)), index, 0)
}

// Returns fewer and shorter lines that accept the same possible cases as the live ones.
pub fn needed_lines(live: [Line], index: FactIndex, prices: [u32]) -> List<Line> {
  // If all the lines name the same columns, a question looks at each line once for each column and
  // once more at most. So it never runs out, and a column that changes no answer is always dropped.
  budget = plus(mention_count(live), live.size + spare_budget)

  cheapest_first = widened(live, index, prices, budget)
    .sorted_by(line => (line.sum(number => Int(prices[number])), line.size))
  without_covered(cheapest_first, index, budget)
}

// Drops from each line its lower steps, and then the values that it needn't name, dearest first.
// If it could do without any other condition, then the other lines cover it, so it isn't needed.
fn widened(lines: [Line], index: FactIndex, prices: [u32], budget: i128) -> List<Line> {
  var found = List<Line>(), too_wide = Set<Line>()
  for line in shortest_first(lines) {
    if is_covered(line, found, index, 0) { continue }

    var widest = index.without_lower_steps(line)
    values = line.filter(number => index.column_of(number) is not none)
    for value in reverse values.sorted_by(number => prices[number]) {
      wider = widest.filter(number => number != value)
      if too_wide.has(wider) { continue }
      if is_covered(wider, lines, index, budget) { widest = wider } else { too_wide.add(wider) }
    }

    found.push(widest)
  }

  found
}

// Goes from the last line to the first, and drops each one that the remaining others cover.
fn without_covered(lines: [Line], index: FactIndex, budget: i128) -> List<Line> {
  var left = copy lines
  for at in reverse 0..lines.size {
    line = left.swap_remove(at)
    if not is_covered(line, left, index, budget) { left.push(line) }
  }

  left
}

// A step that all the `live` lines have may be left in only some of the `needed` ones. This gives
// it back to the others, so that it's still written only once.
pub fn with_shared_steps(needed: [Line], live: [Line]) -> List<Line> {
  shared = kernels.common_parts(live).filter(number => needed.any(line => line.has(number)))
  needed.map(line => line + shared)
}

// Puts "never" in the place of each condition that no live line has.
pub fn without_dead_conditions(rule: Rule<Size>, live: [Line]) -> Rule<Size> {
  named = Set.of(live.flatten())
  substituted(rule, number => if named.has(number) { :condition(number) } else { constant(false) })
}

// A column that no needed line names never changes the answer, so its first value is taken to hold.
pub fn without_idle_columns(rule: Rule<Size>, needed: [Line], index: FactIndex) -> Rule<Size> {
  named = Set.of(needed.flatten())
  idle = index.columns.filter(values => not values.any(value => named.has(value)))
  (idle_values, firsts) = (Set.of(idle.flatten()), Set.of(idle.map(values => values[0])))
  substituted(rule, number => {
    if idle_values.has(number) { constant(firsts.has(number)) } else { :condition(number) }
  })
}
