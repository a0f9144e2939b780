// Uses facts to improve on the plain rule, which is the one that `factor` returns without them.

import ./building
import ./fact_index { FactIndex }
import ./factoring { factor }
import ./lines { Line }
import ./rules { Rule }
import ./shortening
import ./tables
import ./tidying { tidied }

// Factoring the shortened lines afresh usually does best. But a line that the facts make needless
// may have completed a product or a group, so the plain rule is also pruned as it stands. Pruning
// only removes conditions, and wins a tie, so the result is never worse than the plain rule.
//
// `lines` and `index` number the conditions by their positions in `conditions`.
pub fn improved<C: Key + Copy + Owned + Shown>(
  plain: Rule<C>,
  lines: [Line],
  index: FactIndex,
  conditions: [C],
  costs: Map<C, u32>,
) -> Rule<C> fails tables.SameText {
  prices = conditions.map(condition => cost_in(costs, condition))
  live = shortening.live_lines(lines, index)
  needed = shortening.needed_lines(live, index, prices)

  alive = shortening.without_dead_conditions(numbered(plain, conditions), live)
  pruned = tidied(shortening.without_idle_columns(alive, needed, index), index)
  fresh = tidied(factored(shortening.with_shared_steps(needed, live), conditions, costs), index)
  best = if effort(fresh, prices) < effort(pruned, prices) { fresh } else { pruned }
  building.labeled(building.in_reading_order(best), conditions)
}

// `costs` has the lines' conditions. One that only a fact names is never read, so it costs nothing.
pub fn cost_in<C: Key>(costs: Map<C, u32>, condition: C) -> u32 { costs.get(condition) else 0 }

// The lines are factored under their own conditions, so that ties still go by text.
fn factored<C: Key + Copy + Owned + Shown>(
  lines: [Line],
  conditions: [C],
  costs: Map<C, u32>,
) -> Rule<Size> fails tables.SameText {
  labeled = lines.map(line => line.map(number => conditions[number]))
  numbered(factor(labeled, condition => cost_in(costs, condition)), conditions)
}

fn numbered<C: Key + Copy + Owned>(rule: Rule<C>, conditions: [C]) -> Rule<Size> {
  positions = tables.positions_of(conditions)
  building.substituted(rule, condition => :condition(positions[condition]))
}

// Lower is easier to read.
fn effort(rule: Rule<Size>, prices: [u32]) -> (Int, Size) {
  numbers = rule.conditions()
  (numbers.sum(number => Int(prices[number])), numbers.size)
}
