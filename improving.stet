// Uses facts to improve on the plain rule, which is the one that `factor` returns without them.

part proofs/improving

import ./building { are_labels, cost_at, is_same_case, is_within, labeled }
import ./effort { is_easier }
import ./fact_index { FactIndex }
import ./factoring { factor }
import ./facts { Fact, all_conditions, are_refused, bear_on, index_of, is_possible }
import ./lines { Line, appears_in, are_below, are_drawn_from, asks_for_all, is_below, only_adds_to }
import ./pruning { is_rule_for }
import ./rules { Rule, is_met_in, mentions }
import ./shortening { Shortened }
import ./tables { SameText, is_in_text_order, is_shared, is_used, some_line_holds }
import ./tidying { tidied }

// None of the lines is absorbed, and the facts have been checked.
pub fn improved<C: Key + Copy + Owned + Shown>(
  plain: Rule<C>,
  lines: [List<C>],
  facts: [Fact<C>],
  costs: Map<C, u32>,
) -> Rule<C> fails SameText {
  proved require is_factoring_of(plain, lines)
  proved require not are_refused(lines, facts)
  claim succeeds and is_sparing(mentions(result), lines)
  claim succeeds and every case: List<C> {
    if is_possible(case, facts) { is_met_in(result, case) == some_line_holds(lines, case) }
  }

  claim succeeds
    and (result == plain or reads_easier(result, plain, condition => cost_in(costs, condition)))

  if not bear_on(facts, lines) { return plain }

  conditions = all_conditions(lines, facts)
  numbered_lines = tables.numbered(lines, conditions)
  numbered_plain = building.numbered(plain, tables.positions_of(conditions), conditions)
  proof numbered_lines_stand_for(numbered_lines, lines, conditions)
  proof factoring_carries_over(numbered_plain, plain, numbered_lines, lines, conditions)

  prices = conditions.map(condition => cost_in(costs, condition))
  best = best_rule(numbered_plain, numbered_lines, index_of(facts, conditions), conditions, prices)
  if not is_easier(best, numbered_plain, prices) { return plain }

  rule = labeled(best, conditions)
  proof sparing_carries_over(mentions(best), mentions(rule), numbered_lines, lines, conditions)
  prove every case: List<C> {
    if is_possible(case, facts) { is_met_in(rule, case) == some_line_holds(lines, case) }
  } by {
    building.same_case_exists(case, conditions)
  }

  prove mentions(rule).sum(condition => Int(cost_in(costs, condition))) == cost_at(best, prices)
  prove mentions(plain).sum(condition => Int(cost_in(costs, condition)))
    == cost_at(numbered_plain, prices)
  rule
}

// Factoring the shortened lines afresh usually does best. But a line that the facts make needless
// may have completed a product or a group, so the plain rule is also pruned as it stands. Pruning
// only removes conditions, so if the plain rule has any that the facts rule out, this one is
// easier.
//
// The numbers are positions in `conditions` and in `prices`.
fn best_rule<C: Key + Copy + Owned + Shown>(
  plain: Rule<Size>,
  lines: [Line],
  index: FactIndex,
  conditions: [C],
  prices: [u32],
) -> Rule<Size> fails SameText {
  proved require is_in_text_order(conditions), index.count() == conditions.size
  proved require are_below(lines, conditions.size), prices.size == conditions.size
  proved require is_factoring_of(plain, lines)
  claim succeeds and is_rule_for(result, lines, index) and is_sparing(mentions(result), lines)

  shortened = Shortened.new(lines, index, prices)
  pruned = pruning.pruned(plain, shortened)
  proof still_sparing(mentions(pruned), mentions(plain), lines)
  fresh = factored_afresh(plain, shortened, conditions, prices)

  best = if is_easier(fresh, pruned, prices) { fresh } else { pruned }
  ordered = building.in_reading_order(best)
  proof building.same_cost_is_within(ordered, best, conditions.size)
  ordered
}

// The tidied rule for the shortened lines. `plain` is the rule for the given ones.
fn factored_afresh<C: Key + Copy + Owned + Shown>(
  plain: Rule<Size>,
  shortened: Shortened,
  conditions: [C],
  prices: [u32],
) -> Rule<Size> fails SameText {
  proved require is_in_text_order(conditions), shortened.index.count() == conditions.size
  proved require prices.size == conditions.size, is_factoring_of(plain, shortened.given)
  claim succeeds and is_rule_for(result, shortened.given, shortened.index)
  claim succeeds and is_sparing(mentions(result), shortened.given)

  Shortened { index, given, live, needed } = shortened

  // Factoring the same lines again would only give the plain rule.
  nested = if shortened.is_unchanged() {
    plain
  } else {
    lines = shortening.with_shared_steps(needed, live)
    again = factored(lines, conditions, prices)
    proof sparing_of_given_lines(mentions(again), lines, needed, live, given)
    again
  }

  tidied(nested, index)
}

// The lines are factored under their own conditions, so that ties still go by text.
fn factored<C: Key + Copy + Owned + Shown>(
  lines: [Line],
  conditions: [C],
  prices: [u32],
) -> Rule<Size> fails SameText {
  proved require is_in_text_order(conditions), are_below(lines, conditions.size)
  proved require prices.size == conditions.size
  claim succeeds and is_factoring_of(result, lines)

  given = lines.map(line => line.map(number => conditions[number]))
  prove every at, line in lines { stands_for(line, given[at], conditions) }
  prove stand_for(lines, given, conditions)
  proof texts_differ(given, conditions)
  rule = factor_at(given, costs_of(conditions, prices))
  numbers = building.numbered(rule, tables.positions_of(conditions), conditions)
  proof factoring_carries_over(numbers, rule, lines, given, conditions)
  numbers
}

pub fn costs_of<C: Key + Copy + Owned>(conditions: [C], prices: [u32]) -> Map<C, u32> {
  proved require prices.size == conditions.size, conditions.all_distinct(condition => condition)
  claim every at, condition in conditions { result.get(condition) == prices[at] }

  var costs = Map<C, u32>()
  for at, condition in conditions { costs[condition] = prices[at] }
  costs
}

pub fn factor_at<C: Key + Copy + Owned + Shown>(lines: [List<C>], costs: Map<C, u32>) -> Rule<C>
    fails SameText {
  claim fails == tables.has_same_text(lines)
  claim if succeeds { is_factoring_of(result, lines) }
  claim if succeeds {
    every condition in mentions(result) {
      any line in lines { line.has(condition) and not only_adds_to(line, lines) }
    }
  }

  factor(lines, condition => cost_in(costs, condition))
}

// `costs` has the lines' conditions. One that only a fact names is never read, so it costs nothing.
pub fn cost_in<C: Key>(costs: Map<C, u32>, condition: C) -> u32 { costs.get(condition) else 0 }

// The claims above are written in terms of these definitions.

// What `factor` promises of its rule, apart from the cost.
pub spec fn is_factoring_of<C: Equal + Copy + Owned>(rule: Rule<C>, lines: [List<C>]) -> Bool {
  is_sparing(mentions(rule), lines)
    and every case: List<C> { is_met_in(rule, case) == some_line_holds(lines, case) }
}

// Each of `named` is in some line, and is named only once if it's in all of them.
pub spec fn is_sparing<C: Equal>(named: [C], lines: [List<C>]) -> Bool {
  every condition in named {
    is_used(condition, lines)
      and (not is_shared(condition, lines) or named.count(each => each == condition) == 1)
  }
}

// `rule` is cheaper than `other`, or costs the same and names fewer conditions, counting repeats.
// This doesn't use `Effort`, or a slip there would change the claims along with the code.
pub spec fn reads_easier<C: Copy + Owned>(
  rule: Rule<C>,
  other: Rule<C>,
  cost_of: fn(C) -> u32,
) -> Bool {
  cost = mentions(rule).sum(condition => Int(cost_of(condition)))
  other_cost = mentions(other).sum(condition => Int(cost_of(condition)))
  cost < other_cost or (cost == other_cost and mentions(rule).size < mentions(other).size)
}
