// Takes out of a rule the conditions that its shortened lines show to be needless, and leaves the
// rest of it as it stands.

part proofs/pruning

import ./building { constant, is_within }
import ./fact_index { FactIndex }
import ./lines { Line, appears_in, are_below, is_below }
import ./rules { Rule, is_met_in, mentions, mentions_in }
import ./shortening { Shortened, agree }
import ./tables { some_line_holds }
import ./tidying { tidied }

// The rule accepts the same possible cases as the lines.
pub spec fn is_rule_for(rule: Rule<Size>, lines: [Line], index: FactIndex) -> Bool {
  every case: List<Size> {
    if index.allows(case) { is_met_in(rule, case) == some_line_holds(lines, case) }
  }
}

// `plain` is a rule for the lines that were shortened.
pub fn pruned(plain: Rule<Size>, shortened: Shortened) -> Rule<Size> {
  proved require is_below(mentions(plain), shortened.index.count())
  proved require every case: List<Size> {
    is_met_in(plain, case) == some_line_holds(shortened.given, case)
  }

  claim is_within(mentions(result), mentions(plain))
  claim is_rule_for(result, shortened.given, shortened.index)

  Shortened { index, given, live, needed } = shortened
  alive = without_dead_conditions(plain, live)
  proof dead_conditions_change_nothing(alive, plain, live, given, index)
  tidied(without_idle_columns(alive, needed, index), index)
}

// Puts "never" in the place of each condition that no live line has.
fn without_dead_conditions(rule: Rule<Size>, live: [Line]) -> Rule<Size> {
  claim is_within(mentions(result), mentions(rule))
  claim every case: List<Size> {
    is_met_in(result, case) == is_met_in(rule, case.filter(number => appears_in(number, live)))
  }

  dead = Set.of(rule.conditions()).difference(Set.of(live.flatten()))
  nothing = Set<Size>()
  prove every case: List<Size> {
    is_settled(case.filter(number => appears_in(number, live)), case, mentions(rule), dead, nothing)
  }

  settled(rule, dead, nothing)
}

// A column that no needed line names never changes the answer, so its first value is taken to hold.
fn without_idle_columns(rule: Rule<Size>, needed: [Line], index: FactIndex) -> Rule<Size> {
  proved require is_below(mentions(rule), index.count()), are_below(needed, index.count())
  proved require is_rule_for(rule, needed, index)
  claim is_within(mentions(result), mentions(rule))
  claim is_rule_for(result, needed, index)

  named = Set.of(needed.flatten())
  idle = index.columns.filter(values => not values.any(value => named.has(value)))
  (idle_values, firsts) = values_and_firsts(idle)
  without = settled(rule, idle_values, firsts)

  proof only_idle_columns_are_fixed(idle, needed, index, idle_values, firsts)
  prove every case: List<Size> {
    if index.allows(case) { is_met_in(without, case) == some_line_holds(needed, case) }
  } by {
    settled_case_exists(case, mentions(rule), needed, index, idle_values, firsts)
  }

  without
}

fn values_and_firsts(columns: [Line]) -> (Set<Size>, Set<Size>) {
  proved require every values in columns { values.size > 0 }
  claim are_values_and_firsts(result.0, result.1, columns)

  (Set.of(columns.flatten()), Set.of(columns.map(values => values[0])))
}

// Puts "always" in the place of each `fixed` condition that's in `holding`, and "never" in the
// place of the other fixed ones.
fn settled(rule: Rule<Size>, fixed: Set<Size>, holding: Set<Size>) -> Rule<Size> {
  claim is_within(mentions(result), mentions(rule))
  claim every case: List<Size> {
    every changed: List<Size> {
      if is_settled(changed, case, mentions(rule), fixed, holding) {
        is_met_in(result, case) == is_met_in(rule, changed)
      }
    }
  }

  match rule {
    :condition(number) => if fixed.has(number) { constant(holding.has(number)) } else { rule }
    :all_of(parts) => :all_of(settled_parts(parts, fixed, holding))
    :any_of(parts) => :any_of(settled_parts(parts, fixed, holding))
    :at_least(needed, parts) => :at_least(needed, settled_parts(parts, fixed, holding))
  }
}

fn settled_parts(parts: [Rule<Size>], fixed: Set<Size>, holding: Set<Size>) -> List<Rule<Size>> {
  claim result.size == parts.size
  claim is_within(mentions_in(result), mentions_in(parts))
  claim every case: List<Size> {
    every changed: List<Size> {
      if is_settled(changed, case, mentions_in(parts), fixed, holding) {
        every at, part in parts { is_met_in(result[at], case) == is_met_in(part, changed) }
      }
    }
  }

  parts.map(part => settled(part, fixed, holding))
}

// As far as `numbers` go, `changed` is `case` with the fixed conditions settled.
spec fn is_settled(
  changed: [Size],
  case: [Size],
  numbers: [Size],
  fixed: Set<Size>,
  holding: Set<Size>,
) -> Bool {
  every number in numbers {
    changed.has(number) == if fixed.has(number) { holding.has(number) } else { case.has(number) }
  }
}
