// Turns a long list of alternative condition sets into a compact nested rule.

pub module

import ./building { price_at }
import ./facts { check_facts, is_possible, has_repeat, has_same_text, has_short_fact }
import ./improving
import ./lines { only_adds_to }
import ./nesting
import ./rules { is_met_in, mentions }
import ./tables { is_shared, is_used, some_line_holds }
import ./weighing

pub type Rule<C: Owned> = rules.Rule<C>
pub type Fact<C: Owned> = facts.Fact<C>
pub type SameText = tables.SameText
pub type ShortFact = facts.ShortFact
pub type ListedTwice = facts.ListedTwice

// Returns a nested rule that accepts a case exactly when all the conditions of some line hold.
// `cost_of` says how much each condition costs to read, and is called once for each at most.
pub fn factor<C: Key + Copy + Owned + Shown>(lines: [List<C>], cost_of: fn(C) -> u32) -> Rule<C>
    fails SameText {
  // It always ends. It can only panic by running out of stack, or if a total overflows.
  claim terminates
  claim never panics except [
    "deep recursion",
    "deep values",
    prelude.Slice.sum,
    weighing.plus,
    weighing.times,
  ]

  // It refuses only conditions that a reviewer couldn't tell apart.
  claim fails == tables.has_same_text(lines)

  // It accepts exactly the cases that the lines do.
  claim if succeeds {
    every case: List<C> { is_met_in(result, case) == some_line_holds(lines, case) }
  }

  // It never costs more to read.
  claim if succeeds {
    mentions(result).sum(condition => Int(cost_of(condition)))
      <= lines.sum(line => line.sum(condition => Int(cost_of(condition))))
  }

  // A condition that's in every line appears once, and one that's in none doesn't appear.
  claim if succeeds {
    every condition: C {
      if not is_used(condition, lines) {
        not mentions(result).has(condition)
      } else if is_shared(condition, lines) {
        mentions(result).count(each => each == condition) == 1
      }
    }
  }

  // A condition that only absorbed lines have doesn't appear.
  claim if succeeds {
    every condition in mentions(result) {
      any line in lines { line.has(condition) and not only_adds_to(line, lines) }
    }
  }

  kept = tables.drop_absorbed(lines)
  proof tables.what_absorption_keeps(kept, lines)
  proof tables.dropping_lines_costs_no_more(kept, lines, condition => Int(cost_of(condition)))
  table = tables.table_of(kept)
  prices = table.varying.map(cost_of)
  nested = nesting.nest_lines(table.lines, prices)
  rest = building.labeled(nested, table.varying)
  rule = building.all_and(table.shared, rest)

  prove every case: List<C> { is_met_in(rule, case) == some_line_holds(lines, case) } by {
    building.same_case_exists(case, table.varying)
    tables.holds_as_its_lines_do(table, kept, case)
    prove is_met_in(rest, case)
      == any line in table.lines { tables.numbers_hold(line, table.varying, case) }
  }

  prove every condition in mentions(rest) { table.varying.has(condition) }
  prove every condition in table.shared {
    mentions(rule).count(each => each == condition) == 1
  } by {
    tables.shared_once(table, kept, condition)
    prove mentions(rest).count(each => each == condition) == 0
  }

  proof tables.costs_no_more(
    table,
    kept,
    condition => Int(cost_of(condition)),
    number => price_at(number, prices),
  )
  prove mentions(rest).sum(condition => Int(cost_of(condition))) == building.cost_at(nested, prices)
  rule
}

// Like `factor`, but the rule only has to agree with the lines on the cases that keep every fact.
pub fn factor_with_facts<C: Key + Copy + Owned + Shown>(
  lines: [List<C>],
  facts: [Fact<C>],
  cost_of: fn(C) -> u32,
) -> Rule<C> fails SameText | ShortFact | ListedTwice {
  // It ends, and can only panic, as `factor` does.
  claim terminates
  claim never panics except [
    "deep recursion",
    "deep values",
    prelude.Slice.sum,
    weighing.plus,
    weighing.times,
  ]

  // It refuses the same text, then a short fact, then a condition that's listed twice, and no more.
  claim (fails SameText) == has_same_text(lines, facts)
  claim (fails ShortFact) == (not has_same_text(lines, facts) and has_short_fact(facts))
  claim fails == (has_same_text(lines, facts) or has_short_fact(facts) or has_repeat(facts))

  // It gives the same answer as the lines on every possible case.
  claim if succeeds {
    every case: List<C> {
      if is_possible(case, facts) { is_met_in(result, case) == some_line_holds(lines, case) }
    }
  }

  // A condition that's in every line appears once at most, and one that's in none doesn't appear.
  claim if succeeds { improving.is_sparing(mentions(result), lines) }

  check_facts(facts, lines)
  kept = tables.drop_absorbed(lines)

  // The lines are factored twice, so each cost is asked for here and remembered.
  used = tables.in_text_order(kept)
  costs = improving.costs_of(used, used.map(cost_of))
  plain = improving.factor_at(lines, costs)

  // The plain rule is also a rule for just the lines that were kept.
  proof improving.absorption_keeps_factoring(plain, kept, lines)
  improving.improved(plain, kept, facts, costs)
}
