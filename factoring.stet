// Turns a long list of alternative condition sets into a compact nested rule.

pub module

import ./nesting
import ./rules { is_met_in, mentions, price_at }
import ./tables { Table, is_shared, is_used, some_line_holds }

pub type Rule<C: Owned> = rules.Rule<C>
pub type SameText = tables.SameText

// Returns a nested rule that accepts a case exactly when all the conditions of some line hold.
// `cost_of` says how much each condition costs to read, and is called once for each at most.
pub fn factor<C: Key + Copy + Owned + Shown>(lines: [List<C>], cost_of: fn(C) -> u32) -> Rule<C>
    fails SameText {
  claim fails == tables.has_same_text(lines)
  claim if succeeds {
    every case: List<C> { is_met_in(result, case) == some_line_holds(lines, case) }
  }

  // It never costs more to read.
  claim if succeeds {
    mentions(result).sum(condition => Int(cost_of(condition)))
      <= lines.sum(line => line.sum(condition => Int(cost_of(condition))))
  }

  // A condition that's in every line appears once, and one that's in none doesn't appear.
  claim if succeeds {
    every condition: C {
      if not is_used(condition, lines) {
        not mentions(result).has(condition)
      } else if is_shared(condition, lines) {
        mentions(result).count(each => each == condition) == 1
      }
    }
  }

  table = tables.table_of(lines)
  prices = table.varying.map(cost_of)
  nested = nesting.nest_lines(table.lines, prices)
  rest = rules.labeled(nested, table.varying)
  rule = all_and(table.shared, rest)

  prove every case: List<C> { is_met_in(rule, case) == some_line_holds(lines, case) } by {
    same_case_exists(case, table.varying)
    tables.means_the_same(table, lines, case)
    prove is_met_in(rest, case)
      == any line in table.lines { tables.numbers_hold(line, table.varying, case) }
  }

  prove every condition in mentions(rest) { table.varying.has(condition) }
  prove every condition in table.shared {
    mentions(rule).count(each => each == condition) == 1
  } by {
    tables.shared_once(table, lines, condition)
    prove mentions(rest).count(each => each == condition) == 0
  }

  prove mentions(rest).sum(condition => Int(cost_of(condition))) == rules.cost_at(nested, prices)
  proof tables.costs_no_more(
    table,
    lines,
    condition => Int(cost_of(condition)),
    number => price_at(number, prices),
  )
  rule
}

// The rule that asks for each of `conditions`, and for `rest`.
fn all_and<C: Key + Copy + Owned>(conditions: [C], rest: Rule<C>) -> Rule<C> {
  claim mentions(result) == conditions + mentions(rest)
  claim every case: List<C> {
    is_met_in(result, case)
      == (conditions.all(condition => case.has(condition)) and is_met_in(rest, case))
  }

  rules.all_of(conditions.map(condition => Rule<C>.condition(condition)) + [rest])
}

proof fn same_case_exists<C: Equal>(case: [C], conditions: [C]) {
  require conditions.size <= 1 << 48
  claim any numbers: List<Size> { rules.is_same_case(numbers, case, conditions) }

  prove rules.is_same_case(
    range_list(0, conditions.size).filter(at => case.has(conditions[at])),
    case,
    conditions,
  )
}
