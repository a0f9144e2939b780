// Turns a long list of alternative condition sets into a compact nested rule.

pub module

import ./nesting
import ./rules { is_met_in }
import ./tables { Table, some_line_holds }

pub type Rule<C: Owned> = rules.Rule<C>
pub type SameText = tables.SameText

// Returns a nested rule that accepts a case exactly when all the conditions of some line hold.
// `cost_of` says how much each condition costs to read, and is called once for each at most.
pub fn factor<C: Key + Copy + Owned + Shown>(lines: [List<C>], cost_of: fn(C) -> u32) -> Rule<C>
    fails SameText {
  claim fails == tables.has_same_text(lines)
  claim if succeeds {
    every case: List<C> { is_met_in(result, case) == some_line_holds(lines, case) }
  }

  table = tables.table_of(lines)
  prove every case: List<C> { table.holds(case) == some_line_holds(lines, case) } by {
    tables.means_the_same(table, lines, case)
  }

  rule_for(table, table.varying.map(cost_of))
}

fn rule_for<C: Key + Copy + Owned>(table: Table<C>, prices: [u32]) -> Rule<C> {
  proved require prices.size == table.varying.size
  claim every case: List<C> { is_met_in(result, case) == table.holds(case) }

  nested = nesting.nest_lines(table.lines, prices)
  rest = rules.labeled(nested, table.varying)
  prove every case: List<C> {
    is_met_in(rest, case)
      == any line in table.lines { tables.numbers_hold(line, table.varying, case) }
  } by {
    same_case_exists(case, table.varying)
  }

  shared = table.shared.map(condition => Rule<C>.condition(condition))
  rules.all_of(shared + [rest])
}

proof fn same_case_exists<C: Equal>(case: [C], conditions: [C]) {
  require conditions.size <= 1 << 48
  claim any numbers: List<Size> { rules.is_same_case(numbers, case, conditions) }

  prove rules.is_same_case(
    range_list(0, conditions.size).filter(at => case.has(conditions[at])),
    case,
    conditions,
  )
}
