// Turns a long list of alternative condition sets into a compact nested rule.

pub module

import ./nesting
import ./rules
import ./tables

pub type Rule<C: Owned> = rules.Rule<C>
pub type SameText = tables.SameText

// Returns a nested rule that accepts a case exactly when all the conditions of some line hold.
// `cost_of` says how much each condition costs to read, and is called once for each at most.
pub fn factor<C: Key + Copy + Owned + Shown>(lines: [List<C>], cost_of: fn(C) -> u32) -> Rule<C>
    fails SameText {
  table = tables.table_of(lines)
  nested = nesting.nest_lines(table.lines, table.varying.map(cost_of))
  shared = table.shared.map(condition => Rule<C>.condition(condition))
  rules.all_of(shared + [rules.labeled(nested, table.varying)])
}
