// This file is only here for its proofs. It has no "pub module" line, so the package's users can't
// import it.

import ./factoring { Rule, factor }
import ./tables { are_same_lines }

// A generic function is proved for the types that it's used with. This one stands in for a user's,
// and two of its values can have the same text.
pub data Sample { text: Text, detail: Int, cost: u32 }

pub Sample is Shown {
  fn text(self) -> Text { @text }
}

// Returns none if the lines are refused.
pub fn factor_samples(lines: [List<Sample>]) -> Rule<Sample>? {
  factor(lines, sample => sample.cost) catch _ { return none }
}

// The order of the lines doesn't affect the result. Nor does the order inside a line, or a repeat.
pub proof fn order_is_ignored(first: [List<Sample>], second: [List<Sample>]) {
  require are_same_lines(first, second)
  claim if factor_samples(first) returns first_rule and factor_samples(second) returns second_rule {
    first_rule == second_rule
  }

  tables.same_conditions(first, second)
  if tables.table_of(first) returns first_table and tables.table_of(second) returns second_table {
    tables.only_one_table(first_table, second_table, first, second)
  }
}
