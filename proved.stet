// This file is only here for its proofs. It has no "pub module" line, so the package's users can't
// import it.

import ./factoring { Rule, factor }
import ./lines { all_build_on }
import ./tables { are_same_lines, is_used }

// A generic function is proved for the types that it's used with. This one stands in for a user's,
// and two of its values can have the same text.
pub data Sample { text: Text, detail: Int, cost: u32 }

pub Sample is Shown {
  fn text(self) -> Text { @text }
}

// Returns none if the lines are refused.
pub fn factor_samples(lines: [List<Sample>]) -> Rule<Sample>? {
  factor(lines, sample => sample.cost) catch _ { return none }
}

// The order of the lines doesn't affect the result. Nor does the order inside a line, or a repeat.
pub proof fn order_is_ignored(first: [List<Sample>], second: [List<Sample>]) {
  require are_same_lines(first, second)
  claim if factor_samples(first) returns first_rule and factor_samples(second) returns second_rule {
    first_rule == second_rule
  }

  tables.same_conditions(first, second)
  only_kept_lines_matter(first, second)
}

// Absorbed lines leave no trace: `padded` has the lines, and any number that add conditions to one
// of them. It can only be refused for what those add.
pub proof fn absorbed_lines_leave_no_trace(lines: [List<Sample>], padded: [List<Sample>]) {
  require every line in lines { padded.has(line) }
  require every longer in padded {
    any line in lines {
      every condition in line { longer.has(condition) }
    }
  }

  claim if factor_samples(lines) returns rule and factor_samples(padded) returns some(padded_rule) {
    rule == padded_rule
  }

  prove every condition: Sample {
    if is_used(condition, lines) { is_used(condition, padded) }
  }

  only_kept_lines_matter(lines, padded)
}

proof fn only_kept_lines_matter(first: [List<Sample>], second: [List<Sample>]) {
  require all_build_on(first, second), all_build_on(second, first)
  claim if factor_samples(first) returns some(first_rule)
      and factor_samples(second) returns some(second_rule) {
    first_rule == second_rule
  }

  if tables.drop_absorbed(first) returns first_kept
      and tables.drop_absorbed(second) returns second_kept {
    // Each keeps the lines that the other does, so they have the same table.
    tables.same_lines_are_kept(first_kept, second_kept, first, second)
    tables.same_lines_are_kept(second_kept, first_kept, second, first)
    if tables.table_of(first_kept) returns first_table
        and tables.table_of(second_kept) returns second_table {
      tables.only_one_table(first_table, second_table, first_kept, second_kept)
    }
  }
}
