// This file is only here for its proofs. It has no "pub module" line, so the package's users can't
// import it.

part proofs/order

import ./building { are_labels }
import ./factoring { Fact, Rule, factor, factor_with_facts }
import ./lines { all_build_on, asks_for_all }
import ./rules { line_feeds, mentions }
import ./tables { are_same_lines, is_used }
import ./facts {
  all_conditions, are_numbered_in_order, are_refused, are_same_facts, columns_in, has_repeat,
  has_short_fact, index_of, is_listed, listing, numbered_in_order, scales_in,
}
import ./improving { cost_in, improved, is_factoring_of, reads_easier }

// A generic function is proved for the types that it's used with. This one stands in for a user's,
// and two of its values can have the same text.
pub data Sample { text: Text, detail: Int, cost: u32 }

pub Sample is Shown {
  fn text(self) -> Text { @text }
}

// Returns none if the lines are refused.
pub fn factor_samples(lines: [List<Sample>]) -> Rule<Sample>? {
  factor(lines, sample => sample.cost) catch _ { return none }
}

// The order of the lines doesn't affect the result. Nor does the order inside a line, or a repeat.
pub proof fn order_is_ignored(first: [List<Sample>], second: [List<Sample>]) {
  require are_same_lines(first, second)
  claim if factor_samples(first) returns first_rule and factor_samples(second) returns second_rule {
    first_rule == second_rule
  }

  tables.same_conditions(first, second)
  only_kept_lines_matter(first, second)
}

// Absorbed lines leave no trace: `padded` has the lines, and any number that add conditions to one
// of them. It can only be refused for what those add.
pub proof fn absorbed_lines_leave_no_trace(lines: [List<Sample>], padded: [List<Sample>]) {
  require every line in lines { padded.has(line) }
  require every longer in padded {
    any line in lines {
      every condition in line { longer.has(condition) }
    }
  }

  claim if factor_samples(lines) returns rule and factor_samples(padded) returns some(padded_rule) {
    rule == padded_rule
  }

  prove every condition: Sample {
    if is_used(condition, lines) { is_used(condition, padded) }
  }

  only_kept_lines_matter(lines, padded)
}

proof fn only_kept_lines_matter(first: [List<Sample>], second: [List<Sample>]) {
  require all_build_on(first, second), all_build_on(second, first)
  claim if factor_samples(first) returns some(first_rule)
      and factor_samples(second) returns some(second_rule) {
    first_rule == second_rule
  }

  if tables.drop_absorbed(first) returns first_kept
      and tables.drop_absorbed(second) returns second_kept {
    // Each keeps the lines that the other does, so they have the same table.
    tables.same_lines_are_kept(first_kept, second_kept, first, second)
    tables.same_lines_are_kept(second_kept, first_kept, second, first)
    if tables.table_of(first_kept) returns first_table
        and tables.table_of(second_kept) returns second_table {
      tables.only_one_table(first_table, second_table, first_kept, second_kept)
    }
  }
}

// Returns none if the lines or the facts are refused.
pub fn factor_samples_with(lines: [List<Sample>], facts: [Fact<Sample>]) -> Rule<Sample>? {
  factor_with_facts(lines, facts, own_cost) catch _ { return none }
}

fn own_cost(sample: Sample) -> u32 { sample.cost }

// Facts never make the rule worse: it's the very rule that's returned without them, unless it's
// cheaper, or costs the same and names fewer conditions.
pub proof fn facts_never_make_it_worse(lines: [List<Sample>], facts: [Fact<Sample>]) {
  claim if factor_samples_with(lines, facts) returns some(rule)
      and factor_samples(lines) returns some(plain) {
    rule == plain or reads_easier(rule, plain, own_cost)
  }

  unfold factor_with_facts
  if factor_samples_with(lines, facts) returns some(rule)
      and factor_samples(lines) returns some(plain)
      and tables.drop_absorbed(lines) returns kept
      and tables.table_of(kept) returns table
      and tables.in_text_order(kept) returns used
      and improving.costs_of(used, used.map(own_cost)) returns costs
      and improving.factor_at(lines, costs) returns same {
    tables.what_absorption_keeps(kept, lines)
    improving.absorption_keeps_factoring(same, kept, lines)
    prove if improved(same, kept, facts, costs) returns best { best == rule }
    prove improving.is_sparing(mentions(rule), kept)
    prove every sample in used { cost_in(costs, sample) == sample.cost }
    prove every sample in table.varying { used.has(sample) }
    prove table.varying.map(sample => cost_in(costs, sample))
      == table.varying.map(sample => sample.cost)
    prove same == plain
    prove every sample in mentions(rule) { used.has(sample) }
    prove every sample in mentions(plain) { used.has(sample) }
    prove every sample in mentions(rule) { cost_in(costs, sample) == sample.cost }
    prove every sample in mentions(plain) { cost_in(costs, sample) == sample.cost }
    prove cost_of(rule) == mentions(rule).sum(sample => Int(cost_in(costs, sample)))
    prove cost_of(plain) == mentions(plain).sum(sample => Int(cost_in(costs, sample)))
    prove rule == same or reads_easier(rule, same, sample => cost_in(costs, sample))
    prove rule == plain or reads_easier(rule, plain, own_cost)
  }
}

spec fn cost_of(rule: Rule<Sample>) -> Int { mentions(rule).sum(sample => Int(sample.cost)) }

// With facts too, the rule doesn't depend on absorbed lines, or on the order of the lines, of the
// facts or of a column's values.
pub proof fn order_is_ignored_with_facts(
  first: [List<Sample>],
  second: [List<Sample>],
  first_facts: [Fact<Sample>],
  second_facts: [Fact<Sample>],
) {
  require all_build_on(first, second), all_build_on(second, first)
  require are_same_facts(first_facts, second_facts)
  claim if factor_samples_with(first, first_facts) returns some(first_rule)
      and factor_samples_with(second, second_facts) returns some(second_rule) {
    first_rule == second_rule
  }

  if factor_samples_with(first, first_facts) returns some(first_rule)
      and factor_samples_with(second, second_facts) returns some(second_rule)
      and tables.drop_absorbed(first) returns first_kept
      and tables.drop_absorbed(second) returns second_kept
      and tables.in_text_order(first_kept) returns used
      and tables.in_text_order(second_kept) returns second_used
      and improving.costs_of(used, used.map(own_cost)) returns costs {
    tables.what_absorption_keeps(first_kept, first)
    tables.what_absorption_keeps(second_kept, second)
    tables.same_lines_are_kept(first_kept, second_kept, first, second)

    // It goes both ways, so the two keep the very same lines.
    tables.same_lines_are_kept(second_kept, first_kept, second, first)
    tables.same_conditions(first_kept, second_kept)
    tables.one_text_order(used, second_used)
    if tables.table_of(first_kept) returns first_table
        and tables.table_of(second_kept) returns second_table
        and improving.factor_at(first, costs) returns plain
        and improving.factor_at(second, costs) returns second_plain {
      tables.only_one_table(first_table, second_table, first_kept, second_kept)
      prove plain == second_plain
      improving.absorption_keeps_factoring(plain, first_kept, first)
      improving.absorption_keeps_factoring(plain, second_kept, second)
      prove if improved(plain, first_kept, first_facts, costs) returns best {
        best == first_rule
      } by {
        unfold factor_with_facts
      }

      prove if improved(plain, second_kept, second_facts, costs) returns best {
        best == second_rule
      } by {
        unfold factor_with_facts
      }

      only_one_improvement(plain, first_kept, second_kept, first_facts, second_facts, costs)
    }
  }
}

pub fn show_samples(rule: Rule<Sample>) -> Text { rule.text() }

pub fn outline_samples(rule: Rule<Sample>, width: Size) -> Text { rule.short_outline(width) }

// A wider page never makes the short outline take more lines.
pub proof fn wider_is_never_longer(rule: Rule<Sample>, narrow: Size, wide: Size) {
  require narrow <= wide
  claim line_feeds(outline_samples(rule, wide)) <= line_feeds(outline_samples(rule, narrow))

  rules.line_count_never_rises(rule, 0, narrow, wide)
}
