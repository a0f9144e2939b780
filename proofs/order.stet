// Why the order of the lines and the facts doesn't affect how a rule is improved.

part of proved

proof fn only_one_improvement<C: Key + Copy + Owned + Shown>(
  plain: Rule<C>,
  first: [List<C>],
  second: [List<C>],
  first_facts: [Fact<C>],
  second_facts: [Fact<C>],
  costs: Map<C, u32>,
) {
  require tables.are_same_lines(first, second), are_same_facts(first_facts, second_facts)
  require is_factoring_of(plain, first), is_factoring_of(plain, second)
  require not are_refused(first, first_facts), not are_refused(second, second_facts)
  claim if improved(plain, first, first_facts, costs) returns first_rule
      and improved(plain, second, second_facts, costs) returns second_rule {
    first_rule == second_rule
  }

  tables.same_conditions(first, second)
  same_listings(first_facts, second_facts)
  if all_conditions(first, first_facts) returns conditions
      and all_conditions(second, second_facts) returns second_conditions {
    tables.one_text_order(conditions, second_conditions)
    only_one_index(first_facts, second_facts, conditions)
    if tables.numbered(first, conditions) returns first_lines
        and tables.numbered(second, conditions) returns second_lines {
      tables.same_numbered_lines(first_lines, second_lines, first, second, conditions)
    }
  }
}

proof fn same_listings<C: Key + Owned>(first: [Fact<C>], second: [Fact<C>]) {
  require are_same_facts(first, second)
  claim every condition: C { is_listed(condition, first) == is_listed(condition, second) }
}

proof fn only_one_index<C: Key + Copy + Owned>(
  first: [Fact<C>],
  second: [Fact<C>],
  conditions: [C],
) {
  require are_same_facts(first, second), conditions.all_distinct(condition => condition)
  require every fact in first { asks_for_all(conditions, listing(fact)) }
  require every fact in second { asks_for_all(conditions, listing(fact)) }
  require not has_short_fact(first), not has_repeat(first)
  require not has_short_fact(second), not has_repeat(second)
  claim if index_of(first, conditions) returns first_index
      and index_of(second, conditions) returns second_index {
    identical(first_index, second_index)
  }

  if columns_in(first) returns columns
      and columns_in(second) returns other_columns
      and tables.numbered(columns, conditions) returns numbered
      and tables.numbered(other_columns, conditions) returns others {
    tables.same_numbered_lines(numbered, others, columns, other_columns, conditions)
  }

  if scales_in(first) returns scales
      and scales_in(second) returns other_scales
      and numbered_in_order(scales, conditions) returns numbered
      and numbered_in_order(other_scales, conditions) returns others {
    numbered_scales_carry_over(numbered, others, scales, other_scales, conditions)
    numbered_scales_carry_over(others, numbered, other_scales, scales, conditions)
    same_members_sorted(numbered, others, (a, b) => a < b)
  }
}

proof fn numbered_scales_carry_over<C: Key>(
  from: [List<Size>],
  to: [List<Size>],
  from_scales: [List<C>],
  to_scales: [List<C>],
  conditions: [C],
) {
  require conditions.all_distinct(condition => condition)
  require are_numbered_in_order(from, from_scales, conditions),
    are_numbered_in_order(to, to_scales, conditions)
  require every steps in from_scales { to_scales.has(steps) }
  claim every numbers in from { to.has(numbers) }
}
