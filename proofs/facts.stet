// What carries over from the user's facts to the numbered ones.

part of facts

proof fn listings_add_up<C: Key + Copy + Owned>(lists: [List<C>], facts: [Fact<C>]) {
  require lists.size == facts.size, every at, fact in facts { identical(lists[at], listing(fact)) }
  claim every condition: C {
    lists.flat_map(list => list).count(each => each == condition) == times_listed(condition, facts)
  }
}

proof fn no_repeat_means_separate<C: Key + Owned>(
  columns: [List<C>],
  scales: [List<C>],
  facts: [Fact<C>],
) {
  require not has_short_fact(facts), not has_repeat(facts)
  require every values in columns {
    any fact in facts { fact is :column(own) and own == values }
  }

  require every steps in scales {
    any fact in facts { fact is :scale(own) and own == steps }
  }

  claim are_separate(columns, scales)

  prove every first, fact in facts {
    every second, other in facts {
      every condition in listing(fact) {
        if listing(other).has(condition) { first == second }
      }
    }
  } by {
    if first != second {
      listed_in_two(condition, facts, min(first, second), max(first, second))
    }
  }
}

proof fn listed_in_two<C: Key + Owned>(condition: C, facts: [Fact<C>], first: Int, second: Int) {
  require 0 <= first < second < facts.size
  require listing(facts[first]).has(condition), listing(facts[second]).has(condition)
  claim times_listed(condition, facts) > 1
}

proof fn numbering_keeps_apart<C: Key>(
  numbered_columns: [Line],
  numbered_scales: [List<Size>],
  columns: [List<C>],
  scales: [List<C>],
  conditions: [C],
) {
  require are_separate(columns, scales),
    every values in columns { asks_for_all(conditions, values) }
  require are_numbered(numbered_columns, columns, conditions)
  require are_numbered_in_order(numbered_scales, scales, conditions)
  claim are_separate(numbered_columns, numbered_scales)

  prove every numbers in numbered_columns {
    every values in columns {
      if is_numbered(numbers, values, conditions) { numbers.size > 0 }
    }
  } by {
    prove conditions.has(values[0])
  }

  prove every numbers in numbered_columns {
    every others in numbered_columns {
      every number in numbers {
        if others.has(number) { others == numbers }
      }
    }
  } by {
    if columns.first_where(values => is_numbered(numbers, values, conditions)) is some(values)
        and columns.first_where(each => is_numbered(others, each, conditions)) is some(same) {
      prove values.has(conditions[number]) and same.has(conditions[number])
      tables.one_numbering(numbers, others, values, conditions)
    }
  }

  prove every numbers in numbered_columns {
    every others in numbered_scales {
      every number in numbers { not others.has(number) }
    }
  } by {
    if columns.first_where(values => is_numbered(numbers, values, conditions)) is some(values)
        and scales.first_where(each => are_labels(each, others, conditions)) is some(steps) {
      prove not steps.has(conditions[number])
    }
  }
}

proof fn columns_carry_over<C: Key>(
  numbers: [Size],
  case: [C],
  numbered: [Line],
  columns: [List<C>],
  conditions: [C],
) {
  require conditions.all_distinct(condition => condition), is_same_case(numbers, case, conditions)
  require are_numbered(numbered, columns, conditions)
  require every values in columns {
    asks_for_all(conditions, values) and keeps_column(case, values)
  }

  claim every column in numbered { keeps_column(numbers, column) } by {
    if columns.first_where(values => is_numbered(column, values, conditions)) is some(values) {
      prove any number in column { numbers.has(number) }
    }
  }
}

proof fn scales_carry_over<C: Key>(
  numbers: [Size],
  case: [C],
  numbered: [List<Size>],
  scales: [List<C>],
  conditions: [C],
) {
  require is_same_case(numbers, case, conditions),
    are_numbered_in_order(numbered, scales, conditions)
  require every steps in scales { keeps_scale(case, steps) }
  claim every scale in numbered { keeps_scale(numbers, scale) }
}
