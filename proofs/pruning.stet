// Why a dead condition can be made false, and a column that the lines don't name can be given its
// first value.

part of pruning

// A live line that holds still does once the conditions that no live line has are false.
proof fn dead_conditions_change_nothing(
  alive: Rule<Size>,
  plain: Rule<Size>,
  live: [Line],
  lines: [Line],
  index: FactIndex,
) {
  require every case: List<Size> { is_met_in(plain, case) == some_line_holds(lines, case) }
  require agree(live, lines, index)
  require every line in live { lines.has(line) }
  require every case: List<Size> {
    is_met_in(alive, case) == is_met_in(plain, case.filter(number => appears_in(number, live)))
  }

  claim is_rule_for(alive, lines, index)
}

// Giving some columns their first values leaves a case possible, and leaves alone the answer of
// lines that don't name those columns.
proof fn settled_case_exists(
  case: [Size],
  numbers: [Size],
  lines: [Line],
  index: FactIndex,
  fixed: Set<Size>,
  holding: Set<Size>,
) {
  require index.allows(case), is_below(numbers, index.count()), are_below(lines, index.count())
  require only_fixes_columns(fixed, holding, lines, index)
  claim any changed: List<Size> {
    is_settled(changed, case, numbers, fixed, holding)
      and index.allows(changed)
      and some_line_holds(lines, changed) == some_line_holds(lines, case)
  }

  changed = settled_case(case, index.count(), fixed, holding)
  prove is_settled(changed, case, numbers, fixed, holding)
  prove every values in index.columns { fact_index.keeps_column(changed, values) } by {
    prove is_settled(changed, case, values, fixed, holding)
  }
}

spec fn settled_case(case: [Size], count: Int, fixed: Set<Size>, holding: Set<Size>) -> [Size] {
  opaque

  require 0 <= count <= 1 << 48
  claim result.size <= count and is_below(result, count)
  claim every number in 0..count {
    result.has(number) == if fixed.has(number) { holding.has(number) } else { case.has(number) }
  }

  if count == 0 { return [] }
  last = count - 1
  holds = if fixed.has(last) { holding.has(last) } else { case.has(last) }
  settled_case(case, last, fixed, holding) + if holds { [last] } else { [] }
}

spec fn is_fixed_or_free(values: [Size], fixed: Set<Size>, holding: Set<Size>) -> Bool {
  (every value in values {
    fixed.has(value) and holding.has(value) == (value == values[0])
  }) or every value in values { not fixed.has(value) }
}

spec fn are_values_and_firsts(fixed: Set<Size>, holding: Set<Size>, columns: [Line]) -> Bool {
  (every number: Size { fixed.has(number) == appears_in(number, columns) }) and every number: Size {
    holding.has(number) == any values in columns { values.size > 0 and values[0] == number }
  }
}

spec fn only_fixes_columns(
  fixed: Set<Size>,
  holding: Set<Size>,
  lines: [Line],
  index: FactIndex,
) -> Bool {
  (every values in index.columns { is_fixed_or_free(values, fixed, holding) })
    and (every steps in index.scales {
      every step in steps { not fixed.has(step) }
    })
    and every line in lines {
      every number in line { not fixed.has(number) }
    }
}

proof fn only_idle_columns_are_fixed(
  idle: [Line],
  lines: [Line],
  index: FactIndex,
  fixed: Set<Size>,
  holding: Set<Size>,
) {
  require are_values_and_firsts(fixed, holding, idle)
  require every values in idle {
    index.columns.has(values) and every value in values { not appears_in(value, lines) }
  }

  claim only_fixes_columns(fixed, holding, lines, index)
}
