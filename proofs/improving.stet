// How a rule over numbered conditions carries over to the user's own, and back.

part of improving

// `numbers` has the positions of just those conditions that `line` has.
pub spec fn stands_for<C: Equal>(numbers: [Size], line: [C], conditions: [C]) -> Bool {
  is_below(numbers, conditions.size)
    and (every condition in line { conditions.has(condition) })
    and is_same_case(numbers, line, conditions)
}

pub spec fn stand_for<C: Equal>(numbered_lines: [Line], lines: [List<C>], conditions: [C]) -> Bool {
  (every numbers in numbered_lines {
    any line in lines { stands_for(numbers, line, conditions) }
  })
    and every line in lines {
      any numbers in numbered_lines { stands_for(numbers, line, conditions) }
    }
}

pub proof fn factoring_carries_over<C: Key + Copy + Owned>(
  numbers: Rule<Size>,
  rule: Rule<C>,
  numbered_lines: [Line],
  lines: [List<C>],
  conditions: [C],
) {
  require conditions.size <= 1 << 48, conditions.all_distinct(condition => condition)
  require stand_for(numbered_lines, lines, conditions)
  require are_labels(mentions(rule), mentions(numbers), conditions)
  require building.is_numbered_form(numbers, rule, conditions)
  require is_factoring_of(rule, lines)
  claim is_factoring_of(numbers, numbered_lines)

  sparing_carries_over(mentions(numbers), mentions(rule), numbered_lines, lines, conditions)
  lines_carry_over(numbered_lines, lines, conditions)
  prove every case: List<Size> {
    is_met_in(numbers, case) == some_line_holds(numbered_lines, case)
  } by {
    labeled_case_exists(case, conditions)
  }
}

pub proof fn lines_carry_over<C: Key>(numbered_lines: [Line], lines: [List<C>], conditions: [C]) {
  require stand_for(numbered_lines, lines, conditions)
  claim every case: List<C> {
    every numbers: List<Size> {
      if is_same_case(numbers, case, conditions) {
        some_line_holds(lines, case) == some_line_holds(numbered_lines, numbers)
      }
    }
  }
}

pub proof fn sparing_carries_over<C: Key>(
  numbers: [Size],
  named: [C],
  numbered_lines: [Line],
  lines: [List<C>],
  conditions: [C],
) {
  require conditions.all_distinct(condition => condition)
  require stand_for(numbered_lines, lines, conditions), are_labels(named, numbers, conditions)
  claim is_sparing(numbers, numbered_lines) == is_sparing(named, lines)

  prove every at, number in numbers {
    is_shared(number, numbered_lines) == is_shared(named[at], lines)
  }
}

// Any numbered case can be put in terms of the conditions.
proof fn labeled_case_exists<C: Key>(numbers: [Size], conditions: [C]) {
  require conditions.size <= 1 << 48, conditions.all_distinct(condition => condition)
  claim any case: List<C> { is_same_case(numbers, case, conditions) }

  prove is_same_case(
    numbers,
    conditions.filter(condition => any at, each in conditions {
      each == condition and numbers.has(at)
    }),
    conditions,
  )
}

proof fn still_sparing(fewer: [Size], more: [Size], lines: [Line]) {
  require is_within(fewer, more), is_sparing(more, lines)
  claim is_sparing(fewer, lines)
}

proof fn texts_differ<C: Key + Shown>(lines: [List<C>], conditions: [C]) {
  require is_in_text_order(conditions)
  require every line in lines {
    every condition in line { conditions.has(condition) }
  }

  claim not tables.has_same_text(lines)
}

proof fn sparing_of_given_lines(
  named: [Size],
  shortened: [Line],
  needed: [Line],
  live: [Line],
  lines: [Line],
) {
  require is_sparing(named, shortened), every line in live { lines.has(line) }
  require are_drawn_from(shortened, needed), are_drawn_from(needed, live)
  require shortening.still_share(shortened, live)
  claim is_sparing(named, lines)
}

pub proof fn numbered_lines_stand_for<C: Key>(
  numbered_lines: [Line],
  lines: [List<C>],
  conditions: [C],
) {
  require tables.are_numbered(numbered_lines, lines, conditions)
  require every line in lines { asks_for_all(conditions, line) }
  claim stand_for(numbered_lines, lines, conditions)
}

pub proof fn absorption_keeps_factoring<C: Key + Copy + Owned>(
  rule: Rule<C>,
  kept: [List<C>],
  lines: [List<C>],
) {
  require tables.are_unabsorbed(kept, lines), is_factoring_of(rule, lines)
  require every condition in mentions(rule) {
    any line in lines { line.has(condition) and not only_adds_to(line, lines) }
  }

  claim is_factoring_of(rule, kept)

  tables.what_absorption_keeps(kept, lines)
}
