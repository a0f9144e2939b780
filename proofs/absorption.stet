// What dropping the absorbed lines does and doesn't change.

part of tables

pub proof fn what_absorption_keeps<C: Key>(kept: [List<C>], lines: [List<C>]) {
  require are_unabsorbed(kept, lines)
  claim all_build_on(lines, kept)
  claim every case: List<C> { some_line_holds(kept, case) == some_line_holds(lines, case) }
  claim every condition: C { is_shared(condition, kept) == is_shared(condition, lines) }
  claim every condition: C {
    if is_used(condition, kept) { is_used(condition, lines) }
  }

  claim every condition: C {
    if is_used(condition, lines) and is_shared(condition, lines) { is_used(condition, kept) }
  }

  prove every line in lines {
    any base in kept { asks_for_all(line, base) }
  } by {
    builds_on_kept_line(line, kept, lines)
  }
}

// Going from a line to one that absorbs it can't go on forever, since each includes fewer lines.
proof fn builds_on_kept_line<C: Key>(line: List<C>, kept: [List<C>], lines: [List<C>]) {
  require are_unabsorbed(kept, lines), lines.has(line)
  decreases lines.count(other => asks_for_all(line, other))
  claim any base in kept { asks_for_all(line, base) }

  if lines.first_where(other => asks_for_all(line, other) and not asks_for_all(other, line))
      is some(smaller) {
    prove every other in lines {
      if asks_for_all(smaller, other) { asks_for_all(line, other) }
    }

    builds_on_kept_line(smaller, kept, lines)
  }
}

proof fn numbering_keeps_absorption<C: Key>(numbers: [Line], lines: [List<C>], conditions: [C]) {
  require every condition: C {
    if is_used(condition, lines) { conditions.has(condition) or is_shared(condition, lines) }
  }

  require numbers.size == lines.size
  require every at, line in lines { is_numbered(numbers[at], line, conditions) }
  claim every at, line in lines {
    only_adds_to(numbers[at], numbers) == only_adds_to(line, lines)
  }
}

// If each of two tables builds on the other's lines, they keep the same ones.
pub proof fn same_lines_are_kept<C: Key>(
  first_kept: [List<C>],
  second_kept: [List<C>],
  first: [List<C>],
  second: [List<C>],
) {
  require are_unabsorbed(first_kept, first), are_unabsorbed(second_kept, second)
  require all_build_on(first, second), all_build_on(second, first)
  claim has_lines_of(second_kept, first_kept)

  what_absorption_keeps(second_kept, second)
  builds_on_in_turn(first, second, second_kept)
  prove every line in first_kept {
    every twin in second_kept {
      if asks_for_all(line, twin) { asks_for_all(twin, line) }
    }
  } by {
    prove every base in first {
      if asks_for_all(twin, base) { asks_for_all(twin, line) }
    } by {
      // The line isn't absorbed, so `base` asks for all that it does, and so does the twin.
      asks_in_turn(line, twin, base)
      asks_in_turn(twin, base, line)
    }
  }
}

proof fn builds_on_in_turn<C: Key>(first: [List<C>], second: [List<C>], third: [List<C>]) {
  require all_build_on(first, second), all_build_on(second, third)
  claim all_build_on(first, third)
}

proof fn asks_in_turn<C: Key>(first: [C], second: [C], third: [C]) {
  claim if asks_for_all(first, second) and asks_for_all(second, third) {
    asks_for_all(first, third)
  }
}

pub proof fn dropping_lines_costs_no_more<C: Key>(
  kept: [List<C>],
  lines: [List<C>],
  cost_of: fn(C) -> Int,
) {
  require identical(kept, lines.filter(line => not only_adds_to(line, lines)))
  require every condition: C { cost_of(condition) >= 0 }
  claim kept.sum(line => line.sum(cost_of)) <= lines.sum(line => line.sum(cost_of))
}
