// What follows from a table's describing some lines.

part of tables

pub proof fn holds_as_its_lines_do<C: Key + Owned + Shown>(
  table: Table<C>,
  lines: [List<C>],
  case: [C],
) {
  require table.describes(lines)
  claim table.holds(case) == some_line_holds(lines, case)

  // A line holds exactly when the shared conditions and its numbered ones do.
  prove every line in lines {
    every numbers in table.lines {
      if is_numbered(numbers, line, table.varying) {
        (every condition in line { case.has(condition) })
          == ((every condition in table.shared { case.has(condition) })
            and numbers_hold(numbers, table.varying, case))
      }
    }
  } by {
    prove every condition in table.shared { line.has(condition) }
  }
}

pub proof fn costs_no_more<C: Key + Owned + Shown>(
  table: Table<C>,
  lines: [List<C>],
  cost_of: fn(C) -> Int,
  price: fn(Size) -> Int,
) {
  require table.describes(lines)
  require every condition: C { cost_of(condition) >= 0 }
  require every number, condition in table.varying { price(number) == cost_of(condition) }
  claim table.shared.sum(cost_of) + table.lines.sum(numbers => numbers.sum(price))
    <= lines.sum(line => line.sum(cost_of))

  // Each numbered line costs no more than the varying conditions of a line of its own.
  varying = table.varying
  prove every numbers in table.lines {
    every line in lines {
      if is_numbered(numbers, line, varying) {
        numbers.sum(price) <= cost_among(line, varying, cost_of)
      }
    }
  } by {
    line_costs_no_more(numbers, line, varying, cost_of, price)
  }

  prove every later in 0..table.lines.size {
    every earlier in 0..later {
      every line in lines {
        not (is_numbered(table.lines[earlier], line, varying)
          and is_numbered(table.lines[later], line, varying))
      }
    }
  } by {
    one_numbering(table.lines[earlier], table.lines[later], line, varying)
  }

  sum_by_matching(
    table.lines,
    lines,
    (numbers, line) => is_numbered(numbers, line, varying),
    numbers => numbers.sum(price),
    line => cost_among(line, varying, cost_of),
  )

  // Any line pays for the shared conditions.
  prove every line in lines { cost_among(line, varying, cost_of) <= line.sum(cost_of) }
  if lines.size > 0 {
    sum_by_matching(
      table.shared,
      lines[0],
      (a, b) => a == b,
      cost_of,
      condition => if varying.has(condition) { 0 } else { cost_of(condition) },
    )
    prove table.shared.sum(cost_of) + cost_among(lines[0], varying, cost_of)
      <= lines[0].sum(cost_of)
  }
}

pub proof fn shared_once<C: Key + Owned + Shown>(table: Table<C>, lines: [List<C>], condition: C) {
  require table.describes(lines)
  claim if table.shared.has(condition) { table.shared.count(each => each == condition) == 1 }
}

// The cost of those of a line's conditions that are among `conditions`.
spec fn cost_among<C: Equal>(line: [C], conditions: [C], cost_of: fn(C) -> Int) -> Int {
  line.sum(condition => if conditions.has(condition) { cost_of(condition) } else { 0 })
}

proof fn line_costs_no_more<C: Key + Owned + Shown>(
  numbers: [Size],
  line: [C],
  conditions: [C],
  cost_of: fn(C) -> Int,
  price: fn(Size) -> Int,
) {
  require is_numbered(numbers, line, conditions), is_in_text_order(conditions)
  require every condition: C { cost_of(condition) >= 0 }
  require every number, condition in conditions { price(number) == cost_of(condition) }
  claim numbers.sum(price) <= cost_among(line, conditions, cost_of)

  sum_by_matching(
    numbers,
    line,
    (number, condition) => number < conditions.size and conditions[number] == condition,
    price,
    condition => if conditions.has(condition) { cost_of(condition) } else { 0 },
  )
}

pub proof fn one_numbering<C: Equal>(first: [Size], second: [Size], line: [C], conditions: [C]) {
  claim if is_numbered(first, line, conditions) and is_numbered(second, line, conditions) {
    first == second
  }

  if is_numbered(first, line, conditions) and is_numbered(second, line, conditions) {
    prove every number in first { line.has(conditions[number]) and second.has(number) }
    prove every number in second { line.has(conditions[number]) and first.has(number) }
    same_members_sorted(first, second, (a, b) => a < b)
  }
}

// If each x matches a y of its own that's worth at least as much, the ys are worth at least as
// much.
proof fn sum_by_matching<X: Exact, Y: Exact>(
  xs: [X],
  ys: [Y],
  matches: fn(X, Y) -> Bool,
  x_worth: fn(X) -> Int,
  y_worth: fn(Y) -> Int,
) {
  require every x in xs {
    any y in ys { matches(x, y) }
  }

  require every later in 0..xs.size {
    every earlier in 0..later {
      every y in ys { not (matches(xs[earlier], y) and matches(xs[later], y)) }
    }
  }

  require every x in xs {
    every y in ys {
      if matches(x, y) { x_worth(x) <= y_worth(y) }
    }
  }

  require every y in ys { y_worth(y) >= 0 }
  decreases xs.size
  claim xs.sum(x_worth) <= ys.sum(y_worth)

  if xs.last() is some(last) and ys.find_where(y => matches(last, y)) is some(at) {
    sum_by_matching(xs[..xs.size - 1], ys.without(at), matches, x_worth, y_worth)
  }
}

// Lines that differ only in order and repeats have the same table.
pub proof fn only_one_table<C: Key + Owned + Shown>(
  first: Table<C>,
  second: Table<C>,
  first_lines: [List<C>],
  second_lines: [List<C>],
) {
  require first.describes(first_lines), second.describes(second_lines)
  require are_same_lines(first_lines, second_lines)
  claim identical(first, second)

  same_conditions(first_lines, second_lines)
  one_text_order(first.shared, second.shared)
  one_text_order(first.varying, second.varying)
  same_numbered_lines(first.lines, second.lines, first_lines, second_lines, first.varying)
}

pub proof fn same_conditions<C: Key>(first: [List<C>], second: [List<C>]) {
  require are_same_lines(first, second)
  claim every condition: C { is_used(condition, first) == is_used(condition, second) }
  claim every condition: C { is_shared(condition, first) == is_shared(condition, second) }
}

pub proof fn one_text_order<C: Key + Shown>(first: [C], second: [C]) {
  require is_in_text_order(first), is_in_text_order(second)
  require every condition: C { first.has(condition) == second.has(condition) }
  claim identical(first, second)

  // Two strictly sorted lists with the same members are the same list.
  prove every condition in first { second.has(condition) }
  prove every condition in second { first.has(condition) }

  same_members_sorted(first, second, (a, b) => text_of(a) < text_of(b))
}

proof fn numbered_lines_carry_over<C: Key>(
  from: [Line],
  to: [Line],
  from_lines: [List<C>],
  to_lines: [List<C>],
  conditions: [C],
) {
  require are_numbered(from, from_lines, conditions), are_numbered(to, to_lines, conditions)
  require has_lines_of(to_lines, from_lines)
  claim every numbers in from { to.has(numbers) } by {
    if to_lines.first_where(line => is_numbered(numbers, line, conditions)) is some(line) {
      if to.first_where(other => is_numbered(other, line, conditions)) is some(other) {
        one_numbering(numbers, other, line, conditions)
      }
    }
  }
}

pub proof fn same_numbered_lines<C: Key>(
  first: [Line],
  second: [Line],
  first_lines: [List<C>],
  second_lines: [List<C>],
  conditions: [C],
) {
  require are_numbered(first, first_lines, conditions),
    are_numbered(second, second_lines, conditions)
  require are_same_lines(first_lines, second_lines)
  claim identical(first, second)

  numbered_lines_carry_over(first, second, first_lines, second_lines, conditions)
  numbered_lines_carry_over(second, first, second_lines, first_lines, conditions)
  same_members_sorted(first, second, (a, b) => a < b)
}
