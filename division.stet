// Algebraic division. Reading "and" as times and "or" as plus, it writes some lines as
// quotient × divisor + remainder.

import ./lines { Line, all_hold, any_holds, are_below, is_below, joined }

pub data Division { quotient: List<Line>, remainder: List<Line> }

// Whether quotient × divisor + remainder holds, given whether the divisor does.
pub spec fn Division.holds(self, divisor_holds: Bool, truths: [Bool]) -> Bool {
  (any_holds(@quotient, truths) and divisor_holds) or any_holds(@remainder, truths)
}

pub spec fn Division.is_below(self, count: Int) -> Bool {
  are_below(@quotient, count) and are_below(@remainder, count)
}

// Returns the largest quotient that has no part in common with the divisor.
pub fn divide(lines: [Line], divisor: [Line]) -> Division {
  claim every truths: List<Bool> {
    any_holds(lines, truths) == result.holds(any_holds(divisor, truths), truths)
  }

  claim every count: Int {
    if are_below(lines, count) { result.is_below(count) }
  }

  known = Set.of(lines)
  divisor_lines = Set.of(divisor)
  divisor_parts = Set.of(divisor.flatten())

  var quotient = Set<Line>(), remainder = List<Line>()
  for at, line in lines {
    // Nothing is accepted that the lines don't accept, and no line so far has been lost.
    invariant every truths: List<Bool> {
      if any_holds(divisor, truths) and any each in quotient { all_hold(each, truths) } {
        any_holds(lines, truths)
      }
    }

    invariant every count: Int {
      if are_below(lines, count) {
        every each in quotient { is_below(each, count) }
      }
    }

    invariant every each in remainder { lines.has(each) }
    invariant every truths: List<Bool> {
      if any_holds(lines[..at], truths) {
        any_holds(remainder, truths)
          or (any_holds(divisor, truths) and any each in quotient { all_hold(each, truths) })
      }
    }

    (inside, outside) = split(line, divisor_parts)
    is_product =
      divisor_lines.has(inside) and (quotient.has(outside) or has_products(known, outside, divisor))
    if is_product { quotient.add(outside) } else { remainder.push(line) }
  }

  Division { quotient: quotient.keys(), remainder }
}

// Returns the line's parts that are among `parts`, and then its others.
fn split(line: Line, parts: Set<Size>) -> (Line, Line) {
  claim every truths: List<Bool> {
    all_hold(line, truths) == (all_hold(result.0, truths) and all_hold(result.1, truths))
  }

  (line.filter(part => parts.has(part)), line.filter(part => not parts.has(part)))
}

// Whether every line of `factor` × `divisor` is among the known ones.
fn has_products(known: Set<Line>, factor: Line, divisor: [Line]) -> Bool {
  claim every truths: List<Bool> {
    if result and all_hold(factor, truths) and any_holds(divisor, truths) {
      any line in known { all_hold(line, truths) }
    }
  }

  divisor.all(line => known.has(joined(factor, line)))
}
