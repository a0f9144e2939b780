// Algebraic division. Reading "and" as times and "or" as plus, it writes some lines as
// quotient × divisor + remainder.

import ./lines { Line, all_hold, any_holds, are_below, is_below, joined }

pub data Division { quotient: List<Line>, remainder: List<Line> }

// Whether quotient × divisor + remainder holds in a case, given whether the divisor does.
pub spec fn Division.holds(self, divisor_holds: Bool, case: [Bool]) -> Bool {
  (any_holds(@quotient, case) and divisor_holds) or any_holds(@remainder, case)
}

pub spec fn Division.is_below(self, count: Int) -> Bool {
  are_below(@quotient, count) and are_below(@remainder, count)
}

// Returns the largest quotient that has no part in common with the divisor.
pub fn divide(lines: [Line], divisor: [Line]) -> Division {
  claim every case: List<Bool> {
    any_holds(lines, case) == result.holds(any_holds(divisor, case), case)
  }

  claim every count: Int {
    if are_below(lines, count) { result.is_below(count) }
  }

  known = Set.of(lines)
  divisor_lines = Set.of(divisor)
  divisor_parts = Set.of(divisor.flatten())

  var quotient = Set<Line>(), remainder = List<Line>()
  for at, line in lines {
    // Nothing is accepted that the lines don't accept, and no line so far has been lost.
    invariant every case: List<Bool> {
      if any_holds(divisor, case) and any each in quotient { all_hold(each, case) } {
        any_holds(lines, case)
      }
    }

    invariant every count: Int {
      if are_below(lines, count) {
        every each in quotient { is_below(each, count) }
      }
    }

    invariant every each in remainder { lines.has(each) }
    invariant every case: List<Bool> {
      if any_holds(lines[..at], case) {
        any_holds(remainder, case)
          or (any_holds(divisor, case) and any each in quotient { all_hold(each, case) })
      }
    }

    (inside, outside) = split(line, divisor_parts)
    is_product =
      divisor_lines.has(inside) and (quotient.has(outside) or has_products(known, outside, divisor))
    if is_product { quotient.add(outside) } else { remainder.push(line) }
  }

  Division { quotient: quotient.keys(), remainder }
}

// Returns the line's parts that are among `parts`, and then its others.
fn split(line: Line, parts: Set<Size>) -> (Line, Line) {
  claim every case: List<Bool> {
    all_hold(line, case) == (all_hold(result.0, case) and all_hold(result.1, case))
  }

  (line.filter(part => parts.has(part)), line.filter(part => not parts.has(part)))
}

// Whether every line of `factor` × `divisor` is among the known ones.
fn has_products(known: Set<Line>, factor: Line, divisor: [Line]) -> Bool {
  claim every case: List<Bool> {
    if result and all_hold(factor, case) and any_holds(divisor, case) {
      any line in known { all_hold(line, case) }
    }
  }

  divisor.all(line => known.has(joined(factor, line)))
}
