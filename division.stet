// Algebraic division. Reading "and" as times and "or" as plus, it writes some lines as
// quotient × divisor + remainder.

import ./lines { Line, joined }

pub data Division { quotient: List<Line>, remainder: List<Line> }

// Returns the largest quotient that has no part in common with the divisor.
pub fn divide(lines: [Line], divisor: [Line]) -> Division {
  known = Set.of(lines)
  divisor_lines = Set.of(divisor)
  divisor_parts = Set.of(divisor.flatten())

  var quotient = Set<Line>(), remainder = List<Line>()
  for line in lines {
    inside = line.filter(part => divisor_parts.has(part))
    outside = line.filter(part => not divisor_parts.has(part))
    is_product = divisor_lines.has(inside)
      and (quotient.has(outside) or divisor.all(each => known.has(joined(outside, each))))
    if is_product { quotient.add(outside) } else { remainder.push(line) }
  }

  Division { quotient: quotient.keys(), remainder }
}
