// Finds the divisors that are worth trying. A kernel is what's left of the lines that have some
// parts in common, once all that they have in common is taken out.

import ./division { divide }
import ./lines { Line, all_hold, any_holds }

// Only the parts that are repeated most heavily start a search in each round, which keeps
// a round's time proportional to the table's size. The others get their turn in later rounds.
const starts_per_round = 8

pub fn find(lines: [Line], weights: [i128]) -> List<List<Line>> {
  var found = Set<List<Line>>()
  for start in repeated_parts(lines, weights).first_items(starts_per_round) {
    var kernel = kernel_of(lines, start)
    while found.add(kernel) {
      // In (a + b)(c + d + e), the kernel c + d leads to a + b, which divides all of it.
      quotient = divide(lines, kernel).quotient
      if quotient.size > 1 { found.add(without_common(quotient)) }

      next = repeated_parts(kernel, weights).first() else break
      kernel = kernel_of(kernel, next)
    }
  }

  found.into_list()
}

// The parts that every line has.
pub fn common_parts(lines: [Line]) -> Line {
  claim every line in lines {
    every part in result { line.has(part) }
  }

  var common = copy lines.first() else return []
  for line in lines { common.retain(part => line.has(part)) }
  common
}

pub fn without_common(lines: [Line]) -> List<Line> {
  claim every case: List<Bool> {
    any_holds(lines, case) == (all_hold(common_parts(lines), case) and any_holds(result, case))
  }

  common = Set.of(common_parts(lines))
  lines.map(line => line.filter(part => not common.has(part)))
}

fn kernel_of(lines: [Line], part: Size) -> List<Line> {
  without_common(lines.filter(line => line.has(part)))
}

// The parts that are in several lines, beginning with those whose repeats weigh the most.
fn repeated_parts(lines: [Line], weights: [i128]) -> List<Size> {
  var counts = Map<Size, Int>()
  for line in lines {
    for part in line { counts.increment(part) }
  }

  counts.retain((_, count) => count > 1)
  counts.keys().sorted_by(part => (-(counts[part] - 1) * weights[part], part))
}
