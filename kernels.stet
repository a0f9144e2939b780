// Finds the divisors that are worth trying. A kernel is what's left of the lines that have some
// parts in common, once all that they have in common is taken out.

import ./division { divide }
import ./lines { Line, all_hold, any_holds, appears_in, are_below, total_size }
import ./weighing { times }

// Only the parts that are repeated most heavily start a search in each round, which keeps
// a round's time proportional to the table's size. The others get their turn in later rounds.
const starts_per_round = 8

pub fn find(lines: [Line], weights: [i128]) -> List<List<Line>> {
  proved require are_below(lines, weights.size)
  claim every kernel in result { are_below(kernel, weights.size) }

  var found = Set<List<Line>>()
  for start in repeated_parts(lines, weights).first_items(starts_per_round) {
    invariant every each in found { are_below(each, weights.size) }

    var kernel = kernel_of(lines, start)
    while found.add(kernel) {
      decreases total_size(kernel)
      invariant are_below(kernel, weights.size)
        and every each in found { are_below(each, weights.size) }

      // In (a + b)(c + d + e), the kernel c + d leads to a + b, which divides all of it.
      quotient = divide(lines, kernel).quotient
      if quotient.size > 1 { found.add(without_common(quotient)) }

      next = repeated_parts(kernel, weights).first() else break
      kernel = kernel_of(kernel, next)
    }
  }

  found.into_list()
}

// The parts that every line has.
pub fn common_parts(lines: [Line]) -> Line {
  claim every line in lines {
    every part in result { line.has(part) }
  }

  claim every part: Size {
    if lines.size > 0 and every line in lines { line.has(part) } { result.has(part) }
  }

  var common = copy lines.first() else return []
  for line in lines { common.retain(part => line.has(part)) }
  common
}

pub fn without_common(lines: [Line]) -> List<Line> {
  claim every case: List<Bool> {
    any_holds(lines, case) == (all_hold(common_parts(lines), case) and any_holds(result, case))
  }

  claim if common_parts(lines).size > 0 and lines.size > 0 {
    total_size(result) < total_size(lines)
  }

  claim every count: Int {
    if are_below(lines, count) { are_below(result, count) }
  }

  common = Set.of(common_parts(lines))
  rest = lines.map(line => line.filter(part => not common.has(part)))
  prove if common_parts(lines).size > 0 {
    every at, line in lines { rest[at].size < line.size }
  }

  rest
}

fn kernel_of(lines: [Line], part: Size) -> List<Line> {
  claim every count: Int {
    if are_below(lines, count) { are_below(result, count) }
  }

  claim if appears_in(part, lines) { total_size(result) < total_size(lines) }

  without_common(lines.filter(line => line.has(part)))
}

// The parts that are in several lines, beginning with those whose repeats weigh the most.
fn repeated_parts(lines: [Line], weights: [i128]) -> List<Size> {
  proved require are_below(lines, weights.size)
  claim every part in result { appears_in(part, lines) }

  var counts = Map<Size, Int>()
  for line in lines {
    for part in line { counts.increment(part) }
  }

  counts.retain((_, count) => count > 1)
  prove every part, _ in counts { appears_in(part, lines) and part < weights.size }
  counts.keys().sorted_by(part => (times(weights[part], 1 - counts[part]), part))
}
