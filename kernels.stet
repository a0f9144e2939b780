// Finds the divisors that are worth trying. A kernel is what's left of the lines that have some
// parts in common, once all that they have in common is taken out.

import ./division { divide }
import ./lines { Line, all_hold, any_holds, appears_in, are_below, includes, total_size }
import ./weighing { times }

// Each kernel takes a division, so only the parts that are repeated most heavily start a search in
// each round. The others get their turn in later rounds.
const starts_per_round = 8

// Long lines can have hundreds of kernels, one inside another, and each nearly as large as the
// table. So those are named by the parts that lead to them, and written out one at a time.
pub type Kernel = beside(Line) | quotient(List<Line>)

pub spec fn Kernel.is_below(self, count: Int) -> Bool {
  if self is :quotient(lines) { are_below(lines, count) } else { true }
}

// `lines` are those that the kernel was found in.
pub fn Kernel.written_out(self, lines: [Line]) -> List<Line> {
  claim every count: Int {
    if are_below(lines, count) and @is_below(count) { are_below(result, count) }
  }

  match self {
    :beside(parts) => without_common(lines.filter(line => includes(line, parts)))
    :quotient(quotient) => quotient
  }
}

pub fn find(lines: [Line], weights: [i128]) -> List<Kernel> {
  proved require are_below(lines, weights.size)
  claim every kernel in result { kernel.is_below(weights.size) }

  var found = Set<Kernel>()
  for start in repeated_parts(lines, weights).first_items(starts_per_round) {
    invariant every each in found { each.is_below(weights.size) }

    var (common, kernel) = kernel_of(lines, start)
    while not found.has(:quotient(copy kernel)) and found.add(:beside(copy common)) {
      decreases total_size(kernel)
      invariant are_below(kernel, weights.size)
        and every each in found { each.is_below(weights.size) }

      // In (a + b)(c + d + e), the kernel c + d leads to a + b, which divides all of it.
      quotient = divide(lines, kernel).quotient
      if quotient.size > 1 { found.add(:quotient(without_common(quotient))) }

      next = repeated_parts(kernel, weights).first() else break
      (more, inner) = kernel_of(kernel, next)
      common.extend(more)
      common.sort()
      kernel = inner
    }
  }

  found.into_list()
}

// The parts that every line has.
pub fn common_parts(lines: [Line]) -> Line {
  claim every line in lines {
    every part in result { line.has(part) }
  }

  claim every part: Size {
    if lines.size > 0 and every line in lines { line.has(part) } { result.has(part) }
  }

  var common = copy lines.first() else return []
  for line in lines { common.retain(part => line.has(part)) }
  common
}

pub fn without_common(lines: [Line]) -> List<Line> {
  claim every truths: List<Bool> {
    any_holds(lines, truths)
      == (all_hold(common_parts(lines), truths) and any_holds(result, truths))
  }

  claim if common_parts(lines).size > 0 and lines.size > 0 {
    total_size(result) < total_size(lines)
  }

  claim every count: Int {
    if are_below(lines, count) { are_below(result, count) }
  }

  common = Set.of(common_parts(lines))
  rest = lines.map(line => line.filter(part => not common.has(part)))
  prove if common_parts(lines).size > 0 {
    every at, line in lines { rest[at].size < line.size }
  }

  rest
}

// Returns all that the lines with `part` have in common, and then what's left of them.
fn kernel_of(lines: [Line], part: Size) -> (Line, List<Line>) {
  claim every count: Int {
    if are_below(lines, count) { are_below(result.1, count) }
  }

  claim if appears_in(part, lines) { total_size(result.1) < total_size(lines) }

  with_part = lines.filter(line => line.has(part))
  (common_parts(with_part), without_common(with_part))
}

// The parts that are in several lines, beginning with those whose repeats weigh the most.
fn repeated_parts(lines: [Line], weights: [i128]) -> List<Size> {
  proved require are_below(lines, weights.size)
  claim every part in result { appears_in(part, lines) }

  var counts = Map<Size, Int>()
  for line in lines {
    for part in line { counts.increment(part) }
  }

  counts.retain((_, count) => count > 1)
  prove every part, _ in counts { appears_in(part, lines) and part < weights.size }
  counts.keys().sorted_by(part => (times(weights[part], 1 - counts[part]), part))
}
