// Chooses what to pull out of some lines next. A poor choice makes a longer rule but never a wrong
// one, since nesting.stet does the dividing itself.

import ./division { divide }
import ./kernels
import ./lines { Line }

// What the search tries to lower. Cost comes first and the number of conditions settles ties, so
// that conditions which cost nothing are still pulled out.
pub fn weight(cost: Int, condition_count: Size) -> i128 { (i128(cost) << 32) + condition_count }

// `lines` are in order of size, and none absorbs another. `weights` has the weight of each part.
pub fn next_divisors(lines: [Line], weights: [i128]) -> List<List<Line>> {
  if lines.size < 2 { return [] }
  if not kernels.common_parts(lines).is_empty() { return [kernels.without_common(lines)] }

  candidates = kernels.find(lines, weights)
  best = candidates.min_by(divisor => weight_after(lines, divisor, weights)) else return []
  [best]
}

// What the lines would weigh with the quotient and the divisor written once each.
fn weight_after(lines: [Line], divisor: [Line], weights: [i128]) -> i128 {
  division = divide(lines, divisor)
  lines_weight(division.quotient, weights)
    + lines_weight(divisor, weights)
    + lines_weight(division.remainder, weights)
}

fn lines_weight(lines: [Line], weights: [i128]) -> i128 {
  lines.sum(line => line.sum(part => weights[part]))
}
