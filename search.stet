// Chooses what to pull out of some lines next. A poor choice makes a longer rule but never a wrong
// one, since nesting.stet does the dividing itself.

import ./division { divide }
import ./groups { Group }
import ./kernels
import ./line_index { LineIndex }
import ./lines { Line }

// Something to divide by. Plain lines get nested in their turn, and a group is written as it is.
pub type Divisor = plain(List<Line>) | group(Group)

pub fn Divisor.lines(self) -> List<Line> {
  match self {
    :plain(lines) => lines
    :group(group) => groups.combinations(group.needed, group.members)
  }
}

// What the search tries to lower. Cost comes first and the number of conditions settles ties, so
// that conditions which cost nothing are still pulled out.
pub fn weight(cost: Int, condition_count: Size) -> i128 { (i128(cost) << 32) + condition_count }

// `lines` are in order of size, and none absorbs another. `weights` has the weight of each part.
pub fn next_divisors(lines: [Line], weights: [i128]) -> List<Divisor> {
  index = LineIndex.new(lines)
  if index.rows.all((_, rows) => rows.size == 1) { return [] }
  if not kernels.common_parts(lines).is_empty() { return [:plain(kernels.without_common(lines))] }

  self_contained = groups.self_contained(lines, index)
  if not self_contained.is_empty() { return self_contained.map(divisor_for) }

  candidates = kernels.find(lines, weights)
  best = candidates.min_by(divisor => weight_after(lines, divisor, weights)) else return []
  [:plain(best)]
}

// "At least one of" and "all of" read better as an "or" and an "and".
fn divisor_for(group: Group) -> Divisor {
  if group.needed == 1 { return :plain(group.members.map(member => [member].list())) }
  if group.needed == group.members.size { return :plain([group.members]) }
  :group(group)
}

// What the lines would weigh with the quotient and the divisor written once each.
fn weight_after(lines: [Line], divisor: [Line], weights: [i128]) -> i128 {
  division = divide(lines, divisor)
  lines_weight(division.quotient, weights)
    + lines_weight(divisor, weights)
    + lines_weight(division.remainder, weights)
}

fn lines_weight(lines: [Line], weights: [i128]) -> i128 {
  lines.sum(line => line.sum(part => weights[part]))
}
