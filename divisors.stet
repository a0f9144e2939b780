// What the search can propose to divide by.

import ./division { Division }
import ./lines {
  Line, any_holds, are_below, is_below, is_true, joined, mention_count, total_size, with_absorbed,
}

// Plain lines get nested in their turn, and a group is written as it is.
pub type Divisor = plain(List<Line>) | group(Group)

// At least `needed` of `members`, which are in ascending order. Some of the lines that spell it out
// may be missing, because shorter ones absorb them. `absorbed_beside` then has the other parts that
// those lines would share. They aren't kept, since they can far outnumber the table's.
pub data Group { needed: Size, members: List<Size>, absorbed_beside: Line? = none }

pub spec fn Divisor.holds(self, truths: [Bool]) -> Bool {
  match self {
    :plain(lines) => any_holds(lines, truths)
    :group(group) => group.members.count(member => is_true(member, truths)) >= group.needed
  }
}

pub spec fn Divisor.is_below(self, count: Int) -> Bool {
  match self {
    :plain(lines) => are_below(lines, count)
    :group(group) => group.is_below(count)
  }
}

pub spec fn Group.is_below(self, count: Int) -> Bool {
  is_below(@members, count)
    and if @absorbed_beside is some(context) { is_below(context, count) } else { true }
}

// How many parts there are to nest in a divisor. A group has none, since it's written as it is.
pub fn Divisor.size_to_nest(self) -> Int {
  claim result == size_of(self)

  if self is :plain(lines) { mention_count(lines) } else { 0 }
}

pub spec fn size_of(divisor: Divisor) -> Int {
  if divisor is :plain(lines) { total_size(lines) } else { 0 }
}

// The lines have to be in order of size.
pub fn divide_by(divisor: Divisor, lines: [Line]) -> Division {
  claim every truths: List<Bool> {
    any_holds(lines, truths) == result.holds(divisor.holds(truths), truths)
  }

  claim every count: Int {
    if are_below(lines, count) and divisor.is_below(count) { result.is_below(count) }
  }

  match divisor {
    :plain(divisor_lines) => division.divide(lines, divisor_lines)
    :group(group) => {
      spelled_out = combinations(group.needed, group.members)
      context = group.absorbed_beside else return division.divide(lines, spelled_out)
      completed = with_absorbed(lines, spelled_out.map(line => joined(context, line)))
      division.divide(completed, spelled_out)
    }
  }
}

// The lines that spell out "at least `needed` of `members`".
pub fn combinations(needed: Size, members: [Size]) -> List<Line> {
  claim terminates
  claim every truths: List<Bool> {
    any_holds(result, truths) == (members.count(member => is_true(member, truths)) >= needed)
  }

  claim every count: Int {
    if is_below(members, count) { are_below(result, count) }
  }

  if needed == 0 { return [[]] }
  if needed > members.size { return [] }

  (others, last) = (members[..members.size - 1], members[members.size - 1])

  // allow(deep-input): a group has at least as many lines as members, so the depth is at most about
  // the square root of the table's size.
  combinations(needed, others) + combinations(needed - 1, others).map(line => line + [last])
}
