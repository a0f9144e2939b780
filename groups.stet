// At-least groups, and how to spot them among lines.

import ./line_index { LineIndex }
import ./lines { Line }

// At least `needed` of `members`, which are in ascending order.
pub data Group { needed: Size, members: List<Size> }

// The lines that spell out "at least `needed` of `members`".
pub fn combinations(needed: Size, members: [Size]) -> List<Line> {
  if needed == 0 { return [[]] }
  if needed > members.size { return [] }

  (others, last) = (members[..members.size - 1], members[members.size - 1])
  combinations(needed, others) + combinations(needed - 1, others).map(line => line + [last])
}

// Finds the groups whose members appear nowhere else, so that each can be treated as one part.
// That includes plain "or"s, which need one member, and "and"s, which need them all. No two of the
// groups overlap.
pub fn self_contained(lines: [Line], index: LineIndex) -> List<Group> {
  var groups = List<Group>(), placed = Set<Size>()
  for part, rows in index.rows {
    if placed.has(part) { continue }
    members = interchangeable(part, lines, index)
    placed.add_all(members)
    if members.size < 2 { continue }

    counts = rows.map(row => lines[row].count(each => members.has(each)))
    if counts.all(count => count == counts[0]) {
      groups.push(Group { needed: counts[0], members: members.keys().sorted() })
    }
  }

  groups
}

// The parts that could trade places with `part` throughout, and leave the same lines.
fn interchangeable(part: Size, lines: [Line], index: LineIndex) -> Set<Size> {
  rows = index.rows[part]

  // Whatever line `part` is in, such a part is either in it too or can stand in for `part` there.
  candidates = lines[rows[0]] + index.stand_ins(rows[0], part)
  Set.of(candidates.filter(other => {
    index.rows[other].size == rows.size
      and rows.all(row => index.can_swap(row, part, other) or lines[row].has(other))
  }))
}
