// Spots at-least groups among lines.

import ./divisors { Group, combinations }
import ./line_index { LineIndex }
import ./lines { Line, appears_in, are_below, is_absorbed, is_below, joined, lines_weight }
import ./weighing { plus, times }

// Finds the groups whose members appear nowhere else, so that each can be treated as one part.
// That includes plain "or"s, which need one member, and "and"s, which need them all. No two of the
// groups overlap.
pub fn self_contained(index: LineIndex) -> List<Group> {
  claim every count: Int {
    if are_below(index.lines, count) {
      every group in result { group.is_below(count) }
    }
  }

  lines = index.lines
  var groups = List<Group>(), placed = Set<Size>()
  for part, rows in index.rows {
    invariant every count: Int {
      if are_below(lines, count) {
        every group in groups { group.is_below(count) }
      }
    }

    // A line that shares nothing is finished. Merging those as they appear would gain nothing, and
    // would copy one ever larger "or" in each round.
    if placed.has(part) or lines[rows[0]].all(each => index.rows[each].size == 1) { continue }
    members = interchangeable(part, index)
    placed.add_all(members)
    if members.size < 2 { continue }

    counts = rows.map(row => lines[row].count(each => members.has(each)))
    if counts.all(count => count == counts[0]) {
      groups.push(Group { needed: counts[0], members: members.keys().sorted() })
    }
  }

  groups
}

// The parts that could trade places with `part` throughout, and leave the same lines.
fn interchangeable(part: Size, index: LineIndex) -> Set<Size> {
  proved require index.rows.has(part)
  claim every member in result { appears_in(member, index.lines) }

  lines = index.lines
  rows = index.rows[part]

  // Whatever line `part` is in, such a part is either in it too or can stand in for `part` there.
  candidates = lines[rows[0]] + index.stand_ins(rows[0], part)
  Set.of(candidates.filter(other => {
    index.rows[other].size == rows.size
      and rows.all(row => index.can_swap(row, part, other) or lines[row].has(other))
  }))
}

// Finds at-least groups whose members may appear in other lines too, beginning with the one whose
// lines weigh the most. They may overlap.
pub fn embedded(index: LineIndex, weights: [i128]) -> List<Group> {
  proved require are_below(index.lines, weights.size)
  claim every group in result { group.is_below(weights.size) }

  known = Set.of(index.lines)
  var covered_weights = Map<Group, i128>(), covered = Set<Line>()
  for row, line in index.lines {
    invariant every group, _ in covered_weights { group.is_below(weights.size) }

    if covered.has(line) { continue }

    swaps = index.swaps(row)
    for seed in Set.of(swaps.values().filter(parts => parts.size > 1)) {
      invariant every group, _ in covered_weights { group.is_below(weights.size) }

      context = line.filter(part => not seed.has(part))
      candidates = swaps.filter((_, parts) => parts.any(part => seed.has(part))).keys()
      members = grown(seed, context, candidates, known)

      spelled_out = combinations(seed.size, members).map(each => joined(context, each))
      present = spelled_out.filter(each => known.has(each))
      prove is_below(line, weights.size)
        and is_below(seed, weights.size)
        and is_below(context, weights.size)
      prove is_below(candidates, weights.size)
      prove is_below(members, weights.size)
      prove are_below(spelled_out, weights.size)

      absorbed_beside: Line? = if present.size < spelled_out.size { context } else { none }
      group = Group { needed: seed.size, members, absorbed_beside }
      prove group.is_below(weights.size)
      covered.extend(present)
      edit total = covered_weights.get_or_insert(group, 0)
      total = plus(total, lines_weight(present, weights))
    }
  }

  covered_weights.keys().sorted_by(group => times(covered_weights[group], -1))
}

// Starts from "all of `seed`", and adds each candidate whose new combinations the known lines
// already accept when `context` holds. Returns the members.
fn grown(seed: Line, context: Line, candidates: [Size], known: Set<Line>) -> List<Size> {
  proved require seed.size > 0
  claim every member in result { seed.has(member) or candidates.has(member) }

  var members = copy seed, stubs = combinations(seed.size - 1, seed)
  for candidate in candidates {
    if not stubs.all(stub => is_absorbed(joined(context, stub + [candidate]), known)) { continue }
    members.push(candidate)

    // A few short lines can absorb exponentially many combinations. A group that's mostly made of
    // those saves nothing, so the next stubs are counted before they're listed.
    stub_count = times(stubs.size, members.size) / (members.size - seed.size + 1)
    if stub_count > known.size { break }
    stubs = combinations(seed.size - 1, members)
  }

  members.sorted()
}

// Finds "any two of these four", if the lines have all six pairs of exactly one set of four parts.
// Unlike `embedded`, it misses none.
pub fn lone_two_of_four(lines: [Line]) -> Group? {
  claim is_drawn_from(result, lines)

  // For each part, the higher ones that it's paired with.
  var partners = Map<Size, Set<Size>>()
  for line in lines {
    invariant every low, highs in partners {
      appears_in(low, lines) and every high in highs { appears_in(high, lines) }
    }

    if line is [low, high] { partners.get_or_insert(low, Set()).add(high) }
  }

  var found: Group? = none
  for first, seconds in partners {
    invariant is_drawn_from(found, lines)

    for second in seconds {
      invariant is_drawn_from(found, lines)

      thirds = seconds.intersection(partners.get(second) else continue)
      for third in thirds {
        invariant is_drawn_from(found, lines)

        for fourth in thirds.intersection(partners.get(third) else continue) {
          invariant is_drawn_from(found, lines)

          if found is not none { return none }
          found = Group { needed: 2, members: [first, second, third, fourth] }
        }
      }
    }
  }

  found
}

spec fn is_drawn_from(found: Group?, lines: [Line]) -> Bool {
  if found is some(group) {
    group.absorbed_beside is none and every member in group.members { appears_in(member, lines) }
  } else {
    true
  }
}
