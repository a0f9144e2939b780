// Puts the user's lines in a standard form, which doesn't depend on the order that they came in,
// or on any that are absorbed.

part proofs/absorption, proofs/tables

import ./lines { Line, all_build_on, asks_for_all, is_ascending, only_adds_to, without_absorbed }

// Two different conditions are shown as this text. A reviewer couldn't tell them apart, and only
// the order of the lines could decide which comes first.
pub data SameText { text: Text }

pub SameText is Shown {
  fn text(self) -> Text { "two different conditions are both shown as \"{@text}\"" }
}

// The conditions that every line has are in `shared`. Each of `lines` has the rest of a line's
// conditions, as positions in `varying`.
pub data Table<C: Owned> { shared: List<C>, varying: List<C>, lines: List<Line> }

// Drops the lines that only add conditions to another. The table is made from what's left, so that
// the search can't tell what was dropped, even by a gap in the numbers.
pub fn drop_absorbed<C: Key + Copy + Owned + Shown>(lines: [List<C>]) -> List<List<C>>
    fails SameText {
  claim if succeeds { are_unabsorbed(result, lines) }
  claim if succeeds {
    identical(result, lines.filter(line => not only_adds_to(line, lines)))
  }

  claim fails == has_same_text(lines)

  varying = in_text_order(lines).filter(condition => not lines.all(line => line.has(condition)))
  positions = positions_of(varying)
  numbers = lines.map(line => numbered_line(line, positions, varying))
  kept_numbers = Set.of(without_absorbed(numbers))
  proof numbering_keeps_absorption(numbers, lines, varying)

  var kept = List<List<C>>()
  for at, line in lines {
    invariant identical(kept, lines[..at].filter(each => not only_adds_to(each, lines)))

    if kept_numbers.has(numbers[at]) { kept.push(line) }
  }

  kept
}

pub fn table_of<C: Key + Copy + Owned + Shown>(lines: [List<C>]) -> Table<C> fails SameText {
  claim if succeeds { result.describes(lines) }
  claim fails == has_same_text(lines)

  conditions = in_text_order(lines)
  shared = conditions.filter(condition => lines.all(line => line.has(condition)))
  varying = conditions.filter(condition => not lines.all(line => line.has(condition)))
  Table { shared, varying, lines: numbered(lines, varying) }
}

// Lists each condition once. They're ordered by their text, since a variant has no `<`.
pub fn in_text_order<C: Key + Copy + Owned + Shown>(lines: [List<C>]) -> List<C> fails SameText {
  claim if succeeds { is_in_text_order(result) }
  claim if succeeds {
    every condition: C { result.has(condition) == is_used(condition, lines) }
  }

  claim fails == has_same_text(lines)

  conditions = distinct(lines).sorted_by(condition => text_of(condition))
  for at in 1..conditions.size {
    text = text_of(conditions[at])
    if text == text_of(conditions[at - 1]) { fail SameText { text } }
  }

  conditions
}

fn distinct<C: Key + Copy + Owned>(lines: [List<C>]) -> List<C> {
  claim result.all_distinct(condition => condition)
  claim every condition: C { result.has(condition) == is_used(condition, lines) }

  Set.of(lines.flatten()).keys()
}

fn text_of<C: Shown>(condition: C) -> Text { "{condition}" }

// Replaces each condition by its position in `conditions`, and leaves out those that aren't there.
pub fn numbered<C: Key + Copy + Owned>(lines: [List<C>], conditions: [C]) -> List<Line> {
  proved require conditions.all_distinct(condition => condition)
  claim are_numbered(result, lines, conditions)

  positions = positions_of(conditions)
  ascending(lines.map(line => numbered_line(line, positions, conditions)))
}

fn numbered_line<C: Key + Copy + Owned>(
  line: [C],
  positions: Map<C, Size>,
  conditions: [C],
) -> Line {
  proved require are_positions(positions, conditions)
  claim is_numbered(result, line, conditions)

  ascending(line.filter_map(condition => positions.get(condition)))
}

pub fn positions_of<C: Key + Copy + Owned>(conditions: [C]) -> Map<C, Size> {
  proved require conditions.all_distinct(condition => condition)
  claim are_positions(result, conditions)

  var positions = Map<C, Size>()
  for position, condition in conditions { positions[condition] = position }
  positions
}

pub fn ascending<T: Ordered>(take items: List<T>) -> List<T> {
  claim is_ascending(result)
  claim every item in result { (old items).has(item) }
  claim every item in old items { result.has(item) }

  var sorted = items
  sorted.sort()
  prove every at in 1..sorted.size { not (sorted[at] < sorted[at - 1]) }
  sorted.dedup()
  prove every at in 1..sorted.size { not (sorted[at] < sorted[at - 1]) }
  prove every at in 1..sorted.size { sorted[at - 1] < sorted[at] }
  sorted
}

// The claims above are written in terms of these definitions.

// This is the table for these lines.
pub spec fn Table.describes<C: Key + Owned + Shown>(self, lines: [List<C>]) -> Bool {
  is_in_text_order(@shared)
    and is_in_text_order(@varying)
    and (every condition: C {
      @shared.has(condition) == (is_used(condition, lines) and is_shared(condition, lines))
    })
    and (every condition: C {
      @varying.has(condition) == (is_used(condition, lines) and not is_shared(condition, lines))
    })
    and are_numbered(@lines, lines, @varying)
}

// `kept` has just those of the lines that don't only add conditions to another.
pub spec fn are_unabsorbed<C: Equal>(kept: [List<C>], lines: [List<C>]) -> Bool {
  (every line in kept { lines.has(line) and not only_adds_to(line, lines) })
    and every line in lines { only_adds_to(line, lines) or kept.has(line) }
}

pub spec fn is_used<C: Equal>(condition: C, lines: [List<C>]) -> Bool {
  any line in lines { line.has(condition) }
}

pub spec fn is_shared<C: Equal>(condition: C, lines: [List<C>]) -> Bool {
  every line in lines { line.has(condition) }
}

// This doesn't use `text_of`, or a slip there would change the claims along with the code.
pub spec fn has_same_text<C: Key + Shown>(lines: [List<C>]) -> Bool {
  any first: C {
    any second: C {
      is_used(first, lines)
        and is_used(second, lines)
        and first != second
        and "{first}" == "{second}"
    }
  }
}

pub spec fn is_in_text_order<C: Shown>(conditions: [C]) -> Bool {
  every later in 0..conditions.size {
    every earlier in 0..later { text_of(conditions[earlier]) < text_of(conditions[later]) }
  }
}

pub spec fn are_numbered<C: Equal>(
  numbered_lines: [Line],
  lines: [List<C>],
  conditions: [C],
) -> Bool {
  is_ascending(numbered_lines)
    and (every numbers in numbered_lines {
      any line in lines { is_numbered(numbers, line, conditions) }
    })
    and (every line in lines {
      any numbers in numbered_lines { is_numbered(numbers, line, conditions) }
    })
}

pub spec fn is_numbered<C: Equal>(numbers: [Size], line: [C], conditions: [C]) -> Bool {
  is_ascending(numbers)
    and (every number in numbers { number < conditions.size })
    and every number, condition in conditions { numbers.has(number) == line.has(condition) }
}

pub spec fn are_positions<C: Key>(positions: Map<C, Size>, conditions: [C]) -> Bool {
  (every at, condition in conditions { positions.get(condition) == at })
    and every condition, at in positions { at < conditions.size and conditions[at] == condition }
}

// What the user's lines mean, for a case that's given as a list of the conditions that are true.
pub spec fn some_line_holds<C: Equal>(lines: [List<C>], case: [C]) -> Bool {
  any line in lines {
    every condition in line { case.has(condition) }
  }
}

pub spec fn Table.holds<C: Equal + Owned>(self, case: [C]) -> Bool {
  (every condition in @shared { case.has(condition) })
    and any line in @lines { numbers_hold(line, @varying, case) }
}

pub spec fn numbers_hold<C: Equal>(line: [Size], conditions: [C], case: [C]) -> Bool {
  every number in line { number < conditions.size and case.has(conditions[number]) }
}

// The two lists have the same lines, if order and repeats are ignored both among and inside them.
pub spec fn are_same_lines<C: Equal>(first: [List<C>], second: [List<C>]) -> Bool {
  has_lines_of(first, second) and has_lines_of(second, first)
}

spec fn has_lines_of<C: Equal>(lines: [List<C>], others: [List<C>]) -> Bool {
  every other in others {
    any line in lines {
      (every condition in line { other.has(condition) })
        and every condition in other { line.has(condition) }
    }
  }
}
