// An index for asking which lines are one swap away from another, without building those lines.
//
// Fingerprints only narrow the search, and each match is checked against the lines. Different lines
// can have the same fingerprint, and a group that's made up from such a match can have far more
// combinations than there's memory for.

import ./lines { Line, appears_in }

pub type LineIndex {
  pub readonly lines: [Line],
  // The positions of the lines that have each part. The parts are in order of first appearance.
  pub readonly rows: Map<Size, List<Size>>,
  fingerprints: List<u64>,
  // For the fingerprint of a line with one part left out, the row of each such line and that part.
  completions: Map<u64, List<(Size, Size)>>,
  rows_by_fingerprint: Map<u64, List<Size>>,
}
  claim @fingerprints.size == @lines.size
  claim every part, rows in @rows {
    rows.size > 0 and every row in rows { is_at(part, row, @lines) }
  }
  claim every _, pairs in @completions {
    every (row, part) in pairs { is_at(part, row, @lines) }
  }
  claim every _, rows in @rows_by_fingerprint {
    every row in rows { row < @lines.size }
  }
  claim every row, line in @lines {
    every part in line {
      @rows.has(part) and @completions.has(@fingerprints[row] ^ scrambled(part))
    }
  }

pub spec fn is_at(part: Size, row: Size, lines: [Line]) -> Bool {
  row < lines.size and lines[row].has(part)
}

pub fn LineIndex.new(lines: [Line]) -> LineIndex {
  claim result.lines == lines

  fingerprints = lines.map(line => fingerprint_of(line))
  var rows_by_fingerprint = Map<u64, List<Size>>()
  for row, fingerprint in fingerprints {
    invariant every _, rows in rows_by_fingerprint {
      every each in rows { each < lines.size }
    }

    rows_by_fingerprint.get_or_insert(fingerprint, []).push(row)
  }

  LineIndex {
    lines,
    rows: rows_of_parts(lines),
    fingerprints,
    completions: completions_of(lines, fingerprints),
    rows_by_fingerprint,
  }
}

fn rows_of_parts(lines: [Line]) -> Map<Size, List<Size>> {
  claim every part, rows in result {
    rows.size > 0 and every row in rows { is_at(part, row, lines) }
  }

  claim every line in lines {
    every part in line { result.has(part) }
  }

  var rows = Map<Size, List<Size>>()
  for row, line in lines {
    for part in line { rows.get_or_insert(part, []).push(row) }
  }

  rows
}

fn completions_of(lines: [Line], fingerprints: [u64]) -> Map<u64, List<(Size, Size)>> {
  proved require fingerprints.size == lines.size
  claim every _, pairs in result {
    every (row, part) in pairs { is_at(part, row, lines) }
  }

  claim every row, line in lines {
    every part in line { result.has(fingerprints[row] ^ scrambled(part)) }
  }

  var completions = Map<u64, List<(Size, Size)>>()
  for row, line in lines {
    for part in line {
      completions.get_or_insert(fingerprints[row] ^ scrambled(part), []).push((row, part))
    }
  }

  completions
}

// The parts that can take the place of `part` in the line at `row` to make a line. That includes
// `part` itself.
pub fn LineIndex.stand_ins(self, row: Size, part: Size) -> List<Size> {
  proved require is_at(part, row, @lines)
  claim every other in result { appears_in(other, @lines) }

  @completions[@fingerprints[row] ^ scrambled(part)].filter_map(((other_row, other)) => {
    if is_swapped(@lines[row], part, @lines[other_row], other) { other } else { none }
  })
}

// For each part that's not in the line at `row`, the parts there that it can stand in for.
pub fn LineIndex.swaps(self, row: Size) -> Map<Size, List<Size>> {
  proved require row < @lines.size
  claim every other, parts in result {
    appears_in(other, @lines) and every part in parts { @lines[row].has(part) }
  }

  var swaps = Map<Size, List<Size>>()
  line = @lines[row]
  for part in line {
    for (other_row, other) in @completions[@fingerprints[row] ^ scrambled(part)] {
      if other != part and is_swapped(line, part, @lines[other_row], other) {
        swaps.get_or_insert(other, []).push(part)
      }
    }
  }

  swaps
}

// Whether the line at `row` is another of the lines once `part` is swapped for `other`.
pub fn LineIndex.can_swap(self, row: Size, part: Size, other: Size) -> Bool {
  proved require row < @lines.size

  if other == part { return true }

  fingerprint = @fingerprints[row] ^ scrambled(part) ^ scrambled(other)
  matches = @rows_by_fingerprint.get(fingerprint) else return false
  matches.any(other_row => is_swapped(@lines[row], part, @lines[other_row], other))
}

// Whether `swapped` is `line`, with `other` in place of its `part`.
fn is_swapped(line: Line, part: Size, swapped: Line, other: Size) -> Bool {
  if line.size != swapped.size { return false }

  var at: Size = 0
  for wanted in line {
    if wanted == part { continue }
    if swapped.get(at) == other { at += 1 }
    if swapped.get(at) != wanted { return false }
    at += 1
  }

  at == swapped.size or swapped[at] == other
}

fn fingerprint_of(line: [Size]) -> u64 {
  var fingerprint: u64 = 0
  for part in line { fingerprint ^= scrambled(part) }
  fingerprint
}

// SplitMix64's mixing function. It's offset so that part 0 doesn't map to 0.
fn scrambled(part: Size) -> u64 {
  var bits = u64(part + 1) *% 0x9e37_79b9_7f4a_7c15
  bits = (bits ^ (bits >> 30)) *% 0xbf58_476d_1ce4_e5b9
  bits = (bits ^ (bits >> 27)) *% 0x94d0_49bb_1331_11eb
  bits ^ (bits >> 31)
}
