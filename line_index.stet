// An index for asking which lines are one swap away from another, without building those lines.
//
// It compares fingerprints, so an answer could be wrong once in a great while. That could only
// cost the search a good divisor.

import ./lines { Line }

pub type LineIndex {
  // The positions of the lines that have each part. The parts are in order of first appearance.
  pub readonly rows: Map<Size, List<Size>> = Map(),
  fingerprints: List<u64> = [],
  // For the fingerprint of a line with one part left out, the parts that make it a line again.
  completions: Map<u64, List<Size>> = Map(),
  present: Set<u64> = Set(),
}

pub fn LineIndex.new(lines: [Line]) -> LineIndex {
  var index = LineIndex {}
  for row, line in lines {
    var fingerprint: u64 = 0
    for part in line { fingerprint ^= scrambled(part) }
    index.fingerprints.push(fingerprint)
    index.present.add(fingerprint)
    for part in line {
      index.rows.get_or_insert(part, []).push(row)
      index.completions.get_or_insert(fingerprint ^ scrambled(part), []).push(part)
    }
  }

  index
}

// The parts that can take the place of `part` in the line at `row` to make a line. That includes
// `part` itself.
pub fn LineIndex.stand_ins(self, row: Size, part: Size) -> [Size] {
  @completions[@fingerprints[row] ^ scrambled(part)]
}

// For each part that's not in `line`, which is at `row`, the parts there that it can stand in for.
pub fn LineIndex.swaps(self, row: Size, line: Line) -> Map<Size, List<Size>> {
  var swaps = Map<Size, List<Size>>()
  for part in line {
    for other in @stand_ins(row, part) {
      if other != part { swaps.get_or_insert(other, []).push(part) }
    }
  }

  swaps
}

// Whether the line at `row` is another of the lines once `part` is swapped for `other`.
pub fn LineIndex.can_swap(self, row: Size, part: Size, other: Size) -> Bool {
  @present.has(@fingerprints[row] ^ scrambled(part) ^ scrambled(other))
}

// SplitMix64's mixing function. It's offset so that part 0 doesn't map to 0.
fn scrambled(part: Size) -> u64 {
  var bits = u64(part + 1) *% 0x9e37_79b9_7f4a_7c15
  bits = (bits ^ (bits >> 30)) *% 0xbf58_476d_1ce4_e5b9
  bits = (bits ^ (bits >> 27)) *% 0x94d0_49bb_1331_11eb
  bits ^ (bits >> 31)
}
