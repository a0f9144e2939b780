// Uses facts to drop lines, and conditions from lines and from a rule.

import ./building { constant, substituted }
import ./covering { is_covered }
import ./fact_index { FactIndex }
import ./lines { Line }
import ./rules { Rule }

// Drops the dead lines. Of those that accept the very same cases, it keeps the first.
pub fn live_lines(lines: [Line], index: FactIndex) -> List<Line> {
  without_covered(lines.filter(line => not index.has_clash(line)), index)
}

// Goes from the last line to the first, and drops each one that the remaining others cover.
fn without_covered(lines: [Line], index: FactIndex) -> List<Line> {
  var left = copy lines
  for at in reverse 0..lines.size {
    line = left.swap_remove(at)
    if not is_covered(line, left, index) { left.push(line) }
  }

  left
}

// Puts "never" in the place of each condition that no live line has.
pub fn without_dead_conditions(rule: Rule<Size>, live: [Line]) -> Rule<Size> {
  named = Set.of(live.flatten())
  substituted(rule, number => if named.has(number) { :condition(number) } else { constant(false) })
}
