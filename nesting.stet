// Turns numbered lines into a nested rule.

import ./lines { Line, without_absorbed }
import ./rules { Rule }

// `costs` has the reading cost of each condition that the lines name.
pub fn nest_lines(lines: [Line], _costs: [u32]) -> Rule<Size> {
  rules.any_of(without_absorbed(lines).map(line => {
    rules.all_of(line.map(number => Rule<Size>.condition(number)))
  }))
}
