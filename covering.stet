// Whether some lines accept every possible case of another, which is to say that they cover it.

import ./fact_index { FactIndex }
import ./lines { Line }

pub fn is_covered(line: Line, others: [Line], index: FactIndex) -> Bool {
  standings = index.standings_given(line)
  others.any(other => other.all(number => standings[number] == :implied))
}
