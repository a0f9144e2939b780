// Helpers for the tests that are about a condition's text.

import factoring { Rule, factor }

pub fn rule_for(lines: [List<Text>]) -> Rule<Text> { factor(lines, _ => 1) }

// Cells in different rows are different conditions, and can have the same text.
pub data Cell { text: Text, row: Int }

pub Cell is Shown {
  fn text(self) -> Text { @text }
}
