// When the search with facts gives up.
//
// It asks whether some lines cover another, and an exact answer can take exponential time. So it
// counts its looks at a line, and gives up:
// - on one question, once that has used its allowance; and
// - on all the remaining questions about a table, once the budget is spent. After that it only
//   drops a line that a single other one covers.
//
// A table that spells out its columns has an unlimited budget. The budget counts looks and not
// time, so that the same input always gives the same rule.

import ./lines { Line, mention_count }
import ./weighing { plus }

// What all the questions about a table may spend together.
const looks_per_table = 150_000_000

// What a full question may spend beyond the size of the table, so that a small one is answered
// exactly.
const margin_per_question = 10_000

// All that a quick question may spend, even if the budget is unlimited.
const looks_per_quick_question = 10_000

// A quick question is a shortcut that's tried before a full one. It starts from the newest lines,
// and a full one from the oldest.
pub type Question = quick | full

pub data Budget { per_full_question: i128, unspent: i128 }

pub fn Budget.for_table(lines: [Line]) -> Budget {
  Budget {
    per_full_question: plus(mention_count(lines), lines.size + margin_per_question),
    unspent: looks_per_table,
  }
}

pub fn Budget.unlimited() -> Budget {
  Budget { per_full_question: i128.max_value(), unspent: i128.max_value() }
}

pub fn Budget.is_spent(self) -> Bool { @unspent <= 0 }

// How many looks the next question may take to try columns value by value. Gathering the lines that
// could help doesn't count against this, though it's paid for from the budget too.
pub fn Budget.allowance(self, question: Question) -> i128 {
  limit = match question {
    :quick => i128(looks_per_quick_question)
    :full => @per_full_question
  }

  min(limit, @unspent)
}
