// Whether some lines accept every possible case of another, which is to say that they cover it.
//
// An exact answer can take exponential time, so questions have a budget, and give up once it's
// spent.

import ./catalog { Catalog }
import ./fact_index { FactIndex }
import ./lines { Line, any_holds, are_below, asks_for_all, is_below }
import ./tables { some_line_holds }

pub type Answer = yes | no | gave_up

// How many times a line may be looked at. `per_question` is for trying columns value by value.
// `unspent` is for all the questions to come, and also pays for gathering the lines that could
// help.
pub data Budget { per_question: i128, unspent: i128 }

// Which way a question goes through a catalog's lines.
pub type Order = oldest_first | newest_first

// `others` accept every possible case of `line`.
pub spec fn cover(others: [Line], line: [Size], index: FactIndex) -> Bool {
  every case: List<Size> {
    if index.allows(case) and asks_for_all(case, line) { some_line_holds(others, case) }
  }
}

// Whether a single one of `others` covers `line`. That takes no budget.
pub fn is_covered_by_one(line: Line, others: Catalog, index: FactIndex) -> Bool {
  proved require is_below(line, index.count()), are_below(others.lines, index.count())
  claim if result { cover(others.lines, line, index) }

  implied = index.implied_by(line)
  holding = index.marked(implied)
  some_row_holds(others.lines, others.rows_led_by(none), holding)
    or implied.any(number => some_row_holds(others.lines, others.rows_led_by(number), holding))
}

fn some_row_holds(lines: [Line], rows: [Size], holding: [Bool]) -> Bool {
  proved require is_below(rows, lines.size), are_below(lines, holding.size)
  claim if result { any_holds(lines, holding) }

  rows.any(row => lines[row].all(number => holding[number]))
}

// Whether `others` cover `line` between them. `limit` and `unspent` are the two parts of a Budget.
pub fn ask(
  line: Line,
  others: Catalog,
  order: Order,
  index: FactIndex,
  limit: i128,
  edit unspent: i128,
) -> Answer {
  proved require is_below(line, index.count()), are_below(others.lines, index.count())
  claim if result == :yes { cover(others.lines, line, index) }

  if unspent <= 0 { return :gave_up }

  implied = index.implied_by(line)
  holding = index.marked(implied)
  var rows = others.rows_open_to(implied, index)
  unspent -= rows.size
  if order == :newest_first { rows.reverse() }

  // What's left of each line that could help, once the implied conditions are taken out. The
  // hardest cases are those in which as little else holds as can be, so only values of columns may
  // be left.
  var rests = List<Line>()
  for row in rows {
    invariant every case: List<Size> {
      if index.allows(case) and asks_for_all(case, line) and some_line_holds(rests, case) {
        some_line_holds(others.lines, case)
      }
    }

    other = others.lines[row]
    if other.any(number => not holding[number] and index.column_number(number) is none) { continue }
    rest = other.filter(number => not holding[number])
    if rest.is_empty() { return :yes }
    rests.push(rest)
  }

  allowed = min(limit, unspent)
  if allowed <= 0 { return :gave_up }

  var left = allowed
  answer = cover_everything(rests, index, edit left)
  unspent -= allowed - left
  answer
}

// The lines only have values of columns.
fn cover_everything(lines: [Line], index: FactIndex, edit budget: i128) -> Answer {
  proved require are_below(lines, index.count())
  decreases max(budget, 0)
  claim terminates
  claim min(old budget, 0) <= budget <= old budget
  claim every case: List<Size> {
    if result == :yes and index.allows(case) { some_line_holds(lines, case) }
  }

  if lines.size > budget { return :gave_up }
  budget -= lines.size

  shortest = lines.min_by(line => line.size) else return :no
  first = shortest.first() else return :yes
  values = index.column_of(first) else return :no
  (by_value, indifferent) = split_by_value(lines, first, index)

  // A value that no line has is the hardest to cover, so it settles the question alone.
  if values.any(value => not by_value.has(value)) {
    // allow(deep-input): each level has fewer lines than the last, and pays for them, so the depth
    // is at most about the square root of the budget.
    return cover_everything(indifferent, index, edit budget)
  }

  for at, value in values {
    invariant every case: List<Size> {
      every tried in values[..at] {
        if index.allows(case) and case.has(tried) { some_line_holds(lines, case) }
      }
    }

    answer = cover_everything(by_value[value] + copy indifferent, index, edit budget)
    if answer != :yes { return answer }
  }

  :yes
}

// For each value in the column of `member`, returns what else the lines with that value ask for.
// Then it returns the lines that have none of those values.
fn split_by_value(
  lines: [Line],
  member: Size,
  index: FactIndex,
) -> (Map<Size, List<Line>>, List<Line>) {
  proved require are_below(lines, index.count()), member < index.count()
  claim every value, rests in result.0 {
    every rest in rests {
      is_below(rest, index.count()) and completes(value, rest, lines)
    }
  }

  claim every line in result.1 { lines.has(line) }

  var by_value = Map<Size, List<Line>>(), indifferent = List<Line>()
  for line in lines {
    invariant every value, rests in by_value {
      every rest in rests {
        is_below(rest, index.count()) and completes(value, rest, lines)
      }
    }

    if line.first_where(number => index.share_a_column(number, member)) is some(value) {
      by_value.get_or_insert(value, []).push(line.filter(number => number != value))
    } else {
      indifferent.push(line)
    }
  }

  (by_value, indifferent)
}

// One of the lines asks for no more than `value` and `rest`.
spec fn completes(value: Size, rest: [Size], lines: [Line]) -> Bool {
  any line in lines {
    every number in line { number == value or rest.has(number) }
  }
}
