// Whether some lines accept every possible case of another, which is to say that they cover it.
// A question can give up, and budgets.stet says when.
//
// A case is a list of the conditions that are true. `assumed` isn't one: it has a Bool for each
// condition, and stands for all the cases that have at least those that it marks. The helpers from
// lines.stet read it as their `truths`, which gives the answer when nothing else is true.

import ./budgets { Budget, Question }
import ./catalog { Catalog }
import ./fact_index { FactIndex }
import ./lines { Line, any_holds, are_below, is_below, is_true }
import ./tables { some_line_holds }

pub type Answer = yes | no | gave_up

// `others` accept every possible case that `lines` do.
pub spec fn are_covered(lines: [Line], others: [Line], index: FactIndex) -> Bool {
  every case: List<Size> {
    if index.allows(case) and some_line_holds(lines, case) { some_line_holds(others, case) }
  }
}

// Whether a single one of `others` covers `line`. That takes no budget.
pub fn is_covered_by_one(line: Line, others: Catalog, index: FactIndex) -> Bool {
  proved require is_below(line, index.count()), are_below(others.lines, index.count())
  claim if result { are_covered([line], others.lines, index) }

  implied = index.implied_by(line)
  assumed = index.marked(implied)
  some_row_holds(others.lines, others.rows_led_by(none), assumed)
    or implied.any(number => some_row_holds(others.lines, others.rows_led_by(number), assumed))
}

fn some_row_holds(lines: [Line], rows: [Size], assumed: [Bool]) -> Bool {
  proved require is_below(rows, lines.size), are_below(lines, assumed.size)
  claim if result { any_holds(lines, assumed) }

  rows.any(row => lines[row].all(number => assumed[number]))
}

// Whether `others` cover `line` between them.
pub fn ask(
  line: Line,
  others: Catalog,
  question: Question,
  index: FactIndex,
  edit budget: Budget,
) -> Answer {
  proved require is_below(line, index.count()), are_below(others.lines, index.count())
  claim if result == :yes { are_covered([line], others.lines, index) }

  if budget.is_spent() { return :gave_up }

  implied = index.implied_by(line)
  var assumed = index.marked(implied)
  var rows = others.rows_open_to(implied, index)
  budget.unspent -= rows.size
  if question == :quick { rows.reverse() }

  var helpers = List<Helper>()
  for row in rows {
    helper = helper_at(row, others.lines, assumed, index) else continue
    if helper.missing == 0 { return :yes }
    helpers.push(helper)
  }

  allowance = budget.allowance(question)
  if allowance <= 0 { return :gave_up }

  var looks_left = allowance
  answer = try_columns(helpers, others.lines, edit assumed, index, edit looks_left)
  budget.unspent -= allowance - looks_left
  answer
}

// A line that could still hold, and how many of its values have yet to be tried. `column_bits`
// saves searching it for most of the columns that it doesn't have.
data Helper { row: Size, missing: Size, column_bits: u64 }

fn bit_for(column: Size) -> u64 { u64(1) << (column % 64) }

// The hardest cases are those in which as little else holds as can be, so a line can only help if
// all that it's missing are values of columns.
fn helper_at(row: Size, lines: [Line], assumed: [Bool], index: FactIndex) -> Helper? {
  proved require row < lines.size, are_below(lines, index.count()), assumed.size == index.count()
  claim if result is some(helper) {
    helper.row == row and helper.missing == missing_from(lines[row], assumed)
  }

  var missing: Size = 0, column_bits: u64 = 0
  for number in lines[row] {
    missing += Int(not assumed[number])
    if index.column_number(number) is some(column) {
      column_bits |= bit_for(column)
    } else if not assumed[number] {
      return none
    }
  }

  Helper { row, missing, column_bits }
}

spec fn missing_from(line: [Size], assumed: [Bool]) -> Int {
  line.count(number => not is_true(number, assumed))
}

// Each helper's row is among the lines, and its line is missing no more than it says.
spec fn are_helpers(helpers: [Helper], lines: [Line], assumed: [Bool]) -> Bool {
  every helper in helpers {
    helper.row < lines.size and missing_from(lines[helper.row], assumed) <= helper.missing
  }
}

// The same, once `value` holds too.
spec fn are_helpers_with(value: Size, helpers: [Helper], lines: [Line], assumed: [Bool]) -> Bool {
  every helper in helpers {
    helper.row < lines.size
      and lines[helper.row].has(value)
      and not is_true(value, assumed)
      and missing_from(lines[helper.row], assumed) <= helper.missing + 1
  }
}

proof fn less_is_missing(line: [Size], value: Size, before: [Bool], after: [Bool]) {
  require every number: Size {
    is_true(number, after) == (number == value or is_true(number, before))
  }

  claim missing_from(line, after) + Int(line.has(value) and not is_true(value, before))
    <= missing_from(line, before)
}

// Whether the helpers accept every possible case that has the `assumed` conditions.
fn try_columns(
  helpers: [Helper],
  lines: [Line],
  edit assumed: List<Bool>,
  index: FactIndex,
  edit looks_left: i128,
) -> Answer {
  proved require are_helpers(helpers, lines, assumed),
    are_below(lines, index.count()),
    assumed.size == index.count()
  decreases max(looks_left, 0)
  claim terminates
  claim min(old looks_left, 0) <= looks_left <= old looks_left
  claim assumed == old assumed
  claim every case: List<Size> {
    if result == :yes and index.allows(case) and has_marked(case, assumed) {
      some_line_holds(lines, case)
    }
  }

  if helpers.size > looks_left { return :gave_up }
  looks_left -= helpers.size

  nearest = helpers.min_by(helper => helper.missing) else return :no
  first = lines[nearest.row].first_where(number => not assumed[number]) else return :yes
  values = index.column_of(first) else return :no
  column = index.column_number(first) else return :no
  (by_value, indifferent) = split_by_value(helpers, lines, assumed, column, index)

  // A value that no line has is the hardest to cover, so it settles the question alone.
  if values.any(value => not by_value.has(value)) {
    // allow(deep-input): each level has fewer lines than the last, and pays for them, so the depth
    // is at most about the square root of the allowance. Where that has no limit, every line has
    // every column, so it's at most the square root of the table's size.
    return try_columns(indifferent, lines, edit assumed, index, edit looks_left)
  }

  for at, value in values {
    invariant every case: List<Size> {
      every tried in values[..at] {
        if index.allows(case) and has_marked(case, assumed) and case.has(tried) {
          some_line_holds(lines, case)
        }
      }
    }

    was_assumed = replace(edit assumed[value], true)
    prove every line in lines {
      missing_from(line, assumed) + Int(line.has(value) and not was_assumed)
        <= missing_from(line, old assumed)
    } by {
      less_is_missing(line, value, old assumed, assumed)
    }

    answer =
      try_columns(by_value[value] + copy indifferent, lines, edit assumed, index, edit looks_left)
    assumed[value] = was_assumed
    if answer != :yes { return answer }
  }

  :yes
}

spec fn has_marked(case: [Size], marks: [Bool]) -> Bool {
  every number, is_marked in marks {
    if is_marked { case.has(number) }
  }
}

// For each value in the column, returns the helpers that have it, as they'd be once it's tried.
// Then it returns those that have none of the values.
fn split_by_value(
  helpers: [Helper],
  lines: [Line],
  assumed: [Bool],
  column: Size,
  index: FactIndex,
) -> (Map<Size, List<Helper>>, List<Helper>) {
  proved require are_helpers(helpers, lines, assumed), are_below(lines, index.count())
  proved require assumed.size == index.count(), every helper in helpers { helper.missing > 0 }
  claim every value, own in result.0 { are_helpers_with(value, own, lines, assumed) }
  claim are_helpers(result.1, lines, assumed)

  var by_value = Map<Size, List<Helper>>(), indifferent = List<Helper>()
  indifferent.reserve(helpers.size)
  for helper in helpers {
    invariant every value, own in by_value { are_helpers_with(value, own, lines, assumed) }

    if (helper.column_bits & bit_for(column)) != 0
        and lines[helper.row].first_where(
          number => index.column_number(number) == column and not assumed[number]
        ) is some(value) {
      by_value.get_or_insert(value, []).push(Helper { ..helper, missing: helper.missing - 1 })
    } else {
      indifferent.push(helper)
    }
  }

  (by_value, indifferent)
}
