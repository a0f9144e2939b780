// Chooses what to pull out of some lines next. A poor choice makes a longer rule but never a wrong
// one, since nesting.stet does the dividing itself.

import ./division { Division }
import ./divisors { Divisor, Group, divide_by }
import ./groups
import ./kernels
import ./line_index { LineIndex }
import ./lines { Line, are_below, lines_weight }
import ./weighing { plus, times }

// Scoring a group takes a division, so each round only scores the most promising.
const groups_per_round = 8

// `lines` are in order of size, and none absorbs another. `weights` has each part's
// `Effort.weight`, and the search tries to lower their total.
pub fn next_divisors(lines: [Line], weights: [i128]) -> List<Divisor> {
  proved require are_below(lines, weights.size)
  claim every divisor in result { divisor.is_below(weights.size) }

  index = LineIndex.new(lines)
  if index.rows.all((_, rows) => rows.size == 1) { return [] }
  if not kernels.common_parts(lines).is_empty() { return [:plain(kernels.without_common(lines))] }

  self_contained = groups.self_contained(index)
  if not self_contained.is_empty() { return self_contained.map(divisor_for) }

  var lightest: Choice? = none
  for group in groups.embedded(index, weights).first_items(groups_per_round) {
    keep_lighter(edit lightest, divisor_for(group), lines, weights)
  }

  for kernel in kernels.find(lines, weights) {
    keep_lighter(edit lightest, :plain(kernel.written_out(lines)), lines, weights)
  }

  best = lightest?.divisor else return []

  // The divisor was chosen for what it saves once it's written only once, so its quotient is pulled
  // out in the same round, before another choice can split it up.
  quotient = divide_by(best, lines).quotient
  if quotient.size > 1 { [best, :plain(kernels.without_common(quotient))] } else { [best] }
}

// A divisor, and what the lines would weigh once it's pulled out.
type Choice { divisor: Divisor, weight_left: i128 }

spec fn is_choice_below(choice: Choice?, count: Int) -> Bool {
  if choice is some(chosen) { chosen.divisor.is_below(count) } else { true }
}

// The earlier choice wins a tie.
fn keep_lighter(edit choice: Choice?, take divisor: Divisor, lines: [Line], weights: [i128]) {
  proved require are_below(lines, weights.size), divisor.is_below(weights.size)
  proved require is_choice_below(choice, weights.size)
  claim is_choice_below(choice, weights.size)

  weight_left = weight_after(lines, divisor, weights) else return
  if choice is some(chosen) and chosen.weight_left <= weight_left { return }
  choice = Choice { divisor, weight_left }
}

// "At least one of" and "all of" read better as an "or" and an "and".
fn divisor_for(group: Group) -> Divisor {
  claim every count: Int {
    if group.is_below(count) { result.is_below(count) }
  }

  if group.needed == 1 { return :plain(group.members.map(member => [member].list())) }
  if group.needed == group.members.size { return :plain([group.members]) }
  :group(group)
}

// What the lines would weigh with the quotient and the divisor written once each. It's none if
// nesting.stet would turn the divisor down: that first writes it beside each line of the quotient,
// which can weigh more than the lines did if many of a group's lines were absorbed.
fn weight_after(lines: [Line], divisor: Divisor, weights: [i128]) -> i128? {
  proved require are_below(lines, weights.size), divisor.is_below(weights.size)

  Division { quotient, remainder } = divide_by(divisor, lines)
  rest = plus(lines_weight(quotient, weights), lines_weight(remainder, weights))
  own = match divisor {
    :plain(divisor_lines) => lines_weight(divisor_lines, weights)
    :group(group) => group.members.sum(member => weights[member])
  }

  if quotient.is_empty() or plus(rest, times(own, quotient.size)) > lines_weight(lines, weights) {
    return none
  }

  plus(rest, own)
}
