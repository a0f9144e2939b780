// Turns numbered lines into a nested rule, by replacing one divisor after another with a new part
// that stands for it.

import ./building { cost_at, price_at }
import ./division { Division }
import ./divisors { Divisor, divide_by, size_of }
import ./effort { Effort, effort_at }
import ./groups
import ./kernels
import ./lines {
  Line, all_hold, any_holds, are_below, is_below, line_cost, lines_cost, mention_count,
  shortest_first, total_cost, total_size, without_absorbed,
}
import ./rules { Rule, is_met_in, mentions }
import ./search

// The rule that each number in a line stands for, with its cost and its weight in the search. The
// first parts are the conditions themselves, whose costs are also in `prices`.
type Parts {
  prices: List<u32>,
  rules: List<Frozen<Rule<Size>>> = [],
  costs: List<Int> = [],
  weights: List<i128> = [],
}
  claim @costs.size == @rules.size and @weights.size == @rules.size
  claim every rule in @rules { is_priced(rule, @prices) }
  claim every at, rule in @rules { @costs[at] == cost_at(rule, @prices) }
  claim every cost in @costs { cost >= 0 }

pub spec fn is_priced(rule: Rule<Size>, prices: [u32]) -> Bool {
  is_below(mentions(rule), prices.size)
}

// Whether each part is true, in a case that's given as a list of the conditions that are.
spec fn Parts.truths_in(self, case: [Size]) -> [Bool] { @rules.map(rule => is_met_in(rule, case)) }

// `prices` has the reading cost of each condition that the lines name. No line absorbs another.
pub fn nest_lines(lines: [Line], prices: [u32]) -> Rule<Size> {
  proved require are_below(lines, prices.size)
  claim is_priced(result, prices)
  claim cost_at(result, prices) <= lines.sum(line => line.sum(number => price_at(number, prices)))
  claim every case: List<Size> {
    is_met_in(result, case) == any line in lines {
      every number in line { number < prices.size and case.has(number) }
    }
  }

  var parts = Parts { prices }
  for number in 0..prices.size {
    invariant parts.rules.size == number and parts.prices == prices
    invariant every at, rule in parts.rules { rule is :condition(named) and named == at }

    _ = parts.add(:condition(number))
  }

  prove every line in lines {
    line_cost(line, parts.costs) == line.sum(number => price_at(number, prices))
  }

  // So far the parts are just the conditions. Without this step, a fresh search loses the proof.
  prove every case: List<Size> {
    every line in lines {
      all_hold(line, parts.truths_in(case))
        == every number in line { number < prices.size and case.has(number) }
    }
  }

  nested = nest_table(shortest_first(lines), parts)
  building.in_reading_order(nested)
}

// The search is greedy, and can break up a lone "any two of these four" for a saving that turns out
// to be smaller. So its rule is compared with the plain one: the parts that every line has, and
// either the group or the rule for the other lines.
//
// It takes the same lines as `nest`. Comparing there, for every divisor, would double the work at
// each level of nesting.
fn nest_table(lines: [Line], parts: Parts) -> Rule<Size> {
  proved require are_below(lines, parts.rules.size)
  decreases lines.size
  claim is_priced(result, parts.prices)
  claim cost_at(result, parts.prices) <= total_cost(lines, parts.costs)
  claim every case: List<Size> {
    is_met_in(result, case) == any_holds(lines, parts.truths_in(case))
  }

  searched = nest(lines, parts)
  varying = kernels.without_common(lines)
  group = groups.lone_two_of_four(varying) else return searched

  Division { quotient, remainder } = divide_by(:group(group), varying)

  // The remainder has six lines fewer. Like the check in `nest`, this keeps a slip in the search
  // from making the nesting endless.
  if remainder.size >= lines.size { return searched }

  group_rule = rule_for(:group(group), parts)
  with_group = building.all_of([parts.written_out(quotient), group_rule])

  // allow(deep-input): going deeper again takes a part that the other lines all share, so the depth
  // is at most about the square root of the table's size.
  either = building.any_of([with_group, nest_table(remainder, parts)])
  plain = building.all_of([parts.line_rule(kernels.common_parts(lines)), either])
  if parts.rank(searched, group_rule) <= parts.rank(plain, group_rule) { searched } else { plain }
}

// The lines are in order of size, and none absorbs another.
fn nest(given: [Line], given_parts: Parts) -> Rule<Size> {
  proved require are_below(given, given_parts.rules.size)
  decreases (total_size(given), 0)
  claim terminates
  claim is_priced(result, given_parts.prices)
  claim cost_at(result, given_parts.prices) <= total_cost(given, given_parts.costs)
  claim every case: List<Size> {
    is_met_in(result, case) == any_holds(given, given_parts.truths_in(case))
  }

  var lines = copy given, parts = copy given_parts
  loop {
    decreases total_size(lines)

    // So a divisor that's smaller than the lines is also smaller than those that were given.
    invariant total_size(lines) <= total_size(given)

    // No round raises the cost of the lines, or changes what they accept.
    invariant parts.prices == given_parts.prices
      and total_cost(lines, parts.costs) <= total_cost(given, given_parts.costs)
    invariant every case: List<Size> {
      any_holds(lines, parts.truths_in(case)) == any_holds(given, given_parts.truths_in(case))
    }

    size = mention_count(lines)
    divisors = search.next_divisors(lines, parts.weights)
    for divisor in divisors {
      invariant are_below(lines, parts.rules.size)
        and every each in divisors { each.is_below(parts.rules.size) }

      // The search only proposes divisors that are smaller than the lines. Checking that here means
      // that nesting ends whatever it proposes.
      if divisor.size_to_nest() >= size { continue }

      // allow(deep-input): a divisor that gets nested either has shorter lines than these, or
      // repeats no part and so needs no nesting.
      pull_out(divisor, edit lines, edit parts)
    }

    if mention_count(lines) >= size { return parts.written_out(lines) }
  }
}

// Rewrites quotient × divisor + remainder as quotient × a new part + remainder, unless that would
// cost more to read.
fn pull_out(divisor: Divisor, edit lines: List<Line>, edit parts: Parts) {
  proved require are_below(lines, parts.rules.size), divisor.is_below(parts.rules.size)
  decreases (size_of(divisor), 2)
  claim parts.prices == old parts.prices
  claim parts.rules.size > old parts.rules.size and are_below(lines, parts.rules.size)
  claim total_cost(lines, parts.costs) <= total_cost(old lines, old parts.costs)
  claim every case: List<Size> {
    any_holds(lines, parts.truths_in(case)) == any_holds(old lines, (old parts).truths_in(case))
  }

  spec before = parts

  shorter = parts.substitute(divide_by(divisor, lines), rule_for(divisor, parts))

  prove every line in lines {
    line_cost(line, parts.costs) == line_cost(line, before.costs)
  }

  if lines_cost(shorter, parts.costs) <= lines_cost(lines, parts.costs) {
    lines = shortest_first(shorter)
  }
}

fn rule_for(divisor: Divisor, parts: Parts) -> Rule<Size> {
  proved require divisor.is_below(parts.rules.size)
  decreases (size_of(divisor), 1)
  claim is_priced(result, parts.prices)
  claim every case: List<Size> {
    is_met_in(result, case) == divisor.holds(parts.truths_in(case))
  }

  match divisor {
    :plain(lines) => nest(without_absorbed(lines), parts)
    :group(group) => :at_least(group.needed, parts.rules_of(group.members))
  }
}

// Adds `rule` as a part, and returns the lines of quotient × that part + remainder.
fn Parts.substitute(edit self, division: Division, rule: Rule<Size>) -> List<Line> {
  proved require division.is_below(@rules.size), is_priced(rule, @prices)
  claim are_below(result, @rules.size)
  claim (old @costs).is_prefix_of(@costs)
  claim @prices == old @prices
    and @rules.size == old @rules.size + 1
    and (old @rules).is_prefix_of(@rules)
  claim every case: List<Size> {
    any_holds(result, @truths_in(case))
      == division.holds(is_met_in(rule, case), (old self).truths_in(case))
  }

  part = @add(rule)
  division.quotient.map(line => line + [part]) + division.remainder
}

// Returns the new part's number, which is higher than any other.
fn Parts.add(edit self, take rule: Rule<Size>) -> Size {
  proved require is_priced(rule, @prices)
  claim (old @costs).is_prefix_of(@costs)
  claim result == old @rules.size and @prices == old @prices
  claim @rules.size == result + 1 and (old @rules).is_prefix_of(@rules) and @rules[result] == rule
  claim every case: List<Size> {
    @truths_in(case) == (old self).truths_in(case) + [is_met_in(rule, case)]
  }

  effort = effort_at(rule, @prices)
  @costs.push(effort.cost)
  @weights.push(effort.weight())
  @rules.push(Frozen.of(rule))
  @rules.size - 1
}

// Lower is better. Of two rules that are as easy to read, one that has `group` whole comes first.
fn Parts.rank(self, rule: Rule<Size>, group: Rule<Size>) -> (Effort, Bool) {
  proved require is_priced(rule, @prices)
  claim result.0.cost == cost_at(rule, @prices)

  (effort_at(rule, @prices), not contains(rule, group))
}

fn contains(rule: Rule<Size>, wanted: Rule<Size>) -> Bool {
  rule == wanted or match rule {
    :condition(_) => false
    :all_of(parts) | :any_of(parts) | :at_least(_, parts) =>
      parts.any(part => contains(part, wanted))
  }
}

fn Parts.written_out(self, lines: [Line]) -> Rule<Size> {
  proved require are_below(lines, @rules.size)
  claim is_priced(result, @prices)
  claim cost_at(result, @prices) == total_cost(lines, @costs)
  claim every case: List<Size> {
    is_met_in(result, case) == any_holds(lines, @truths_in(case))
  }

  sides = lines.map(line => @line_rule(line))
  building.any_of(sides)
}

fn Parts.line_rule(self, line: Line) -> Rule<Size> {
  proved require is_below(line, @rules.size)
  claim is_priced(result, @prices)
  claim cost_at(result, @prices) == line_cost(line, @costs)
  claim every case: List<Size> { is_met_in(result, case) == all_hold(line, @truths_in(case)) }

  factors = @rules_of(line)
  proof building.costs_add_up(factors, @prices)
  building.all_of(factors)
}

fn Parts.rules_of(self, line: [Size]) -> List<Rule<Size>> {
  proved require is_below(line, @rules.size)
  claim result.size == line.size
  claim every at, part in line { part < @rules.size and result[at] == @rules[part] }

  line.map(part => @rules[part])
}
