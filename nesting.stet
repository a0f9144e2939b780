// Turns numbered lines into a nested rule, by replacing one divisor after another with a new part
// that stands for it.

import ./divisors { Divisor, divide_by }
import ./lines { Line, lines_cost, mention_count, shortest_first, without_absorbed }
import ./rules { Rule }
import ./search

// The rule that each number in a line stands for, with its cost and its weight in the search. The
// first parts are the conditions themselves, whose costs are also in `prices`.
type Parts {
  prices: List<u32>,
  rules: List<Frozen<Rule<Size>>> = [],
  costs: List<Int> = [],
  weights: List<i128> = [],
}

// `prices` has the reading cost of each condition that the lines name.
pub fn nest_lines(lines: [Line], prices: [u32]) -> Rule<Size> {
  var parts = Parts { prices }
  for number in 0..prices.size { _ = parts.add(:condition(number)) }
  nest(lines, parts)
}

fn nest(given: [Line], take given_parts: Parts) -> Rule<Size> {
  var lines = without_absorbed(given), parts = given_parts
  loop {
    mentions = mention_count(lines)
    for divisor in search.next_divisors(lines, parts.weights) {
      pull_out(divisor, edit lines, edit parts)
    }

    if mention_count(lines) >= mentions { return parts.written_out(lines) }
  }
}

// Rewrites quotient × divisor + remainder as quotient × a new part + remainder, unless that would
// cost more to read.
fn pull_out(divisor: Divisor, edit lines: List<Line>, edit parts: Parts) {
  division = divide_by(divisor, lines)
  part = parts.add(rule_for(divisor, parts))
  shorter = division.quotient.map(line => line + [part]) + division.remainder
  if lines_cost(shorter, parts.costs) <= lines_cost(lines, parts.costs) {
    lines = shortest_first(shorter)
  }
}

fn rule_for(divisor: Divisor, parts: Parts) -> Rule<Size> {
  match divisor {
    :plain(lines) => nest(lines, parts)
    :group(group) => :at_least(group.needed, parts.rules_of(group.members))
  }
}

// Returns the new part's number, which is higher than any other.
fn Parts.add(edit self, take rule: Rule<Size>) -> Size {
  cost = rule.cost(number => @prices[number])
  @costs.push(cost)
  @weights.push(search.weight(cost, rule.conditions().size))
  @rules.push(Frozen.of(rule))
  @rules.size - 1
}

fn Parts.written_out(self, lines: [Line]) -> Rule<Size> {
  rules.any_of(lines.map(line => rules.all_of(@rules_of(line))))
}

fn Parts.rules_of(self, line: [Size]) -> List<Rule<Size>> { line.map(part => @rules[part]) }
