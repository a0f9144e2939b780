// Whether one part of a group implies another, going by the parts as they're written.

import ./building { is_within }
import ./fact_index { FactIndex }
import ./lines { is_below }
import ./repeats { repeats_in }
import ./rules { Rule, is_met_in, mentions, mentions_in }
import ./sameness { has_same, is_same, names_in }

// Whether `first` is `second`, a higher step of its scale, an "and" that adds to it, or an "or"
// that it adds to. Both have been tidied.
//
// `may_be_related` has to allow for each way that this can be true of two sides of an "or".
pub fn implies(first: Rule<Size>, second: Rule<Size>, index: FactIndex) -> Bool {
  proved require is_below(mentions(first), index.count()), is_below(mentions(second), index.count())
  claim every case: List<Size> {
    if result and index.allows(case) and is_met_in(first, case) { is_met_in(second, case) }
  }

  if first is :condition(one) and second is :condition(other) {
    index.implies(one, other)
  } else if first is :all_of(factors) and second is :all_of(fewer) {
    fewer.all(factor => has_same(factors, factor))
  } else if first is :any_of(fewer) and second is :any_of(sides) {
    fewer.all(side => has_same(sides, side))
  } else {
    is_same(first, second)
      or (first is :all_of(factors) and has_same(factors, second))
      or (second is :any_of(sides) and has_same(sides, first))
  }
}

// One side of an "or" can only imply another if both are steps, or if they share a factor.
// `repeated` has the names in each factor that's shared.
fn may_be_related(side: Rule<Size>, repeated: Set<List<Size>>, index: FactIndex) -> Bool {
  (side is :condition(number) and index.is_step(number))
    or factor_names(side).any(names => repeated.has(names))
}

fn factor_names(side: Rule<Size>) -> List<List<Size>> {
  if side is :all_of(factors) { factors.map(names_in) } else { [names_in(side)] }
}

// An "or" can have very many sides, and few that are worth comparing. This returns those, and then
// the sides that neither imply another nor follow from one.
pub fn split_by_relation(
  sides: [Rule<Size>],
  index: FactIndex,
) -> (List<Rule<Size>>, List<Rule<Size>>) {
  claim is_within(mentions_in(result.0) + mentions_in(result.1), mentions_in(sides))
  claim every side in sides { result.0.has(side) or result.1.has(side) }
  claim every side in result.0 + result.1 { sides.has(side) }

  repeated = repeats_in(sides.flat_map(factor_names))
  proof building.parts_split(sides, side => may_be_related(side, repeated, index))
  (
    sides.filter(side => may_be_related(side, repeated, index)),
    sides.filter(side => not may_be_related(side, repeated, index)),
  )
}
