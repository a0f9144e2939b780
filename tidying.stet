// Takes out of a rule what the facts make needless among each group's own parts. Each change only
// removes conditions, so a rule that's changed is always easier to read.

import ./building { constant }
import ./fact_index { FactIndex }
import ./rules { Rule }

// The rule may have "always" and "never" among its parts, and the result doesn't.
pub fn tidied(rule: Rule<Size>, index: FactIndex) -> Rule<Size> {
  match rule {
    :condition(_) => rule
    :all_of(parts) => tidy_group(parts.size, tidied_parts(parts, index), index)
    :any_of(parts) => tidy_group(1, tidied_parts(parts, index), index)
    :at_least(needed, parts) => tidy_group(needed, tidied_parts(parts, index), index)
  }
}

fn tidied_parts(parts: [Rule<Size>], index: FactIndex) -> List<Rule<Size>> {
  parts.map(part => tidied(part, index))
}

// At least `needed` of `parts`.
fn tidy_group(needed: Size, parts: [Rule<Size>], index: FactIndex) -> Rule<Size> {
  open = parts.filter(part => part is not :all_of([]) | :any_of([]))
  missing = needed - parts.count(part => part is :all_of([]))

  if missing <= 0 { return constant(true) }
  if missing > open.size { return constant(false) }
  if missing == open.size { return tidy_and(open, index) }
  if missing == 1 { return tidy_or(open, index) }
  :at_least(missing, open)
}

fn tidy_and(parts: [Rule<Size>], index: FactIndex) -> Rule<Size> {
  joined = building.all_of(parts)
  :all_of(factors) = joined else return joined
  if index.has_clash(own_conditions(factors)) { return constant(false) }

  var strongest = List<Rule<Size>>()
  for factor in factors {
    if strongest.any(other => implies(other, factor, index)) { continue }
    strongest.retain(other => not implies(factor, other, index))
    strongest.push(factor)
  }

  building.all_of(strongest)
}

fn tidy_or(parts: [Rule<Size>], index: FactIndex) -> Rule<Size> {
  joined = building.any_of(parts)
  :any_of(sides) = joined else return joined
  if index.has_whole_column(own_conditions(sides)) { return constant(true) }

  var weakest = List<Rule<Size>>()
  for side in sides {
    if weakest.any(other => implies(side, other, index)) { continue }
    weakest.retain(other => not implies(other, side, index))
    weakest.push(side)
  }

  building.any_of(weakest)
}

// The parts that are single conditions.
fn own_conditions(parts: [Rule<Size>]) -> List<Size> {
  parts.filter_map(part => if part is :condition(number) { number } else { none })
}

// It doesn't look inside a group.
fn implies(first: Rule<Size>, second: Rule<Size>, index: FactIndex) -> Bool {
  if first is :condition(one) and second is :condition(other) {
    index.implies(one, other)
  } else {
    first == second
  }
}
