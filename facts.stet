// What the user can say about their conditions, and when that's refused.

part proofs/facts

import ./building { are_labels, is_same_case }
import ./fact_index { FactIndex, are_separate, keeps_column, keeps_scale }
import ./lines { Line, asks_for_all, is_ascending }
import ./repeats { repeats_in }
import ./tables { SameText, are_numbered, is_numbered, is_used }

// Exactly one of a column's values holds. A scale's steps go from lowest to highest, and each
// implies all the lower ones. It may be that no step holds.
pub type Fact<C: Owned> = column(List<C>) | scale(List<C>)

// A fact lists fewer than two conditions.
pub data ShortFact {}

pub ShortFact is Shown {
  fn text(self) -> Text { "a column or a scale lists fewer than two conditions" }
}

// The condition with this text is listed twice, in one fact or in two. If several are, it's the
// first of their texts in byte order.
pub data ListedTwice { text: Text }

pub ListedTwice is Shown {
  fn text(self) -> Text { "the facts list \"{@text}\" twice" }
}

pub fn check_facts<C: Key + Copy + Owned + Shown>(facts: [Fact<C>], lines: [List<C>])
    fails SameText | ShortFact | ListedTwice {
  claim (fails SameText) == has_same_text(lines, facts)
  claim (fails ShortFact) == (not has_same_text(lines, facts) and has_short_fact(facts))
  claim fails == are_refused(lines, facts)

  lists = facts.map(fact => listed(fact))
  conditions = all_conditions(lines, facts)
  if lists.any(list => list.size < 2) { fail ShortFact {} }

  repeated = repeats_in(lists.flatten())
  proof listings_add_up(lists, facts)
  if conditions.first_where(condition => repeated.has(condition)) is some(first) {
    fail ListedTwice { text: "{first}" }
  }
}

// Whether some fact names a condition in the lines.
pub fn bear_on<C: Key + Copy + Owned>(facts: [Fact<C>], lines: [List<C>]) -> Bool {
  claim result == any condition: C { is_listed(condition, facts) and is_used(condition, lines) }

  used = Set.of(lines.flatten())
  facts.any(fact => listed(fact).any(condition => used.has(condition)))
}

// The conditions of both the lines and the facts, once each and in the order of their texts.
pub fn all_conditions<C: Key + Copy + Owned + Shown>(lines: [List<C>], facts: [Fact<C>]) -> List<C>
    fails SameText {
  claim fails == has_same_text(lines, facts)
  claim if succeeds { tables.is_in_text_order(result) }
  claim if succeeds {
    every condition: C {
      result.has(condition) == (is_used(condition, lines) or is_listed(condition, facts))
    }
  }

  tables.in_text_order(lines + facts.map(fact => listed(fact)))
}

fn listed<C: Copy + Owned>(fact: Fact<C>) -> List<C> {
  claim identical(result, listing(fact))

  match fact {
    :column(conditions) | :scale(conditions) => conditions
  }
}

// Numbers the facts by their conditions' positions. The index doesn't depend on the order of the
// facts, or of a column's values.
pub fn index_of<C: Key + Copy + Owned>(facts: [Fact<C>], conditions: [C]) -> FactIndex {
  proved require conditions.all_distinct(condition => condition)
  proved require every fact in facts {
    every condition in listing(fact) { conditions.has(condition) }
  }

  proved require not has_short_fact(facts), not has_repeat(facts)
  claim result.count() == conditions.size
  claim every case: List<C> {
    every numbers: List<Size> {
      if is_same_case(numbers, case, conditions) and is_possible(case, facts) {
        result.allows(numbers)
      }
    }
  }

  (columns, scales) = (columns_in(facts), scales_in(facts))
  proof no_repeat_means_separate(columns, scales, facts)

  numbered_columns = tables.numbered(columns, conditions)
  numbered_scales = numbered_in_order(scales, conditions)
  proof numbering_keeps_apart(numbered_columns, numbered_scales, columns, scales, conditions)
  prove every case: List<C> {
    every numbers: List<Size> {
      if is_same_case(numbers, case, conditions) and is_possible(case, facts) {
        (every values in numbered_columns { keeps_column(numbers, values) })
          and every steps in numbered_scales { keeps_scale(numbers, steps) }
      }
    }
  } by {
    columns_carry_over(numbers, case, numbered_columns, columns, conditions)

    // The scales carry over as the columns do.
    scales_carry_over(numbers, case, numbered_scales, scales, conditions)
  }

  FactIndex.new(numbered_columns, numbered_scales, conditions.size)
}

pub fn columns_in<C: Key + Copy + Owned>(facts: [Fact<C>]) -> List<List<C>> {
  claim every values in result {
    any fact in facts { fact is :column(own) and own == values }
  }

  claim every fact in facts {
    if fact is :column(values) { result.has(values) }
  }

  facts.filter_map(fact => if fact is :column(values) { copy values } else { none })
}

pub fn scales_in<C: Key + Copy + Owned>(facts: [Fact<C>]) -> List<List<C>> {
  claim every steps in result {
    any fact in facts { fact is :scale(own) and own == steps }
  }

  claim every fact in facts {
    if fact is :scale(steps) { result.has(steps) }
  }

  facts.filter_map(fact => if fact is :scale(steps) { copy steps } else { none })
}

// Like `tables.numbered`, but each scale keeps its order.
pub fn numbered_in_order<C: Key + Copy + Owned>(
  scales: [List<C>],
  conditions: [C],
) -> List<List<Size>> {
  proved require conditions.all_distinct(condition => condition)
  proved require every steps in scales { asks_for_all(conditions, steps) }
  claim are_numbered_in_order(result, scales, conditions)

  positions = tables.positions_of(conditions)
  numbered = scales.map(steps => steps.map(step => positions[step]))
  prove every at, steps in scales { are_labels(steps, numbered[at], conditions) }
  tables.ascending(numbered)
}

// The claims are written in terms of these definitions.

// The case, which is a list of the conditions that are true, keeps every fact.
pub spec fn is_possible<C: Equal + Owned>(case: [C], facts: [Fact<C>]) -> Bool {
  every fact in facts {
    match fact {
      :column(values) => keeps_column(case, values)
      :scale(steps) => keeps_scale(case, steps)
    }
  }
}

// The two lists have the same facts, if their order is ignored, and that of a column's values.
pub spec fn are_same_facts<C: Equal + Owned>(first: [Fact<C>], second: [Fact<C>]) -> Bool {
  (every fact in first {
    any other in second { is_same_fact(fact, other) }
  })
    and every fact in second {
      any other in first { is_same_fact(fact, other) }
    }
}

spec fn is_same_fact<C: Equal + Owned>(first: Fact<C>, second: Fact<C>) -> Bool {
  match first {
    :column(values) =>
      second is :column(others) and asks_for_all(values, others) and asks_for_all(others, values)
    :scale(steps) => second is :scale(others) and steps == others
  }
}

pub spec fn are_refused<C: Key + Owned + Shown>(lines: [List<C>], facts: [Fact<C>]) -> Bool {
  has_same_text(lines, facts) or has_short_fact(facts) or has_repeat(facts)
}

pub spec fn has_same_text<C: Key + Owned + Shown>(lines: [List<C>], facts: [Fact<C>]) -> Bool {
  any first: C {
    any second: C {
      (is_used(first, lines) or is_listed(first, facts))
        and (is_used(second, lines) or is_listed(second, facts))
        and first != second
        and "{first}" == "{second}"
    }
  }
}

pub spec fn has_short_fact<C: Owned>(facts: [Fact<C>]) -> Bool {
  any fact in facts { listing(fact).size < 2 }
}

pub spec fn has_repeat<C: Key + Owned>(facts: [Fact<C>]) -> Bool {
  any condition: C { times_listed(condition, facts) > 1 }
}

pub spec fn times_listed<C: Equal + Owned>(condition: C, facts: [Fact<C>]) -> Int {
  facts.sum(fact => listing(fact).count(each => each == condition))
}

pub spec fn is_listed<C: Equal + Owned>(condition: C, facts: [Fact<C>]) -> Bool {
  any fact in facts { listing(fact).has(condition) }
}

pub spec fn listing<C: Owned>(fact: Fact<C>) -> [C] {
  match fact {
    :column(conditions) | :scale(conditions) => conditions
  }
}

pub spec fn are_numbered_in_order<C: Equal>(
  numbered: [List<Size>],
  scales: [List<C>],
  conditions: [C],
) -> Bool {
  is_ascending(numbered)
    and (every numbers in numbered {
      any steps in scales { are_labels(steps, numbers, conditions) }
    })
    and every steps in scales {
      any numbers in numbered { are_labels(steps, numbers, conditions) }
    }
}
