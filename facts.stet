// What the user can say about their conditions, and when that's refused.

import ./fact_index { FactIndex }
import ./tables { SameText, has_same_text }

// Exactly one of a column's values holds. A scale's steps go from lowest to highest, and each
// implies all the lower ones. It may be that no step holds.
pub type Fact<C: Owned> = column(List<C>) | scale(List<C>)

// A fact lists fewer than two conditions.
pub data ShortFact {}

pub ShortFact is Shown {
  fn text(self) -> Text { "a column or a scale lists fewer than two conditions" }
}

// The condition with this text is listed twice, in one fact or in two. If several are, it's the
// first of their texts in byte order.
pub data ListedTwice { text: Text }

pub ListedTwice is Shown {
  fn text(self) -> Text { "the facts list \"{@text}\" twice" }
}

pub fn check_facts<C: Key + Copy + Owned + Shown>(facts: [Fact<C>], lines: [List<C>])
    fails SameText | ShortFact | ListedTwice {
  lists = facts.map(fact => listed(fact))
  conditions = tables.in_text_order(lines + lists)
  if lists.any(list => list.size < 2) { fail ShortFact {} }

  var counts = Map<C, Int>()
  for condition in lists.flatten() { counts.increment(condition) }
  if conditions.first_where(each => counts.get(each) is some(count) and count > 1) is some(twice) {
    fail ListedTwice { text: "{twice}" }
  }
}

pub fn listed<C: Copy + Owned>(fact: Fact<C>) -> List<C> {
  match fact {
    :column(conditions) | :scale(conditions) => conditions
  }
}

// Numbers the facts by their conditions' positions. The index doesn't depend on the order of the
// facts, or of a column's values.
pub fn index_of<C: Key + Copy + Owned>(facts: [Fact<C>], conditions: [C]) -> FactIndex {
  columns = facts.filter_map(fact => if fact is :column(values) { copy values } else { none })
  scales = facts.filter_map(fact => if fact is :scale(steps) { steps } else { none })
  positions = tables.positions_of(conditions)
  FactIndex.new(
    tables.numbered(columns, conditions),
    tables.ascending(scales.map(steps => steps.map(step => positions[step]))),
    conditions.size,
  )
}
