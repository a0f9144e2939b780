// The nested rule: what it accepts, what it costs to read, and how it's shown.

// A nested rule over conditions of type C. An empty all_of always holds, and an empty any_of never
// does.
pub type Rule<C: Owned> =
  | condition(C)
  | all_of(List<Rule<C>>)
  | any_of(List<Rule<C>>)
  | at_least(Size, List<Rule<C>>)

// Whether the rule accepts a case. `holds` says which conditions are true in that case.
pub fn Rule.accepts(self, holds: fn(C) -> Bool) -> Bool {
  match self {
    :condition(condition) => holds(condition)
    :all_of(parts) => parts.all(part => part.accepts(holds))
    :any_of(parts) => parts.any(part => part.accepts(holds))
    :at_least(needed, parts) => parts.count(part => part.accepts(holds)) >= needed
  }
}

// The cost of reading the rule, which counts a condition each time that it appears.
pub fn Rule.cost(self, cost_of: fn(C) -> u32) -> Int {
  match self {
    :condition(condition) => cost_of(condition)
    :all_of(parts) | :any_of(parts) | :at_least(_, parts) => parts.sum(part => part.cost(cost_of))
  }
}

// The rule's conditions in the order that they're read, each as often as it appears.
pub fn Rule.conditions<C: Copy + Owned>(self) -> List<C> {
  match self {
    :condition(condition) => [condition]
    :all_of(parts) | :any_of(parts) | :at_least(_, parts) =>
      parts.flat_map(part => part.conditions())
  }
}

// Joins parts by "and", without an "and" inside another or a group of one.
pub fn all_of<C: Copy + Owned>(parts: [Rule<C>]) -> Rule<C> {
  var flat = List<Rule<C>>()
  for part in parts {
    if part is :all_of(inner) { flat.extend(inner) } else { flat.push(part) }
  }

  if flat is [only] { only } else { :all_of(flat) }
}

// Joins parts by "or", without an "or" inside another or a group of one.
pub fn any_of<C: Copy + Owned>(parts: [Rule<C>]) -> Rule<C> {
  var flat = List<Rule<C>>()
  for part in parts {
    if part is :any_of(inner) { flat.extend(inner) } else { flat.push(part) }
  }

  if flat is [only] { only } else { :any_of(flat) }
}

// Replaces each number by the condition at that position, and puts each group's short parts first.
pub fn labeled<C: Copy + Owned>(rule: Rule<Size>, conditions: [C]) -> Rule<C> {
  match rule {
    :condition(number) => :condition(conditions[number])
    :all_of(parts) => :all_of(labeled_parts(parts, conditions))
    :any_of(parts) => :any_of(labeled_parts(parts, conditions))
    :at_least(needed, parts) => :at_least(needed, labeled_parts(parts, conditions))
  }
}

fn labeled_parts<C: Copy + Owned>(parts: [Rule<Size>], conditions: [C]) -> List<Rule<C>> {
  parts.sorted_by(reading_order).map(part => labeled(part, conditions))
}

fn reading_order(rule: Rule<Size>) -> (Size, List<Size>) {
  numbers = rule.conditions()
  (numbers.size, numbers)
}

// The rule on one line, as in `member and (adult or at least 2 of (a, b, c))`.
pub Rule<C: Owned + Shown> is Shown {
  fn text(self) -> Text { one_line(self) }
}

fn one_line<C: Owned + Shown>(rule: Rule<C>) -> Text {
  match rule {
    :condition(condition) => "{condition}"
    :all_of([]) => "always"
    :any_of([]) => "never"
    :all_of(parts) => parts.map(operand).join(" and ")
    :any_of(parts) => parts.map(operand).join(" or ")
    :at_least(needed, parts) => "at least {needed} of ({parts.map(one_line).join(", ")})"
  }
}

// A nested "and" or "or" always gets parentheses, so a reviewer needn't know which binds tighter.
fn operand<C: Owned + Shown>(rule: Rule<C>) -> Text {
  match rule {
    :all_of(parts) | :any_of(parts) if parts.size > 1 => "({one_line(rule)})"
    else => one_line(rule)
  }
}

// The rule as an indented list with an item for each condition. It has no final newline.
pub fn Rule.outline<C: Owned + Shown>(self) -> Text {
  match self {
    :condition(condition) => "{condition}"
    :all_of([]) => "always"
    :any_of([]) => "never"
    :all_of(parts) => "all of:{items(parts)}"
    :any_of(parts) => "any of:{items(parts)}"
    :at_least(needed, parts) => "at least {needed} of:{items(parts)}"
  }
}

fn items<C: Owned + Shown>(parts: [Rule<C>]) -> Text {
  parts.map(part => "\n- {part.outline().replace("\n", "\n  ")}").join("")
}
