// The nested rule: what it accepts, what it costs to read, and how it's shown.

part proofs/rules

import ./quoting { has_no_controls }

// A nested rule over conditions of type C. An empty all_of always holds, and an empty any_of never
// does.
pub type Rule<C: Owned> =
  | condition(C)
  | all_of(List<Rule<C>>)
  | any_of(List<Rule<C>>)
  | at_least(Size, List<Rule<C>>)

// What a rule means, for the claims.
pub spec fn is_met<C: Owned>(rule: Rule<C>, holds: fn(C) -> Bool) -> Bool {
  match rule {
    :condition(condition) => holds(condition)
    :all_of(parts) => every part in parts { is_met(part, holds) }
    :any_of(parts) => any part in parts { is_met(part, holds) }
    :at_least(needed, parts) => parts.count(part => is_met(part, holds)) >= needed
  }
}

// The same, for a case that's given as a list of the conditions that are true.
pub spec fn is_met_in<C: Equal + Owned>(rule: Rule<C>, case: [C]) -> Bool {
  is_met(rule, condition => case.has(condition))
}

// What someone reads in a rule, for the claims.
pub spec fn mentions<C: Copy + Owned>(rule: Rule<C>) -> [C] {
  match rule {
    :condition(condition) => [condition]
    :all_of(parts) | :any_of(parts) | :at_least(_, parts) => parts.flat_map(part => mentions(part))
  }
}

pub spec fn mentions_in<C: Copy + Owned>(parts: [Rule<C>]) -> [C] {
  parts.flat_map(part => mentions(part))
}

// Whether the rule accepts a case. `holds` says which conditions are true in that case.
pub fn Rule.accepts(self, holds: fn(C) -> Bool) -> Bool {
  claim result == is_met(self, holds)
  claim terminates
  claim never panics except ["deep recursion"]

  match self {
    :condition(condition) => holds(condition)
    :all_of(parts) => count_accepting(parts, holds) == parts.size
    :any_of(parts) => count_accepting(parts, holds) > 0
    :at_least(needed, parts) => count_accepting(parts, holds) >= needed
  }
}

fn count_accepting<C: Owned>(parts: [Rule<C>], holds: fn(C) -> Bool) -> Int {
  claim result == parts.count(part => is_met(part, holds))

  var count = 0
  for part in parts {
    if part.accepts(holds) { count += 1 }
  }

  count
}

// The cost of reading the rule, which counts a condition each time that it appears.
pub fn Rule.cost<C: Copy + Owned>(self, cost_of: fn(C) -> u32) -> Int {
  claim result == mentions(self).sum(condition => Int(cost_of(condition)))
  claim terminates
  claim never panics except ["deep recursion", prelude.Slice.sum]

  @conditions().sum(condition => Int(cost_of(condition)))
}

// The rule's conditions in the order that they're read, each as often as it appears.
pub fn Rule.conditions<C: Copy + Owned>(self) -> List<C> {
  claim identical(result, mentions(self))
  claim terminates
  claim never panics except ["deep recursion"]

  match self {
    :condition(condition) => [condition]
    :all_of(parts) | :any_of(parts) | :at_least(_, parts) => {
      var found = List<C>()
      for at, part in parts {
        invariant identical(found, mentions_in(parts[..at]))

        found.append(part.conditions())
      }

      found
    }
  }
}

// The rule on one line, as in `member and (adult or at least 2 of (a, b, c))`.
pub Rule<C: Owned + Shown> is Shown {
  fn text(self) -> Text {
    claim has_no_controls(result)  // So no text can start a second line.
    claim terminates
    claim never panics except ["deep recursion"]

    one_line(self)
  }
}

fn one_line<C: Owned + Shown>(rule: Rule<C>) -> Text {
  claim has_no_controls(result)

  match rule {
    :condition(condition) => quoting.for_one_line("{condition}")
    :all_of([]) => "always"
    :any_of([]) => "never"
    :all_of(parts) => joined(parts.map(operand), " and ")
    :any_of(parts) => joined(parts.map(operand), " or ")
    :at_least(needed, parts) => "{at_least(needed)} ({members(parts)})"
  }
}

fn members<C: Owned + Shown>(parts: [Rule<C>]) -> Text {
  claim has_no_controls(result)

  joined(parts.map(one_line), ", ")
}

fn at_least(needed: Size) -> Text {
  claim has_no_controls(result)

  words = "at least {needed} of"
  proof quoting.ascii_has_no_controls(words)
  words
}

fn joined(texts: [Text], separator: Str) -> Text {
  proved require has_no_controls(separator), every text in texts { has_no_controls(text) }
  claim has_no_controls(result)

  proof quoting.joining_adds_no_controls(texts.map(text => text.bytes), separator)
  texts.join(separator)
}

// A nested "and" or "or" always gets parentheses, so a reviewer needn't know which binds tighter.
fn operand<C: Owned + Shown>(rule: Rule<C>) -> Text {
  claim has_no_controls(result)

  match rule {
    :all_of(parts) | :any_of(parts) if parts.size > 1 => "({one_line(rule)})"
    else => one_line(rule)
  }
}

// The rule as an indented list with a line for each condition. It has no final newline.
pub fn Rule.outline<C: Owned + Shown>(self) -> Text {
  claim terminates
  claim never panics except ["deep recursion"]

  match self {
    :condition(condition) => quoting.for_outline("{condition}")
    :all_of([]) => "always"
    :any_of([]) => "never"
    :all_of(parts) => "all of:{items(parts)}"
    :any_of(parts) => "any of:{items(parts)}"
    :at_least(needed, parts) => "{at_least(needed)}:{items(parts)}"
  }
}

fn items<C: Owned + Shown>(parts: [Rule<C>]) -> Text {
  parts.map(part => "\n- {part.outline().replace("\n", "\n  ")}").join("")
}

// Like `outline`, but a group of single conditions goes on one line, as in `- any of: AT, BE, DE`,
// if that line has no more than `width` code points.
pub fn Rule.short_outline<C: Owned + Shown>(self, width: Size) -> Text {
  claim line_feeds(result) + 1 == line_count(self, 0, width)
  claim terminates
  claim never panics except ["deep recursion"]

  lines = short_lines(self, "", width)
  proof joining_adds_line_feeds(lines.map(line => line.bytes))
  lines.join("\n")
}

// `margin` is the indent and the dash before the first line. It's empty for the whole rule.
fn short_lines<C: Owned + Shown>(rule: Rule<C>, margin: Str, width: Size) -> List<Text> {
  proved require has_no_controls(margin)
  claim every line in result { has_no_controls(line) }
  claim result.size == line_count(rule, margin.char_count(), width)

  match rule {
    :condition(condition) => [margin + quoting.for_short_outline("{condition}")]
    :all_of([]) => ["{margin}always"]
    :any_of([]) => ["{margin}never"]
    :all_of(parts) => group_lines("all of:", parts, margin, width)
    :any_of(parts) => group_lines("any of:", parts, margin, width)
    :at_least(needed, parts) => group_lines("{at_least(needed)}:", parts, margin, width)
  }
}

fn group_lines<C: Owned + Shown>(
  heading: Str,
  parts: [Rule<C>],
  margin: Str,
  width: Size,
) -> List<Text> {
  proved require has_no_controls(heading), has_no_controls(margin)
  claim every line in result { has_no_controls(line) }

  // A group that's put on one line never runs past the width.
  claim if not parts.is_empty() and result is [line] { line.char_count() <= width }

  claim result.size
    == if plain_list(parts) is some(list)
        and margin.char_count() + heading.char_count() + 1 + list.char_count() <= width {
          1
        } else {
          1 + parts.sum(part => line_count(part, margin.char_count() + 2, width))
        }

  if plain_list(parts) is some(list) {
    line = "{margin}{heading} {list}"
    proof char_counts_add_up(margin, heading)
    proof char_counts_add_up(margin.bytes + heading.bytes, " ")
    proof char_counts_add_up(margin.bytes + heading.bytes + " ", list)
    prove line.char_count() == margin.char_count() + heading.char_count() + 1 + list.char_count()
    if line.char_count() <= width { return [line] }
  }

  inner = if margin.is_empty() { "- " } else { "  {margin}" }
  var lines: List<Text> = ["{margin}{heading}"]
  proof char_counts_add_up("  ", margin)
  prove inner.char_count() == margin.char_count() + 2
  for at, part in parts {
    invariant lines.size
      == 1 + parts[..at].sum(done => line_count(done, margin.char_count() + 2, width))

    lines.append(short_lines(part, inner, width))
  }

  lines
}

// The parts with commas between them, or none if they don't make a plain group.
fn plain_list<C: Owned + Shown>(parts: [Rule<C>]) -> Text? {
  claim if result is some(list) { has_no_controls(list) }

  if parts.is_empty() { return none }

  var texts = List<Text>()
  for part in parts {
    :condition(condition) = part else return none
    texts.push(quoting.for_plain_list("{condition}"))
  }

  joined(texts, ", ")
}
