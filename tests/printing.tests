// A reviewer only sees a rule's text, and the proofs say nothing of that. So these read each way of
// printing back into a rule, which has to be the one that was printed.

import factoring { Rule, factor }
import random

import ./nested_rules { lines_of, random_rule }

fn drawn_rule(seed: u64) -> Rule<Int> {
  var rng = random.new(seed)
  conditions = List.filled_by(1 + rng.below(14), at => at % 11)
  factor(lines_of(random_rule(conditions, edit rng)), _ => 1)
}

fn number(word: Str) -> Size { word.to_int() else panic("a number was expected") }

fn read_outline(text: Str) -> Rule<Int> {
  pieces = text.split_text("\n- ").list()
  parts = pieces[1..].map(item => read_outline(item.replace("\n  ", "\n")))
  match pieces[0].words().list() {
    ["all", "of:"] => :all_of(parts)
    ["any", "of:"] => :any_of(parts)
    ["at", "least", needed, "of:"] => :at_least(number(needed), parts)
    else => :condition(number(text))
  }
}

// Splits at each `separator` that's outside all parentheses.
fn split_outside(text: Str, separator: Str) -> List<Text> {
  var pieces = List<Text>(), piece = ""
  for each in text.split_text(separator) {
    piece.add(each)
    if piece.count("(") == piece.count(")") {
      pieces.push(replace(edit piece, ""))
    } else {
      piece.add(separator)
    }
  }

  pieces
}

fn unwrapped(text: Str) -> Str {
  text.strip_prefix("(")?.strip_suffix(")") else panic("parentheses were expected")
}

fn read_line(text: Str) -> Rule<Int> {
  (factors, sides) = (split_outside(text, " and "), split_outside(text, " or "))

  // Nobody should have to know which binds tighter.
  expect factors.size == 1 or sides.size == 1
  if factors.size > 1 { return :all_of(factors.map(part => read_line(part))) }
  if sides.size > 1 { return :any_of(sides.map(part => read_line(part))) }
  if text.starts_with("(") { return read_line(unwrapped(text)) }

  group = text.strip_prefix("at least ") else return :condition(number(text))
  (needed, rest) = group.cut_text(" of ")
  members = split_outside(unwrapped(rest else panic("members were expected")), ", ")
  :at_least(number(needed), members.map(member => read_line(member)))
}

test "an outline reads back as its rule" (seed: u64) {
  rule = drawn_rule(seed)
  expect read_outline(rule.outline()) == rule
}

test "a rule on one line reads back as itself" (seed: u64) {
  rule = drawn_rule(seed)
  expect read_line("{rule}") == rule
}
