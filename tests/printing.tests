// A reviewer only sees a rule's text, and the proofs say nothing of that. So these read each way of
// printing back into a rule, which has to be the one that was printed, whatever its conditions say.

import factoring { Rule, factor }
import random

import ./nested_rules { flattened, random_rule }

// What rules are printed with, and what could be mistaken for it.
const words: List<Text> = ["always", "never", "and", "or", "all of", "any of", "at least 2 of"]

const separators: List<Text> = [
  " ", " and ", " or ", ",", ", ", "(", ")", ":", "- ", "\n- ", "\n  ",
]

const headings: List<Text> = ["all of: ", "any of: ", "at least 2 of: "]
const controls: List<Text> = ["\n", "\r", "\t", "\u{0}", "\u{1b}", "\u{7f}", "\u{85}", "\u{2028}"]
const others: List<Text> = ["\"", "\\", "n", "x1b", "2", "é"]
const scraps = words + separators + headings + controls + others

fn misleading_texts(seed: u64) -> List<Text> {
  var rng = random.new(seed)
  List.filled_by(11, _ => {
    List.filled_by(rng.below(4), _ => scraps[rng.below(scraps.size)]).join("")
  })
}

// A rule with up to 11 different conditions. Any that `texts` has no text for are numbers.
fn drawn_rule(seed: u64, texts: [Text]) -> Rule<Text> {
  var rng = random.new(seed)
  conditions = List.filled_by(1 + rng.below(14), at => at % 11)
  lines = flattened(random_rule(conditions, edit rng))
  factor<Text>(lines.map(line => line.map(at => texts.get(at) else "{at}")), _ => 1)
}

fn number(word: Str) -> Size { word.to_int() else panic("a number was expected") }

fn next_char(edit rest: Str) -> Char { rest.next_char() else panic("a quote was left open") }

// Reads what follows a backslash.
fn read_escape(edit rest: Str) -> Char {
  match next_char(edit rest) {
    '"' => '"'
    '\\' => '\\'
    'n' => '\n'
    'r' => '\r'
    't' => '\t'
    'x' => {
      digits = "{next_char(edit rest)}{next_char(edit rest)}"
      Char(u8(digits.parse_digits(16) else panic("two digits were expected")))
    }
    'u' => {
      digits = List.filled_by(4, _ => "{next_char(edit rest)}").join("")
      code = digits.parse_digits(16) else panic("four digits were expected")
      Char.of(u32(code)) else panic("a character was expected")
    }
    else => panic("an escape was expected")
  }
}

// Reads what follows an opening quote, up to and including the closing one.
fn read_quoted(edit rest: Str) -> Text {
  var text = ""
  loop {
    char = next_char(edit rest)
    if char == '"' { return text }
    text.push_char(if char == '\\' { read_escape(edit rest) } else { char })
  }
}

fn read_condition(printed: Str) -> Rule<Text> {
  // A reader can't see an empty text, a space at either end, or a control character.
  expect not printed.is_empty() and printed == printed.trim()
  expect not printed.has_controls()
  expect not printed.contains("\u{2028}") and not printed.contains("\u{2029}")

  var rest = printed.strip_prefix("\"") else return :condition(printed)
  text = read_quoted(edit rest)
  expect rest == ""
  :condition(text)
}

fn read_outline(text: Str) -> Rule<Text> {
  if text == "always" { return :all_of([]) }
  if text == "never" { return :any_of([]) }

  pieces = text.split_text("\n- ").list()
  parts = pieces[1..].map(item => read_outline(item.replace("\n  ", "\n")))
  match pieces[0].words().list() {
    ["all", "of:"] => :all_of(parts)
    ["any", "of:"] => :any_of(parts)
    ["at", "least", needed, "of:"] => :at_least(number(needed), parts)
    else => read_condition(text)
  }
}

// The reader isn't told the width, since a reviewer isn't.
fn read_short_outline(text: Str) -> Rule<Text> {
  if text == "always" { return :all_of([]) }
  if text == "never" { return :any_of([]) }

  pieces = text.split_text("\n- ").list()
  var heading = pieces[0]
  var parts = pieces[1..].map(item => read_short_outline(item.replace("\n  ", "\n")))
  if heading.cut_text(": ") is (before, some(list)) and group_of("{before}:", []) is not none {
    expect parts.is_empty()
    heading = heading[..before.size + 1]
    parts = read_list(list)
  }

  group_of(heading, parts) else read_condition(text)
}

fn group_of(heading: Str, parts: [Rule<Text>]) -> Rule<Text>? {
  match heading.split(' ').list() {
    ["all", "of:"] => :all_of(parts)
    ["any", "of:"] => :any_of(parts)
    ["at", "least", needed, "of:"] => :at_least(try needed.to_int(), parts)
    else => none
  }
}

// Only a quote at the start of a condition opens a quoted text.
fn read_list(list: Str) -> List<Rule<Text>> {
  var rest = list
  if list.strip_prefix("\"") is some(inside) {
    rest = inside
    _ = read_quoted(edit rest)
  } else {
    rest = list[list.cut_text(", ").0.size..]
  }

  first = read_condition(list[..list.size - rest.size])
  if rest.is_empty() { return [first] }
  [first].list() + read_list(rest.strip_prefix(", ") else panic("a comma was expected"))
}

// Splits at each `separator` that's outside all parentheses and quotes.
fn split_outside(text: Str, separator: Str) -> List<Text> {
  var pieces = List<Text>(), start = 0, rest = text, depth = 0
  while not rest.is_empty() {
    if depth == 0 and rest.strip_prefix(separator) is some(after) {
      pieces.push(text[start..text.size - rest.size])
      start = text.size - after.size
      rest = after
      continue
    }

    match next_char(edit rest) {
      '(' => depth += 1
      ')' => depth -= 1
      '"' => _ = read_quoted(edit rest)
      else => {}
    }
  }

  pieces.push(text[start..])
  pieces
}

fn unwrapped(text: Str) -> Str {
  text.strip_prefix("(")?.strip_suffix(")") else panic("parentheses were expected")
}

fn read_line(text: Str) -> Rule<Text> {
  if text == "always" { return :all_of([]) }
  if text == "never" { return :any_of([]) }

  (factors, sides) = (split_outside(text, " and "), split_outside(text, " or "))

  // Nobody should have to know which binds tighter.
  expect factors.size == 1 or sides.size == 1
  if factors.size > 1 { return :all_of(factors.map(part => read_line(part))) }
  if sides.size > 1 { return :any_of(sides.map(part => read_line(part))) }
  if text.starts_with("(") { return read_line(unwrapped(text)) }
  if not text.ends_with(")") { return read_condition(text) }

  group = text.strip_prefix("at least ") else panic("a group was expected")
  (needed, rest) = group.cut_text(" of ")
  members = split_outside(unwrapped(rest else panic("members were expected")), ", ")
  :at_least(number(needed), members.map(member => read_line(member)))
}

test "an outline reads back as its rule" (seed: u64, generated: List<Text>) {
  for texts in [List<Text>(), generated, misleading_texts(seed)] {
    rule = drawn_rule(seed, texts)
    expect read_outline(rule.outline()) == rule
  }
}

test "a short outline reads back as its rule" (seed: u64, generated: List<Text>) {
  for texts in [List<Text>(), generated, misleading_texts(seed)] {
    rule = drawn_rule(seed, texts)
    for width in [0, 20, 40, 1000] { expect read_short_outline(rule.short_outline(width)) == rule }
  }
}

test "a rule on one line reads back as itself" (seed: u64, generated: List<Text>) {
  for texts in [List<Text>(), generated, misleading_texts(seed)] {
    rule = drawn_rule(seed, texts)
    expect read_line("{rule}") == rule
  }
}

test "any text of up to two scraps reads back, alone and in each place in a group" {
  pairs = scraps.flat_map(first => scraps.map(second => first + second))
  for text in pairs + scraps + [""] {
    alone: Rule<Text> = :condition(text)
    parts = List.filled(3, alone)
    for rule in [alone, :all_of(parts), :any_of(parts), :at_least(2, parts)] {
      expect read_outline(rule.outline()) == rule
      expect read_line("{rule}") == rule
      expect read_short_outline(rule.short_outline(0)) == rule
      expect read_short_outline(rule.short_outline(1000)) == rule
    }
  }
}

const spaces = (
  " \u{a0}\u{1680}\u{2000}\u{2001}\u{2002}\u{2003}\u{2004}\u{2005}\u{2006}\u{2007}"
    + "\u{2008}\u{2009}\u{200a}\u{202f}\u{205f}\u{3000}"
).char_list()

// A reader can't tell one kind of space from another.
fn as_seen(printed: Str) -> Text {
  printed.char_list().map(char => if spaces.has(char) { " " } else { "{char}" }).join("")
}

// Puts a drawn kind of space in the place of each plain one.
fn respaced(rule: Rule<Text>, edit rng: random.Rng) -> Rule<Text> {
  match rule {
    :condition(text) => {
      var changed = ""
      for char in text.chars {
        changed.push_char(if char == ' ' { spaces[rng.below(spaces.size)] } else { char })
      }

      :condition(changed)
    }
    :all_of(parts) => :all_of(parts.map(part => respaced(part, edit rng)))
    :any_of(parts) => :any_of(parts.map(part => respaced(part, edit rng)))
    :at_least(needed, parts) => :at_least(needed, parts.map(part => respaced(part, edit rng)))
  }
}

test "each form reads back as its rule to someone who takes all spaces for the same" (seed: u64) {
  var rng = random.new(seed)
  rule = drawn_rule(seed, misleading_texts(seed))
  printed = respaced(rule, edit rng)
  expect read_line(as_seen("{printed}")) == rule
  expect read_outline(as_seen(printed.outline())) == rule
  for width in [0, 40, 1000] {
    expect read_short_outline(as_seen(printed.short_outline(width))) == rule
  }
}
