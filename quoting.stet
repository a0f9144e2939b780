// Quotes a condition's text where it could pass for part of the printed rule, or for another text.

part proofs/quoting

// This doesn't use `is_control`, or a slip there would change the claims along with the code.
pub spec fn has_no_controls(text: [u8]) -> Bool {
  is_utf8(text) and every code in utf8_chars(text) {
    code >= 0x20 and not (0x7f <= code <= 0x9f) and code != 0x2028 and code != 0x2029
  }
}

pub fn for_outline(text: Str) -> Text {
  claim has_no_controls(result)

  if misleads_anywhere(text) { quoted(text) } else { text }
}

// For a line of its own in the short outline, where a whole group can take one line too.
pub fn for_short_outline(text: Str) -> Text {
  claim has_no_controls(result)

  if misleads_anywhere(text) or starts_like_a_group(text) { quoted(text) } else { text }
}

// For a group that the short outline puts on one line.
pub fn for_plain_list(text: Str) -> Text {
  claim has_no_controls(result)

  if misleads_anywhere(text) or as_seen(text).contains(", ") { quoted(text) } else { text }
}

pub fn for_one_line(text: Str) -> Text {
  claim has_no_controls(result)

  if misleads_anywhere(text) or misleads_on_one_line(text) { quoted(text) } else { text }
}

fn misleads_anywhere(text: Str) -> Bool {
  seen = as_seen(text)
  text is "" | "always" | "never"
    or seen.starts_with(" ")
    or seen.starts_with("\"")
    or seen.ends_with(" ")
    or seen.ends_with(":")
    or has_control(text)
}

fn misleads_on_one_line(text: Str) -> Bool {
  text.bytes.any(byte => byte is ',' | '(' | ')' | '"')
    or as_seen(text).split(' ').any(word => word.lower_ascii() is "and" | "or" | "and/or")
}

fn starts_like_a_group(text: Str) -> Bool {
  seen = as_seen(text)
  (before, after) = seen.cut_text(" of: ")
  if after is none { return false }

  needed = before.strip_prefix("at least ") else return before is "all" | "any"
  not needed.is_empty() and needed.bytes.all(byte => byte.is_digit())
}

// A reviewer can't tell one kind of space from another, so this makes them all plain.
fn as_seen(text: Str) -> Text {
  var seen = ""
  for char in text.chars {
    seen.push_char(if is_space(char) { ' ' } else { char })
  }

  seen
}

// This has to match README.md's list of spaces. `Char.is_space` goes by Unicode, so
// tests/quoting.tests checks that the two still agree.
fn is_space(char: Char) -> Bool { char.is_space() and not is_control(char) }

fn has_control(text: Str) -> Bool {
  claim result or has_no_controls(text)

  for char in text.chars {
    if is_control(char) { return true }
  }

  false
}

fn is_control(char: Char) -> Bool {
  char is '\u{0}'..='\u{1f}' | '\u{7f}'..='\u{9f}' | '\u{2028}' | '\u{2029}'
}

fn quoted(text: Str) -> Text {
  claim has_no_controls(result)

  var inside = ""
  for char in text.chars { inside.add(escaped(char)) }
  "\"{inside}\""
}

fn escaped(char: Char) -> Text {
  claim has_no_controls(result)

  match char {
    '"' => `\"`
    '\\' => `\\`
    '\n' => `\n`
    '\r' => `\r`
    '\t' => `\t`
    '\u{2028}' => `\u2028`
    '\u{2029}' => `\u2029`
    else => if is_control(char) { `\x` + Int(char).hex(2) } else { "{char}" }
  }
}
