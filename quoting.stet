// Quotes a condition's text where it could pass for part of the printed rule, or for another text.

// This doesn't use `is_control`, or a slip there would change the claims along with the code.
pub spec fn has_no_controls(text: [u8]) -> Bool {
  not text.has('\n') and every code in utf8_chars(text) {
    code >= 0x20 and not (0x7f <= code <= 0x9f) and code != 0x2028 and code != 0x2029
  }
}

pub fn for_outline(text: Str) -> Text {
  claim has_no_controls(result)

  if misleads_anywhere(text) { quoted(text) } else { text }
}

// For a line of its own in the short outline, where a whole group can take one line too.
pub fn for_short_outline(text: Str) -> Text {
  claim has_no_controls(result)

  if misleads_anywhere(text) or starts_like_a_group(text) { quoted(text) } else { text }
}

// For a group that the short outline puts on one line.
pub fn for_plain_list(text: Str) -> Text {
  claim has_no_controls(result)

  if misleads_anywhere(text) or text.contains(", ") { quoted(text) } else { text }
}

pub fn for_one_line(text: Str) -> Text {
  claim has_no_controls(result)

  if misleads_anywhere(text) or misleads_on_one_line(text) { quoted(text) } else { text }
}

fn misleads_anywhere(text: Str) -> Bool {
  text is "" | "always" | "never"
    or text.starts_with(" ")
    or text.starts_with("\"")
    or text.ends_with(" ")
    or text.ends_with(":")
    or text.bytes.any(byte => is_control(Char(byte)))
}

fn misleads_on_one_line(text: Str) -> Bool {
  text.bytes.any(byte => byte is ',' | '(' | ')' | '"')
    or text.split(' ').any(word => word.lower_ascii() is "and" | "or" | "and/or")
}

fn starts_like_a_group(text: Str) -> Bool {
  (before, after) = text.cut_text(" of: ")
  if after is none { return false }

  needed = before.strip_prefix("at least ") else return before is "all" | "any"
  not needed.is_empty() and needed.bytes.all(byte => byte.is_digit())
}

// `Str.has_controls` won't do, since it also counts U+0080 to U+009F.
fn is_control(char: Char) -> Bool { char is '\u{0}'..='\u{1f}' | '\u{7f}' }

fn quoted(text: Str) -> Text {
  claim has_no_controls(result)

  var inside = ""
  for char in text.chars { inside.add(escaped(char)) }
  "\"{inside}\""
}

fn escaped(char: Char) -> Text {
  claim has_no_controls(result)

  match char {
    '"' => `\"`
    '\\' => `\\`
    '\n' => `\n`
    '\r' => `\r`
    '\t' => `\t`
    else => if is_control(char) { `\x` + Int(char).hex(2) } else { "{char}" }
  }
}
