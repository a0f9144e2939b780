// Quotes a condition's text where it could pass for part of the printed rule, or for another text.

pub fn for_outline(text: Str) -> Text {
  if misleads_anywhere(text) { quoted(text) } else { text }
}

pub fn for_one_line(text: Str) -> Text {
  if misleads_anywhere(text) or misleads_on_one_line(text) { quoted(text) } else { text }
}

fn misleads_anywhere(text: Str) -> Bool {
  text is "" | "always" | "never"
    or text.starts_with(" ")
    or text.starts_with("\"")
    or text.ends_with(" ")
    or text.ends_with(":")
    or text.bytes.any(byte => is_control(Char(byte)))
}

fn misleads_on_one_line(text: Str) -> Bool {
  text.bytes.any(byte => byte is ',' | '(' | ')' | '"')
    or text.split(' ').any(word => word.lower_ascii() is "and" | "or" | "and/or")
}

// `Str.has_controls` won't do, since it also counts U+0080 to U+009F.
fn is_control(char: Char) -> Bool { char is '\u{0}'..='\u{1f}' | '\u{7f}' }

fn quoted(text: Str) -> Text { "\"{text.char_list().map(escaped).join("")}\"" }

fn escaped(char: Char) -> Text {
  match char {
    '"' => `\"`
    '\\' => `\\`
    '\n' => `\n`
    '\r' => `\r`
    '\t' => `\t`
    else => if is_control(char) { `\x` + Int(char).hex(2) } else { "{char}" }
  }
}
