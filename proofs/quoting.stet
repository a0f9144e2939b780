// How texts that have no control characters can be put together.

part of quoting

pub proof fn ascii_has_no_controls(text: [u8]) {
  require every byte in text { 0x20 <= byte < 0x7f }
  decreases text.size
  claim has_no_controls(text)

  if text.size > 0 { ascii_has_no_controls(text[1..]) }
}

pub proof fn joining_adds_no_controls(texts: [[u8]], separator: [u8]) {
  require has_no_controls(separator), every text in texts { has_no_controls(text) }
  decreases texts.size
  claim has_no_controls(texts.join(separator))

  if texts.size > 1 { joining_adds_no_controls(texts[..texts.size - 1], separator) }
}
