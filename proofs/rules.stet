// How many lines the short outline takes, and why a wider page never adds to them.

part of rules

pub spec fn line_feeds(text: [u8]) -> Int { text.count(byte => byte == '\n') }

// How many lines a rule takes in the short outline, after a margin of `indent` characters.
pub spec fn line_count<C: Owned + Shown>(rule: Rule<C>, indent: Int, width: Int) -> Int {
  claim result >= 1

  match rule {
    :condition(_) => 1
    :all_of(parts) | :any_of(parts) | :at_least(_, parts) => {
      if plain_list(parts) is some(list)
          and indent + heading_length(rule) + 1 + list.char_count() <= width {
        1
      } else {
        1 + parts.sum(part => line_count(part, indent + 2, width))
      }
    }
  }
}

spec fn heading_length<C: Owned>(rule: Rule<C>) -> Int {
  if rule is :at_least(needed, _) { "at least {needed} of:".char_count() } else { 7 }
}

pub proof fn line_count_never_rises<C: Owned + Shown>(
  rule: Rule<C>,
  indent: Int,
  narrow: Int,
  wide: Int,
) {
  require narrow <= wide
  claim line_count(rule, indent, wide) <= line_count(rule, indent, narrow)

  if rule is :all_of(parts) | :any_of(parts) | :at_least(_, parts) {
    prove every part in parts {
      line_count(part, indent + 2, wide) <= line_count(part, indent + 2, narrow)
    } by {
      line_count_never_rises(part, indent + 2, narrow, wide)
    }
  }
}

proof fn char_counts_add_up(first: [u8], second: [u8]) {
  claim (first + second).char_count() == first.char_count() + second.char_count()
}

proof fn joining_adds_line_feeds(lines: [[u8]]) {
  require lines.size > 0, every line in lines { has_no_controls(line) }
  claim line_feeds(lines.join("\n")) + 1 == lines.size

  // The claims on the lines go by code points, and this one by bytes.
  prove every line in lines { not line.has('\n') }
}
