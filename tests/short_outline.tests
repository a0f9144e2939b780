// How the short outline is laid out for a page's width.

import factoring { Rule }

import ./texts { rule_for }

fn identity_rule() -> Rule<Text> {
  rule_for([
    ["adult", "passport"],
    ["adult", "license", "utility_bill"],
    ["adult", "license", "bank_letter"],
    ["adult", "utility_bill", "bank_letter"],
  ])
}

test "a plain group goes on one line, up to the very width" {
  expect identity_rule().short_outline(each(80, 53)) == """
    all of:
    - adult
    - any of:
      - passport
      - at least 2 of: bank_letter, license, utility_bill
    """
}

test "a plain group that doesn't fit is laid out as in the outline" {
  rule = identity_rule()
  expect rule.short_outline(each(52, 0)) == rule.outline()
  expect rule.outline().lines().size == 8
}

test "a plain group that's the whole rule has no dash to count" {
  rule = rule_for([["eu"], ["uk"], ["us"]])
  expect rule.short_outline(18) == "any of: eu, uk, us"
  expect rule.short_outline(17) == "any of:\n- eu\n- uk\n- us"
}

test "each group is decided by itself" {
  rule = rule_for([["annual", "eu"], ["annual", "uk"], ["monthly", "eu"], ["monthly", "uk"]])
  expect rule.short_outline(20) == """
    all of:
    - any of:
      - annual
      - monthly
    - any of: eu, uk
    """

  expect rule.short_outline(25) == "all of:\n- any of: annual, monthly\n- any of: eu, uk"
}

test "a character is one code point" {
  cities = rule_for([["Köln"], ["Zürich"]])
  expect cities.short_outline(20) == "any of: Köln, Zürich"
  expect cities.short_outline(19) == "any of:\n- Köln\n- Zürich"

  // An accent that's a code point of its own counts, and a wide character counts once.
  marks = rule_for([["o\u{308}"], ["😀"]])
  expect marks.short_outline(13) == "any of: o\u{308}, 😀"
  expect marks.short_outline(12) == marks.outline()
}

test "an \"or\" in a text needs no quotes in a list" {
  rule = rule_for([["citizen or resident", "over 18"]])
  expect rule.short_outline(80) == "all of: citizen or resident, over 18"
}

test "a rule with no group is the same at any width" {
  width = each(80, 0)
  expect rule_for([]).short_outline(width) == "never"
  expect rule_for([[]]).short_outline(width) == "always"
  expect rule_for([["member"]]).short_outline(width) == "member"
}

test "a group of one condition is plain, but an empty group isn't, nor one that holds it" {
  of_one: Rule<Text> = :any_of([:condition("a")])
  of_none: Rule<Text> = :at_least(2, [])
  with_never: Rule<Text> = :all_of([:condition("a"), :any_of([])])
  expect of_one.short_outline(80) == "any of: a"
  expect of_none.short_outline(80) == "at least 2 of:"
  expect with_never.short_outline(80) == "all of:\n- a\n- never"
}

// A slow model, from the words of README.md. It joins the outline's lines, and never sees the rule.
fn shortened(outline: Str, width: Size) -> Text {
  lines = outline.lines()
  var kept = List<Text>(), at = 0
  while at < lines.size {
    below = lines[at + 1..]
    inside = below[..below.find_where(line => depth(line) <= depth(lines[at])) else below.size]
    parts = inside.map(line => line.trim_start().trim_prefix("- "))
    joined = "{lines[at]} {parts.join(", ")}"
    is_plain = not parts.is_empty()
      and parts.all(part => not part.ends_with(":") and part is not "always" | "never")
    if is_plain and joined.char_list().size <= width {
      kept.push(joined)
      at += parts.size
    } else {
      kept.push(lines[at])
    }

    at += 1
  }

  kept.join("\n")
}

fn depth(line: Str) -> Int { line.find('-') else -1 }

table Word | spelling: Str {
  letter   | "a"
  accented | "Zürich"
  phrase   | "citizen or resident"
  amount   | "$2,000"
  keyword  | "never"
  heading  | "any of:"
  broken   | "a\nb"
}

Word is Shown {
  fn text(self) -> Text { @spelling }
}

test "any rule is laid out as the model says, and in no more lines on a wider page" (
  rule: Rule<Word>,
) {
  outline = rule.outline()
  var narrower = outline.lines().size
  for width in 0..100 {
    short = rule.short_outline(width)
    expect short == shortened(outline, width)

    // Only a line that the outline has too may run past the width.
    expect short.lines().all(line => line.char_count() <= width or outline.lines().has(line))
    expect short.lines().size <= narrower
    narrower = short.lines().size
  }
}
