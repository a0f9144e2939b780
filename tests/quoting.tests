// When a condition's text is quoted, and how.

import factoring { Rule, SameText, factor }

fn rule_for(lines: [List<Text>]) -> Rule<Text> { factor(lines, _ => 1) }

test "an \"or\" in a text is quoted on one line, and not in an outline" {
  rule = rule_for([["citizen or resident", "over 18"]])
  expect "{rule}" == `"citizen or resident" and over 18`
  expect rule.outline() == "all of:\n- citizen or resident\n- over 18"
}

test "a comma in a text doesn't add a member to its group" {
  diabetes = "diabetes, type 2"
  rule = rule_for([[diabetes, "obesity"], [diabetes, "smoker"], ["obesity", "smoker"]])
  expect "{rule}" == `at least 2 of ("diabetes, type 2", obesity, smoker)`
}

test "a text of several lines is one quoted item" {
  rule = rule_for([["adult", "any of:\n- license\n- passport"]])
  expect rule.outline() == "all of:\n- adult\n" + `- "any of:\n- license\n- passport"`
  expect "{rule}" == `adult and "any of:\n- license\n- passport"`
}

test "a condition called never isn't the rule that accepts nothing" {
  (called_never, no_lines) = (rule_for([["never"]]), rule_for([]))
  expect "{called_never}" == `"never"` and called_never.outline() == `"never"`
  expect "{no_lines}" == "never" and no_lines.outline() == "never"
}

test "texts that differ only in what can't be seen are told apart" {
  rule = rule_for([[""], ["member"], ["member "], ["member\r"]])
  expect "{rule}" == `"" or member or "member\r" or "member "`
  expect rule.outline().split('\n').list()
    == ["any of:", `- ""`, "- member", `- "member\r"`, `- "member "`]
}

test "only a whole word counts as an \"or\", and a quote inside a text is escaped" {
  rule = rule_for([["zone A OR B", "ordered", "make_or_model", `5" A\B`]])
  expect "{rule}" == `"5\" A\\B" and make_or_model and ordered and "zone A OR B"`
  expect rule.outline().split('\n').list()
    == ["all of:", `- 5" A\B`, "- make_or_model", "- ordered", "- zone A OR B"]
}

test "a heading and a control character are quoted, and a backslash alone isn't" {
  rule = rule_for([["any of:"], [`b\c`], ["é\u{1b}"]])
  expect "{rule}" == `"any of:" or b\c or "é\x1b"`
  expect rule.outline().split('\n').list() == ["any of:", `- "any of:"`, `- b\c`, `- "é\x1b"`]
}

// How a rule that's built by hand from one condition prints, on one line and as an outline.
fn both_forms(text: Str) -> (Text, Text) {
  rule: Rule<Text> = :condition(text)
  ("{rule}", rule.outline())
}

test "texts that both forms quote" {
  text = each("", "always", "never", " ", " a", "a ", ":", "a:")
  expect both_forms(text) == ("\"{text}\"", "\"{text}\"")
}

test "texts that only the one-line form quotes" {
  text = each("a,b", "(a", "a)", "and", "Or", "aND/oR", "AND a", "a or", "a  and/or  b")
  expect both_forms(text) == ("\"{text}\"", "{text}")
}

test "texts that only come close to needing quotes print as they are" {
  keywords: List<Text> = ["Always", "NEVER", "never late", "at least 2 of", "any of"]
  joining_words: List<Text> = ["band", "andor", "or/and", "and/", "or.", "a\u{a0}or\u{a0}b"]
  marks: List<Text> = [":a", "a: b", "a  b", "- a", "'a'", "[a]", `\n`, "\u{a0}", "\u{2028}"]
  for text in keywords + joining_words + marks { expect both_forms(text) == (text, text) }
}

test "both forms escape a text in the same way" {
  printed = `"\"\\\n\r\t\x00\x1f\x7f'{é` + "\u{85}\u{2028}😀\""
  expect both_forms("\"\\\n\r\t\u{0}\u{1f}\u{7f}'\{é\u{85}\u{2028}😀") == (printed, printed)
}

test "the control characters are U+0000 to U+001F, and U+007F" {
  quoted_codes = List.filled_by(256, code => code).filter(code => {
    text = "a{Char(u8(code))}b"
    both_forms(text).1 != text
  })

  expect quoted_codes == List.filled_by(0x20, code => code) + [0x7f]
}

data Cell { text: Text, row: Int }

Cell is Shown {
  fn text(self) -> Text { @text }
}

test "a refusal goes by a condition's own text" {
  line = [Cell { text: "a, b\n", row: 1 }, Cell { text: "a, b\n", row: 2 }].list()
  expect factor([line], _ => 1) fails SameText { text: "a, b\n" }
  expect "{rule_for([["never", `"never"`]])}" == `"\"never\"" and "never"`
}
