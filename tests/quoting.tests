// When a condition's text is quoted, and how.

import factoring { Rule, SameText, factor }

import ./texts { Cell, rule_for }

// Where a text can be printed. Of the three forms, the short outline has two such places.
type Place = one_line | outline | short_outline_line | short_outline_list

// How a text prints in a rule that's built by hand.
fn printed(text: Str, place: Place) -> Text {
  alone: Rule<Text> = :condition(text)
  match place {
    :one_line => "{alone}"
    :outline => alone.outline()
    :short_outline_line => alone.short_outline(80)
    :short_outline_list => Rule<Text>.any_of([alone]).short_outline(80).trim_prefix("any of: ")
  }
}

// The text has nothing to escape. It's quoted in just these places, and prints as it is elsewhere.
fn check_quoted_in(places: [Place], text: Str) {
  for place in Place.all {
    expect printed(text, place) == if places.has(place) { "\"{text}\"" } else { "{text}" }
  }
}

// In these tests `~` stands for a no-break space, both in a text and in what's printed.
fn no_break(text: Str) -> Text { text.replace("~", "\u{a0}") }

// Texts that every form quotes, and those that none does.

test "texts that every form quotes" {
  check_quoted_in(Place.all, each("", "always", "never", " ", " a", "a ", ":", "a:"))
}

test "a condition called never isn't the rule that accepts nothing" {
  (called_never, no_lines) = (rule_for([["never"]]), rule_for([]))
  expect "{called_never}" == `"never"` and called_never.outline() == `"never"`
  expect "{no_lines}" == "never" and no_lines.outline() == "never"
}

test "texts that differ only in what can't be seen are told apart" {
  rule = rule_for([[""], ["member"], ["member "], ["member\r"]])
  expect "{rule}" == `"" or member or "member\r" or "member "`
  expect rule.outline().split('\n').list()
    == ["any of:", `- ""`, "- member", `- "member\r"`, `- "member "`]
}

test "texts that only come close to needing quotes print as they are" {
  keywords: List<Text> = ["Always", "NEVER", "never late", "at least 2 of", "any of"]
  joining_words: List<Text> = ["band", "andor", "or/and", "and/", "or.", "a\u{200b}or\u{200b}b"]
  marks: List<Text> = [":a", "a: b", "a  b", "- a", "'a'", "[a]", `\n`, "\u{200b}", "\u{feff}"]
  for text in keywords + joining_words + marks { check_quoted_in([], text) }
}

test "texts that only look alike are neither refused nor quoted" {
  expect "{rule_for([["K\u{f6}ln"], ["Ko\u{308}ln"]])}" == "Ko\u{308}ln or K\u{f6}ln"
}

test "a refusal goes by a condition's own text" {
  line = [Cell { text: "a, b\n", row: 1 }, Cell { text: "a, b\n", row: 2 }].list()
  expect factor([line], _ => 1) fails SameText { text: "a, b\n" }
  expect "{rule_for([["never", `"never"`]])}" == `"\"never\"" and "never"`
}

// "And", "or" and parentheses.

test "only the one-line form quotes a joining word or a parenthesis" {
  words: List<Text> = ["and", "Or", "aND/oR", "AND a", "a or", "a or b", "a  and/or  b"]
  for text in words + ["(a", "a)", "(a)"] { check_quoted_in([:one_line], text) }
}

test "an \"or\" in a text is quoted on one line, and not in an outline" {
  rule = rule_for([["citizen or resident", "over 18"]])
  expect "{rule}" == `"citizen or resident" and over 18`
  expect rule.outline() == "all of:\n- citizen or resident\n- over 18"
}

test "only a whole word counts as an \"or\", and a quote inside a text is escaped" {
  rule = rule_for([["zone A OR B", "ordered", "make_or_model", `5" A\B`]])
  expect "{rule}" == `"5\" A\\B" and make_or_model and ordered and "zone A OR B"`
  expect rule.outline().split('\n').list()
    == ["all of:", `- 5" A\B`, "- make_or_model", "- ordered", "- zone A OR B"]
}

test "an \"or\" between no-break spaces is quoted on one line" {
  rule = rule_for([[no_break("citizen~or~resident"), no_break("over~18")]])
  expect "{rule}" == no_break(`"citizen~or~resident" and over~18`)
  expect rule.outline() == no_break("all of:\n- citizen~or~resident\n- over~18")
  expect rule.short_outline(80) == no_break("all of: citizen~or~resident, over~18")
}

// Commas.

test "only the one-line form quotes a comma that no space follows" {
  check_quoted_in([:one_line], each("a,b", "$2,000", "a,", ",a", "a ,b"))
}

test "a comma in a text doesn't add a member to its group" {
  diabetes = "diabetes, type 2"
  rule = rule_for([[diabetes, "obesity"], [diabetes, "smoker"], ["obesity", "smoker"]])
  expect "{rule}" == `at least 2 of ("diabetes, type 2", obesity, smoker)`
}

test "a comma in a text doesn't add a member to a list, and its quotes count toward the width" {
  rule = rule_for([["diabetes, type 2"], ["smoker"]])
  expect rule.short_outline(34) == `any of: "diabetes, type 2", smoker`
  expect rule.short_outline(33) == "any of:\n- diabetes, type 2\n- smoker"
}

test "a comma before a no-break space doesn't add a member to a list" {
  rule = rule_for([[no_break("diabetes,~type 2")], ["smoker"]])
  expect rule.short_outline(34) == no_break(`any of: "diabetes,~type 2", smoker`)
  expect rule.short_outline(33) == no_break("any of:\n- diabetes,~type 2\n- smoker")
}

// Headings.

test "a text that begins like a group is only quoted on a line of its own in the short outline" {
  text = each("all of: a", "any of: a of: b", "at least 0 of: a", "at least 12 of: a")
  check_quoted_in([:short_outline_line], text)
}

test "one that also has a comma is quoted everywhere but in the outline" {
  check_quoted_in([:one_line, :short_outline_line, :short_outline_list], "all of: a, b")
}

test "texts that only come close to a heading print as they are" {
  headings: List<Text> = ["any", "any of", "any of:a", "Any of: a", "many of: a", "- any of: a"]
  counts: List<Text> = ["at least 2", "at least of: a", "at least  of: a", "at least two of: a"]
  for text in headings + counts { check_quoted_in([], text) }
}

test "a condition doesn't pass for a group on one line" {
  (listed, grouped) = (rule_for([["a", "any of: b, c"]]), rule_for([["a", "b"], ["a", "c"]]))
  expect grouped.short_outline(80) == "all of:\n- a\n- any of: b, c"
  expect listed.short_outline(0) == "all of:\n- a\n" + `- "any of: b, c"`
  expect listed.short_outline(80) == `all of: a, "any of: b, c"`
  expect listed.outline() == "all of:\n- a\n- any of: b, c"
}

test "a heading with no-break spaces doesn't pass for a group" {
  text = no_break(each("any~of:~a", "at~least 2~of: a"))
  expect rule_for([[text]]).short_outline(80) == "\"{text}\""
  check_quoted_in([:short_outline_line], text)
}

test "a heading and a control character are quoted, and a backslash alone isn't" {
  rule = rule_for([["any of:"], [`b\c`], ["é\u{1b}"]])
  expect "{rule}" == `"any of:" or b\c or "é\x1b"`
  expect rule.outline().split('\n').list() == ["any of:", `- "any of:"`, `- b\c`, `- "é\x1b"`]
}

// Which characters are spaces, and which are control characters.

fn codes_from(first: Int, last: Int) -> List<Int> {
  List.filled_by(last - first + 1, at => first + at)
}

// The characters up to U+FFFF that make the outline quote a text, between an "a" and `ending`.
fn quoted_codes(ending: Str) -> List<Int> {
  codes_from(0, 0xffff).filter(code => {
    text = "a{Char.of(u32(code)) else return false}{ending}"
    printed(text, :outline) != text
  })
}

const control_codes = codes_from(0, 0x1f) + codes_from(0x7f, 0x9f) + [0x2028, 0x2029]

test "the spaces are just those that README.md lists" {
  spaces = codes_from(0x2000, 0x200a) + [0x20, 0xa0, 0x1680, 0x202f, 0x205f, 0x3000]
  expect quoted_codes("") == (control_codes + spaces + [Int(':')]).sorted()
}

test "a text that ends with a no-break space is quoted in every form" {
  rule = rule_for([["adult"], [no_break("adult~")]])
  expect "{rule}" == no_break(`adult or "adult~"`)
  expect rule.outline() == no_break("any of:\n- adult\n- \"adult~\"")
  expect rule.short_outline(80) == no_break(`any of: adult, "adult~"`)
}

test "the control characters are U+0000 to U+001F, U+007F to U+009F, U+2028 and U+2029" {
  expect quoted_codes("b") == control_codes
  expect printed("\u{80}\u{9f}\u{2029}", :one_line) == `"\x80\x9f\u2029"`
}

// Escapes.

test "every form escapes a text in the same way" {
  expect printed("\"\\\n\r\t\u{0}\u{1f}\u{7f}'\{é\u{85}\u{2028}😀", each(Place.all))
    == `"\"\\\n\r\t\x00\x1f\x7f'{é\x85\u2028😀"`
}

test "neither outline escapes a quote or a backslash inside a text that needs no quotes" {
  place: Place = each(:outline, :short_outline_line, :short_outline_list)
  expect printed(`5" A\B`, place) == `5" A\B`
}

test "a text of several lines is one quoted item" {
  rule = rule_for([["adult", "any of:\n- license\n- passport"]])
  expect rule.outline() == "all of:\n- adult\n" + `- "any of:\n- license\n- passport"`
  expect "{rule}" == `adult and "any of:\n- license\n- passport"`
}

test "Unicode's line breaks are escaped in every form" {
  (text, shown) = each(("a\u{85}b\u{2028}c", `"a\x85b\u2028c"`), ("¡", "¡"))
  rule = rule_for([[text]])
  expect "{rule}" == shown and rule.outline() == shown and rule.short_outline(80) == shown
}
