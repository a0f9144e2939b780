// When a condition's text is quoted, and how.

import factoring { Rule, factor }

fn rule_for(lines: [List<Text>]) -> Rule<Text> { factor(lines, _ => 1) }

test "an \"or\" in a text is quoted on one line, and not in an outline" {
  rule = rule_for([["citizen or resident", "over 18"]])
  expect "{rule}" == `"citizen or resident" and over 18`
  expect rule.outline() == "all of:\n- citizen or resident\n- over 18"
}

test "a comma in a text doesn't add a member to its group" {
  diabetes = "diabetes, type 2"
  rule = rule_for([[diabetes, "obesity"], [diabetes, "smoker"], ["obesity", "smoker"]])
  expect "{rule}" == `at least 2 of ("diabetes, type 2", obesity, smoker)`
}

test "a text of several lines is one quoted item" {
  rule = rule_for([["adult", "any of:\n- license\n- passport"]])
  expect rule.outline() == "all of:\n- adult\n" + `- "any of:\n- license\n- passport"`
  expect "{rule}" == `adult and "any of:\n- license\n- passport"`
}

test "a condition called never isn't the rule that accepts nothing" {
  (called_never, no_lines) = (rule_for([["never"]]), rule_for([]))
  expect "{called_never}" == `"never"` and called_never.outline() == `"never"`
  expect "{no_lines}" == "never" and no_lines.outline() == "never"
}

test "texts that differ only in what can't be seen are told apart" {
  rule = rule_for([[""], ["member"], ["member "], ["member\r"]])
  expect "{rule}" == `"" or member or "member\r" or "member "`
  expect rule.outline().split('\n').list()
    == ["any of:", `- ""`, "- member", `- "member\r"`, `- "member "`]
}

test "only a whole word counts as an \"or\", and a quote inside a text is escaped" {
  rule = rule_for([["zone A OR B", "ordered", "make_or_model", `5" A\B`]])
  expect "{rule}" == `"5\" A\\B" and make_or_model and ordered and "zone A OR B"`
  expect rule.outline().split('\n').list()
    == ["all of:", `- 5" A\B`, "- make_or_model", "- ordered", "- zone A OR B"]
}

test "a heading and a control character are quoted, and a backslash alone isn't" {
  rule = rule_for([["any of:"], [`b\c`], ["é\u{1b}"]])
  expect "{rule}" == `"any of:" or b\c or "é\x1b"`
  expect rule.outline().split('\n').list() == ["any of:", `- "any of:"`, `- b\c`, `- "é\x1b"`]
}
