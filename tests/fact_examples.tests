// The exact rules that some tables come back as with facts.

import factoring { Fact, Rule, factor, factor_with_facts }

import ./helpers { letter_lines }
import ./nested_rules { flattened_group }

const facts: List<Fact<Text>> = [
  :column(["basic", "plus", "pro"]),
  :column(["eu", "uk", "us"]),
  :column(["annual", "monthly"]),
  :scale(["over 18", "over 21", "over 65"]),
]

// "a, b; c" stands for the lines "a and b" and "c".
fn lines_in(table: Str) -> List<List<Text>> {
  table.split(';').map(line => line.split(',').map(name => "{name.trim()}"))
}

fn with_facts(table: Str) -> Text { "{factor_with_facts(lines_in(table), facts, _ => 1)}" }

fn without_facts(table: Str) -> Text { "{factor(lines_in(table), _ => 1)}" }

test "a column is left out only if every value is accepted" {
  expect with_facts("basic, member; plus, member") == "member and (basic or plus)"
  expect with_facts("basic, member; plus, member; pro, member") == "member"
  expect with_facts("annual; monthly") == "always"
}

test "no lines are still never, and an empty line is still always" {
  expect "{factor_with_facts<Text>([], facts, _ => 1)}" == "never"
  expect "{factor_with_facts<Text>([[]], facts, _ => 1)}" == "always"
}

test "a blank is a value like any other" {
  plan: List<Fact<Text>> = [:column(["", "basic", "pro"])]
  lines: List<List<Text>> = [["", "member"], ["basic", "member"], ["pro", "member"]]
  expect "{factor_with_facts(lines[..2], plan, _ => 1)}" == `member and ("" or basic)`
  expect "{factor_with_facts(lines, plan, _ => 1)}" == "member"
}

test "any two of four gives way to what a fact says about its members" {
  pairs = letter_lines("ab ac ad bc bd cd")
  expect "{factor_with_facts(pairs, [:column(['a', 'b'])], _ => 1)}" == "c or d"
  expect "{factor_with_facts(pairs, [:column(['a', 'b', 'c', 'd'])], _ => 1)}" == "never"
  expect "{factor_with_facts(pairs, [:scale(['a', 'b', 'c', 'd'])], _ => 1)}" == "b"
}

test "a line with two values of a column accepts nothing" {
  expect with_facts("basic, pro, coupon; plus, eu") == "eu and plus"
  expect with_facts("basic, pro, coupon") == "never"
}

test "a dead line can still complete a product" {
  table = "basic, pro; basic, trial; staff, pro; staff, trial"
  expect with_facts(table) == "(basic or staff) and (pro or trial)"
  expect with_facts(table) == without_facts(table)
}

test "a dead line isn't made up to complete a product" {
  expect with_facts("basic, trial; staff, pro; staff, trial")
    == "(basic and trial) or (staff and (pro or trial))"
}

test "lower steps that cost nothing still go, since the rule then names fewer conditions" {
  lines = lines_in("over 18, over 21, over 65")
  expect "{factor(lines, _ => 0)}" == "over 18 and over 21 and over 65"
  expect "{factor_with_facts(lines, facts, _ => 0)}" == "over 65"
}

test "a lower step stays unless leaving it out is cheaper" {
  table = "over 18, over 65, pension; over 18, job"
  expect with_facts(table) == "over 18 and (job or (over 65 and pension))"
  expect with_facts(table) == without_facts(table)
  expect with_facts("{table}, over 65") == "over 65 and (job or pension)"
}

test "an or keeps the lowest of its steps" {
  expect with_facts("over 65, job; over 21, job; staff, job") == "job and (over 21 or staff)"
}

test "a line is dead if another accepts all its cases from a lower step" {
  expect with_facts("over 18, over 65, pension; over 21, member; over 65, member, veteran")
    == "(member and over 21) or (over 65 and pension)"
}

test "a product keeps the dead line that completes it, and loses a condition that's dead" {
  table = "basic, pro; basic, over 18; staff, pro; staff, over 18; staff, over 65, veteran"
  expect with_facts(table) == "(basic or staff) and (over 18 or pro)"
}

test "a spelled-out table comes back as its policy" {
  table = "pro, eu, annual; pro, uk, annual; pro, us, annual; pro, eu, monthly; pro, uk, monthly;"
    + "pro, us, monthly; plus, eu, annual; plus, eu, monthly; basic, eu, annual"
  expect with_facts(table) == "pro or (eu and (annual or plus))"
  expect factor(lines_in(table), _ => 1).cost(_ => 1) == 11
}

test "a line needn't name a value if a lower step takes care of the others" {
  expect with_facts("annual, over 18; monthly, over 65") == "over 65 or (annual and over 18)"
}

test "a line isn't needed if the others accept its cases between them" {
  expect with_facts("annual, a; monthly, b; a, b, c") == "(a and annual) or (b and monthly)"
}

test "a group is found once its lines are shortened" {
  pairs = ["a, c", "a, d", "b, c", "b, d", "c, d"].map(pair => "{pair}, annual; {pair}, monthly")
  expect with_facts("a, b; {pairs.join(";")}") == "at least 2 of (a, b, c, d)"
}

test "a condition that the shortened lines share takes its place by its text" {
  expect with_facts("z, a, annual; z, a, monthly; z, basic, pro") == "a and z"
}

test "a column that changes no answer is left out beside a group that has dead lines" {
  members: List<Text> = ["a", "b", "c", "d", "low", "mid", "top"]
  threes = flattened_group(3, List.filled_by(members.size, at => Rule<Int>.condition(at)))
  lines = lines_in("annual, over 18, over 65; monthly, over 21, over 65")
    .flat_map(line => { threes.map(three => line + three.map(at => members[at])) })

  rule = factor_with_facts(lines, facts + [:scale(["low", "mid", "top"])], _ => 1)
  expect "{rule}" == "over 65 and at least 3 of (a, b, c, d, low, mid, top)"
}

test "a shortened rule is quoted and laid out like any other" {
  lines: List<List<Text>> = [
    ["citizen or resident", "annual"],
    ["citizen or resident", "monthly"],
    ["staff, retired", "annual"],
  ]

  rule = factor_with_facts(lines, facts, _ => 1)
  expect "{rule}" == `"citizen or resident" or (annual and "staff, retired")`
  expect rule.short_outline(34)
    == "any of:\n- citizen or resident\n" + `- all of: annual, "staff, retired"`
  expect rule.short_outline(33) == rule.outline()
}

test "the README's example, and what goes wrong if its column lacks a value" {
  table = "pro, annual; pro, monthly; plus, annual, over 18; plus, monthly, over 18, over 65"
  expect with_facts(table) == "pro or (plus and (over 65 or (annual and over 18)))"

  incomplete = facts[1..].list() + [:column(["plus", "pro"])]
  expect "{factor_with_facts(lines_in(table), incomplete, _ => 1)}"
    == "over 65 or pro or (annual and over 18)"
}

test "a line that's absorbed once the rule is pruned doesn't show" {
  scales = letter_lines("cda eb").map(steps => Fact<Char>.scale(steps))
  table = "ab ac ae bce bdf bef cef def"
  expect "{factor_with_facts(letter_lines(table), scales, _ => 1)}"
    == "a or (e and at least 2 of (b, c, f))"
  expect "{factor_with_facts(letter_lines("{table} eg"), scales, _ => 1)}"
    == "a or (e and (g or at least 2 of (b, c, f)))"
}
