// The exact rules that some well-known tables come back as.

import factoring { SameText, factor }

import ./helpers { factored, letter_lines }

test "no lines accept nothing, and an empty line accepts everything" {
  expect "{factor<Char>([], _ => 1)}" == "never"
  expect "{factor<Char>([['a'], []], _ => 1)}" == "always"
}

test "one line is its conditions" {
  expect factored("a") == "a"
  expect factored("cabba") == "a and b and c"
}

test "absorbed lines are removed" {
  expect factored("abc ab cd dc") == "(a and b) or (c and d)"
  expect factored("ma m mb") == "m"
}

test "conditions that every line shares come first" {
  expect factored("azy bzy cdyz") == "y and z and (a or b or (c and d))"
}

test "a factor of some of the lines is pulled out" {
  expect factored("ab ac de") == "(d and e) or (a and (b or c))"
  expect factored("abc abd ae f") == "f or (a and (e or (b and (c or d))))"
}

test "a product comes back as its factors" {
  expect factored("ac ad ae bc bd be") == "(a or b) and (c or d or e)"
  expect factored("ac ad bc bd ax") == "(a and x) or ((a or b) and (c or d))"
}

test "the textbook example of algebraic division" {
  expect factored("adf aef bdf bef cdf cef g") == "g or (f and (d or e) and (a or b or c))"
}

test "the dearer condition is the one that's written once" {
  lines = letter_lines("ab bc cd de ea")
  dear = each('a', 'b', 'c', 'd', 'e')
  rule = factor(lines, letter => if letter == dear { 50 } else { 1 })
  expect rule.conditions().count(letter => letter == dear) == 1
}

test "conditions that cost nothing are still pulled out" {
  expect "{factor(letter_lines("ac ad bc bd ax"), _ => 0)}" == factored("ac ad bc bd ax")
}

test "any two of four is one group" {
  expect factored("ab ac ad bc bd cd") == "at least 2 of (a, b, c, d)"
  expect factored("abc abd acd bcd") == "at least 3 of (a, b, c, d)"
}

test "a group is found inside a larger rule" {
  expect factored("xab xac xbc yab yac ybc z") == "z or ((x or y) and at least 2 of (a, b, c))"
}

test "a group's members can be nested rules" {
  expect factored("abc abd abe cd ce") == "at least 2 of (c, a and b, d or e)"
}

test "a group that lacks a line isn't taken for a whole one" {
  expect factored("ab ac ad bc bd") == "at least 2 of (a, b, c or d)"
}

test "a group is found when its members are in other lines too" {
  expect factored("ab ac ad bc bd cd ax") == "(a and x) or at least 2 of (a, b, c, d)"
  expect factored("gab gac gad gbc gbd gcd ax") == "(a and x) or (g and at least 2 of (a, b, c, d))"
}

test "a group is found when another line absorbs some of it" {
  expect factored("abc abd abe acd ace ade bcd bce bde cde ab")
    == "(a and b) or at least 3 of (a, b, c, d, e)"
}

test "groups that share a member are both found" {
  expect factored("ab ac ad bc bd cd de df dg ef eg fg")
    == "at least 2 of (a, b, c, d) or at least 2 of (d, e, f, g)"
}

const pairs = "ab ac ad bc bd cd"

test "an identity check keeps its any two of four when two of them have another use" {
  lines: List<List<Text>> = [
    ["bank_letter", "license"],
    ["bank_letter", "passport"],
    ["bank_letter", "utility_bill"],
    ["license", "passport"],
    ["license", "utility_bill"],
    ["passport", "utility_bill"],
    ["license", "in_person", "photo_match", "signed_form"],
    ["passport", "in_person", "photo_match", "signed_form"],
  ]

  rule = factor(lines, _ => 1)
  expect "{rule}"
    == "at least 2 of (bank_letter, license, passport, utility_bill)"
      + " or (in_person and photo_match and signed_form and (license or passport))"
  expect rule.cost(_ => 1) == 9
  expect factor(lines.reversed(), _ => 1) == rule
}

test "any two of four stays whole beside a dear condition" {
  rule = factor(letter_lines("{pairs} ax bx"), letter => if letter == 'x' { 5 } else { 1 })
  expect "{rule}" == "(x and (a or b)) or at least 2 of (a, b, c, d)"
}

test "any two of four stays whole when two of them have several other uses" {
  expect factored("{pairs} axy bxy az bz")
    == "at least 2 of (a, b, c, d) or ((a or b) and (z or (x and y)))"
}

test "any two of four stays whole under a condition that every line shares" {
  expect factored("mab mac mad mbc mbd mcd maxyz mbxyz")
    == "m and (at least 2 of (a, b, c, d) or (x and y and z and (a or b)))"
}

test "any two of four gives way to a cheaper rule" {
  expect factored("{pairs} ax bx cx") == "at least 2 of (a, b, c, d or x)"
}

test "any two of four stays whole when it's among the other lines of another group" {
  expect factored("ef eg eh fg fh gh mab mac mad mbc mbd mcd maxyz mbxyz")
    == "at least 2 of (e, f, g, h)"
      + " or (m and (at least 2 of (a, b, c, d) or (x and y and z and (a or b))))"
}

test "a rule that has the group whole isn't traded for a plain answer that only ties with it" {
  expect factored("{pairs} axyw axyz bxyz cxyz dxyz")
    == "at least 2 of (a, b, c, d) or (x and y and ((a and w) or (z and (a or b or c or d))))"
}

test "any two of five stays whole when two of them have another use" {
  expect factored("{pairs} ae be ce de axyz bxyz")
    == "at least 2 of (a, b, c, d, e) or (x and y and z and (a or b))"
}

type Check = member | age_over(Int)

test "conditions can be cases of the user's own variant" {
  rule = factor<Check>([[:member, :age_over(65)], [:age_over(18), :member]], _ => 1)
  expect "{rule}" == `member and ("age_over(18)" or "age_over(65)")`
}

data Minimum { field: Text, value: Int }

Minimum is Shown {
  fn text(self) -> Text { "enough {@field}" }
}

test "conditions that a reviewer couldn't tell apart are refused" {
  line = [Minimum { field: "income", value: 10 }, Minimum { field: "income", value: 20 }].list()
  expect factor([line], _ => 1) fails SameText { text: "enough income" }

  // That's so even if one of them is only in an absorbed line.
  expect factor([line[..1].list(), line], _ => 1) fails SameText { text: "enough income" }
}
