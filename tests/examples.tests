// The exact rules that some well-known tables come back as.

import factoring { SameText, factor }

import ./helpers { factored }

test "no lines accept nothing, and an empty line accepts everything" {
  expect "{factor<Char>([], _ => 1)}" == "never"
  expect "{factor<Char>([['a'], []], _ => 1)}" == "always"
}

test "one line is its conditions" {
  expect factored("a") == "a"
  expect factored("cabba") == "a and b and c"
}

test "absorbed lines are removed" {
  expect factored("abc ab cd dc") == "(a and b) or (c and d)"
  expect factored("ma m mb") == "m"
}

test "conditions that every line shares come first" {
  expect factored("azy bzy cdyz") == "y and z and (a or b or (c and d))"
}

type Check = member | age_over(Int)

test "conditions can be cases of the user's own variant" {
  rule = factor<Check>([[:member, :age_over(65)], [:age_over(18), :member]], _ => 1)
  expect "{rule}" == "member and (age_over(18) or age_over(65))"
}

data Minimum { field: Text, value: Int }

Minimum is Shown {
  fn text(self) -> Text { "enough {@field}" }
}

test "conditions that a reviewer couldn't tell apart are refused" {
  line = [Minimum { field: "income", value: 10 }, Minimum { field: "income", value: 20 }].list()
  expect factor([line], _ => 1) fails SameText { text: "enough income" }
}
