test "a full question may look at the table's lines and conditions, and 10,000 lines more" {
  expect Budget.for_table([[0, 1, 2], [3]]).allowance(:full) == 10_006
}

test "a quick question may look at 10,000 lines, whatever the table" {
  expect Budget.for_table([[0, 1, 2], [3]]).allowance(:quick) == 10_000
  expect Budget.unlimited().allowance(:quick) == 10_000
}

test "no question is allowed more than is unspent" {
  expect Budget { ..Budget.unlimited(), unspent: 7 }.allowance(each(Question.all)) == 7
}
