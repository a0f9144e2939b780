test "a group is spelled out as its combinations" {
  expect combinations(2, [4, 5, 7]) == [[4, 5], [4, 7], [5, 7]]
  expect combinations(0, [4]) == [[]] and combinations(2, [4]) == []
  expect combinations(3, [0, 1, 2, 3, 4, 5]).size == 20
}

test "a group's missing line is put back only if it really is absorbed" {
  divisor: Divisor = :group(Group { needed: 2, members: [0, 1, 2], absorbed_beside: [9] })
  expect divide_by(divisor, [[0, 1], [0, 2, 9], [1, 2, 9]])
    == Division { quotient: [[9]], remainder: [[0, 1]] }
  expect divide_by(divisor, [[0, 2, 9], [1, 2, 9]])
    == Division { quotient: [], remainder: [[0, 2, 9], [1, 2, 9]] }
}
