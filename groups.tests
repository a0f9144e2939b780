fn self_contained_in(lines: [Line]) -> List<Group> { self_contained(lines, LineIndex.new(lines)) }

test "a group is spelled out as its combinations" {
  expect combinations(2, [4, 5, 7]) == [[4, 5], [4, 7], [5, 7]]
  expect combinations(0, [4]) == [[]] and combinations(2, [4]) == []
  expect combinations(3, [0, 1, 2, 3, 4, 5]).size == 20
}

test "an and, an or and an at-least group are each found" {
  expect self_contained_in([[0, 1], [2, 3], [2, 4], [5, 6], [5, 7], [6, 7]]) == [
    Group { needed: 2, members: [0, 1] },
    Group { needed: 1, members: [3, 4] },
    Group { needed: 2, members: [5, 6, 7] },
  ]
}

test "a group isn't self-contained if a member appears elsewhere" {
  expect self_contained_in([[0, 1], [0, 2], [1, 2], [0, 3]]) == []
}
