fn self_contained_in(lines: [Line]) -> List<Group> { self_contained(lines, LineIndex.new(lines)) }

test "an and, an or and an at-least group are each found" {
  expect self_contained_in([[0, 1, 8], [2, 3], [2, 4], [5, 6], [5, 7], [6, 7], [8, 9]]) == [
    Group { needed: 2, members: [0, 1] },
    Group { needed: 1, members: [3, 4] },
    Group { needed: 2, members: [5, 6, 7] },
  ]
}

test "lines that share nothing are left alone" {
  expect self_contained_in([[0], [1], [2, 3]]) == []
}

test "a group isn't self-contained if a member appears elsewhere" {
  expect self_contained_in([[0, 1], [0, 2], [1, 2], [0, 3]]) == []
}
