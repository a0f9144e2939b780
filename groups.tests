fn self_contained_in(lines: [Line]) -> List<Group> { self_contained(LineIndex.new(lines)) }

test "an and, an or and an at-least group are each found" {
  expect self_contained_in([[0, 1, 8], [2, 3], [2, 4], [5, 6], [5, 7], [6, 7], [8, 9]]) == [
    Group { needed: 2, members: [0, 1] },
    Group { needed: 1, members: [3, 4] },
    Group { needed: 2, members: [5, 6, 7] },
  ]
}

test "lines that share nothing are left alone" {
  expect self_contained_in([[0], [1], [2, 3]]) == []
}

test "a group isn't self-contained if a member appears elsewhere" {
  expect self_contained_in([[0, 1], [0, 2], [1, 2], [0, 3]]) == []
}

test "any two of four is found among other lines" {
  lines = combinations(2, [1, 3, 4, 8]) + [[0, 1], [0, 3], [4, 9], [2, 3, 5]]
  expect lone_two_of_four(lines) == Group { needed: 2, members: [1, 3, 4, 8] }
}

test "any two of four isn't found if a pair is missing or is part of a longer line" {
  expect lone_two_of_four(combinations(2, [0, 1, 2, 3])[1..]) is none
  expect lone_two_of_four(combinations(2, [0, 1, 2, 3])[1..].list() + [[0, 1, 4]]) is none
}

test "any two of four isn't lone beside another, even one that overlaps it" {
  other: List<Size> = each([4, 5, 6, 7], [3, 4, 5, 6], [0, 1, 2, 4])
  lines = Set.of(combinations(2, [0, 1, 2, 3]) + combinations(2, other)).keys()
  expect lone_two_of_four(lines) is none
}
