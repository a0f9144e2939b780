import ./tests/texts { Cell }

test "shared conditions are set aside, and the others are numbered by their text" {
  table = table_of<Text>([["z", "m", "a", "z"], ["m", "b"], ["b", "m"]])
  expect table == Table<Text> { shared: ["m"], varying: ["a", "b", "z"], lines: [[0, 2], [1]] }
}

test "an absorbed line is left out, and the conditions that only it has get no number" {
  table =
    table_of(drop_absorbed<Text>([["m", "c", "a"], ["m", "d"], ["m", "c"], ["d", "b", "m", "c"]]))
  expect table == Table<Text> { shared: ["m"], varying: ["c", "d"], lines: [[0], [1]] }
}

test "different conditions with the same text are refused" {
  lines: List<List<Cell>> = [[Cell { text: "age", row: 1 }], [Cell { text: "age", row: 2 }]]
  expect table_of(lines) fails SameText { text: "age" }
  expect "{SameText { text: "age" }}" == "two different conditions are both shown as \"age\""
}
