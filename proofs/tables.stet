// What follows from a table's describing some lines.

part of tables

pub proof fn means_the_same<C: Key + Owned + Shown>(table: Table<C>, lines: [List<C>], case: [C]) {
  require table.describes(lines)
  claim table.holds(case) == some_line_holds(lines, case)
}
