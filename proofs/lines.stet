part of lines

pub proof fn included_is_shorter(line: [Size], other: [Size]) {
  require is_ascending(line), is_ascending(other), asks_for_all(line, other)
  claim other == line or other.size < line.size

  pigeonhole(other, part => part, line)
  if other.size == line.size { same_members_sorted(line, other, (a, b) => a < b) }
}
