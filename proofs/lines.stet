part of lines

pub proof fn included_is_shorter(line: [Size], other: [Size]) {
  require is_ascending(line), is_ascending(other), asks_for_all(line, other)
  claim other == line or other.size < line.size

  pigeonhole(other, part => part, line)
  if other.size == line.size { same_members_sorted(line, other, (a, b) => a < b) }
}

// A line that builds on a kept one, and wasn't kept itself, adds conditions to it.
proof fn only_absorbed_are_dropped(kept: [Line], lines: [Line]) {
  require all_build_on(lines, kept), every line in kept { lines.has(line) }
  claim every line in lines {
    if (every each in lines { is_ascending(each) }) and not kept.has(line) {
      only_adds_to(line, lines)
    }
  } by {
    if kept.first_where(base => asks_for_all(line, base)) is some(base) {
      included_is_shorter(line, base)
      if asks_for_all(base, line) { included_is_shorter(base, line) }
    }
  }
}
