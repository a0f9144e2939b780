// Lines over numbered conditions, and absorption.

// The numbers of the parts that must all hold, in ascending order and without repeats. A part is a
// condition, or a piece of the rule that has already been nested.
pub type Line = List<Size>

// In the claims about lines, a case says whether each part is true.
pub spec fn is_true(part: Int, case: [Bool]) -> Bool { 0 <= part < case.size and case[part] }

pub spec fn all_hold(line: [Size], case: [Bool]) -> Bool {
  every part in line { is_true(part, case) }
}

pub spec fn any_holds(lines: [Line], case: [Bool]) -> Bool {
  any line in lines { all_hold(line, case) }
}

pub spec fn line_cost(line: [Size], costs: [Int]) -> Int {
  line.sum(part => if part < costs.size { costs[part] } else { 0 })
}

pub spec fn total_cost(lines: [Line], costs: [Int]) -> Int {
  lines.sum(line => line_cost(line, costs))
}

// Whether `line` asks for everything that `other` does.
pub fn includes(line: [Size], other: [Size]) -> Bool {
  claim if result {
    every part in other { line.has(part) }
  }

  var at: Size = 0
  for wanted in other {
    while at < line.size and line[at] < wanted { at += 1 }
    if at == line.size or line[at] != wanted { return false }
  }

  true
}

// The line that asks for both of these, which have nothing in common.
pub fn joined(first: Line, second: Line) -> Line {
  claim every case: List<Bool> {
    all_hold(result, case) == (all_hold(first, case) and all_hold(second, case))
  }

  (first + second).sorted()
}

// Whether `line` includes one of `known`, so that it accepts no case that they don't. The known
// lines have to be in order of size.
pub fn is_absorbed(line: Line, known: Set<Line>) -> Bool {
  claim every case: List<Bool> {
    if result and all_hold(line, case) {
      any other in known { all_hold(other, case) }
    }
  }

  if known.has(line) { return true }
  for other in known {
    if other.size >= line.size { break }
    if includes(line, other) { return true }
  }

  false
}

pub fn shortest_first(lines: [Line]) -> List<Line> {
  claim every costs: List<Int> { total_cost(result, costs) == total_cost(lines, costs) }
  claim every case: List<Bool> { any_holds(result, case) == any_holds(lines, case) }

  lines.sorted_by(line => line.size)
}

// Drops the lines that repeat or include another, and returns the rest in order of size.
pub fn without_absorbed(lines: [Line]) -> List<Line> {
  claim every costs: List<Int> {
    if costs.all(cost => cost >= 0) { total_cost(result, costs) <= total_cost(lines, costs) }
  }

  claim every case: List<Bool> { any_holds(result, case) == any_holds(lines, case) }

  var kept = List<Line>(), known = Set<Line>()
  by_size = shortest_first(lines)
  for at, line in by_size {
    invariant every costs: List<Int> {
      if costs.all(cost => cost >= 0) {
        total_cost(kept, costs) <= total_cost(by_size[..at], costs)
      }
    }

    invariant every other in known { kept.has(other) }
    invariant every case: List<Bool> { any_holds(kept, case) == any_holds(by_size[..at], case) }

    if is_absorbed(line, known) { continue }
    known.add(line)
    kept.push(line)
  }

  kept
}

// Adds those of `extra` that the lines absorb, which changes nothing that they accept. The lines
// have to be in order of size.
pub fn with_absorbed(lines: [Line], extra: [Line]) -> List<Line> {
  claim every case: List<Bool> { any_holds(result, case) == any_holds(lines, case) }

  known = Set.of(lines)
  lines + extra.filter(line => is_absorbed(line, known))
}

// The cost of reading the lines, where `costs` has the cost of each part.
pub fn lines_cost(lines: [Line], costs: [Int]) -> Int {
  claim result == total_cost(lines, costs)

  lines.sum(line => line.sum(part => costs[part]))
}

pub fn lines_weight(lines: [Line], weights: [i128]) -> i128 {
  lines.sum(line => line.sum(part => weights[part]))
}

pub fn mention_count(lines: [Line]) -> Int { lines.sum(line => Int(line.size)) }
