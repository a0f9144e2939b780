// Lines over numbered conditions, and absorption.

part proofs/lines

// The numbers of the parts that must all hold, in ascending order and without repeats. A part is a
// condition, or a piece of the rule that has already been nested.
pub type Line = List<Size>

// `truths` says whether each part is true. It isn't a *case*, which is always a list of the
// conditions that are true.
pub spec fn is_true(part: Int, truths: [Bool]) -> Bool { 0 <= part < truths.size and truths[part] }

pub spec fn all_hold(line: [Size], truths: [Bool]) -> Bool {
  every part in line { is_true(part, truths) }
}

pub spec fn any_holds(lines: [Line], truths: [Bool]) -> Bool {
  any line in lines { all_hold(line, truths) }
}

pub spec fn line_cost(line: [Size], costs: [Int]) -> Int {
  line.sum(part => if part < costs.size { costs[part] } else { 0 })
}

pub spec fn total_cost(lines: [Line], costs: [Int]) -> Int {
  lines.sum(line => line_cost(line, costs))
}

pub spec fn total_size(lines: [Line]) -> Int { lines.sum(line => line.size) }

pub spec fn appears_in(part: Size, lines: [Line]) -> Bool {
  any line in lines { line.has(part) }
}

// Each of `lines` only has parts that are in `sources`.
pub spec fn are_drawn_from(lines: [Line], sources: [Line]) -> Bool {
  every line in lines {
    every number in line { appears_in(number, sources) }
  }
}

// The lines only have parts whose numbers are less than `count`.
pub spec fn are_below(lines: [Line], count: Int) -> Bool {
  every line in lines { is_below(line, count) }
}

pub spec fn is_below(line: [Size], count: Int) -> Bool {
  every part in line { part < count }
}

pub spec fn is_ascending<T: Ordered>(items: [T]) -> Bool {
  every later in 0..items.size {
    every earlier in 0..later { items[earlier] < items[later] }
  }
}

pub spec fn is_shortest_first(lines: [Line]) -> Bool {
  every later in 0..lines.size {
    every earlier in 0..later { lines[earlier].size <= lines[later].size }
  }
}

// The next three are about the user's lines as well as numbered ones.

pub spec fn asks_for_all<C: Equal>(line: [C], other: [C]) -> Bool {
  every condition in other { line.has(condition) }
}

// `line` is one of the lines with more conditions added.
pub spec fn only_adds_to<C: Equal>(line: [C], lines: [List<C>]) -> Bool {
  any other in lines { asks_for_all(line, other) and not asks_for_all(other, line) }
}

// Each of `lines` is one of `bases`, with or without more conditions.
pub spec fn all_build_on<C: Equal>(lines: [List<C>], bases: [List<C>]) -> Bool {
  every line in lines {
    any base in bases { asks_for_all(line, base) }
  }
}

// Whether `line` asks for everything that `other` does.
pub fn includes(line: [Size], other: [Size]) -> Bool {
  claim if result { asks_for_all(line, other) }
  claim if is_ascending(line) and is_ascending(other) and asks_for_all(line, other) { result }

  var at: Size = 0
  for wanted in other {
    while at < line.size and line[at] < wanted { at += 1 }
    if at == line.size or line[at] != wanted { return false }
  }

  true
}

// The line that asks for both of these, which have nothing in common.
pub fn joined(first: Line, second: Line) -> Line {
  claim every truths: List<Bool> {
    all_hold(result, truths) == (all_hold(first, truths) and all_hold(second, truths))
  }

  claim every count: Int {
    if is_below(first, count) and is_below(second, count) { is_below(result, count) }
  }

  (first + second).sorted()
}

// Whether `line` includes one of `known`, so that it accepts no case that they don't. The known
// lines have to be in order of size.
pub fn is_absorbed(line: Line, known: Set<Line>) -> Bool {
  claim every truths: List<Bool> {
    if result and all_hold(line, truths) {
      any other in known { all_hold(other, truths) }
    }
  }

  claim if result {
    any other in known { asks_for_all(line, other) }
  }

  claim if is_ascending(line)
      and (every other in known { is_ascending(other) })
      and is_shortest_first(known.keys())
      and not result {
    every other in known { not asks_for_all(line, other) }
  } by {
    prove every other in known {
      if asks_for_all(line, other) { other == line or other.size < line.size }
    } by {
      included_is_shorter(line, other)
    }
  }

  if known.has(line) { return true }
  for other in known {
    if other.size >= line.size { break }
    if includes(line, other) { return true }
  }

  false
}

pub fn shortest_first(lines: [Line]) -> List<Line> {
  claim every costs: List<Int> { total_cost(result, costs) == total_cost(lines, costs) }
  claim every truths: List<Bool> { any_holds(result, truths) == any_holds(lines, truths) }
  claim is_permutation(result, lines) and is_shortest_first(result)

  lines.sorted_by(line => line.size)
}

// Drops the lines that repeat or include another, and returns the rest in order of size.
pub fn without_absorbed(lines: [Line]) -> List<Line> {
  claim every costs: List<Int> {
    if costs.all(cost => cost >= 0) { total_cost(result, costs) <= total_cost(lines, costs) }
  }

  claim every truths: List<Bool> { any_holds(result, truths) == any_holds(lines, truths) }
  claim every line in result { lines.has(line) }
  claim total_size(result) <= total_size(lines)
  claim all_build_on(lines, result)

  spec are_standard = every line in lines { is_ascending(line) }
  claim if are_standard {
    every line in lines { result.has(line) == not only_adds_to(line, lines) }
  }

  var kept = List<Line>(), known = Set<Line>()
  by_size = shortest_first(lines)
  for at, line in by_size {
    invariant every costs: List<Int> {
      if costs.all(cost => cost >= 0) {
        total_cost(kept, costs) <= total_cost(by_size[..at], costs)
      }
    }

    invariant total_size(kept) <= total_size(by_size[..at])
    invariant known.keys() == kept and is_shortest_first(kept)
    invariant every other in kept { by_size[..at].has(other) }

    // Each line so far builds on one that was kept.
    invariant all_build_on(by_size[..at], kept)

    // None of those is absorbed.
    invariant if are_standard {
      every other in kept { not only_adds_to(other, lines) }
    }

    invariant every truths: List<Bool> {
      any_holds(kept, truths) == any_holds(by_size[..at], truths)
    }

    if is_absorbed(line, known) { continue }

    // A line that this one adds to is shorter, so it came earlier and builds on one that was kept.
    prove every other in lines {
      if are_standard and asks_for_all(line, other) { asks_for_all(other, line) }
    } by {
      included_is_shorter(line, other)

      // Without this step, the proof only just passes.
      prove other == line or by_size[..at].has(other)
      prove every base in kept { not asks_for_all(line, base) }
      prove every base in kept { not asks_for_all(other, base) }
    }

    known.add(line)
    kept.push(line)
  }

  proof only_absorbed_are_dropped(kept, lines)
  kept
}

// Adds those of `extra` that the lines absorb and don't have, which changes nothing that they
// accept. The lines have to be in order of size.
pub fn with_absorbed(lines: [Line], extra: [Line]) -> List<Line> {
  claim every truths: List<Bool> { any_holds(result, truths) == any_holds(lines, truths) }
  claim every line in result { lines.has(line) or extra.has(line) }

  known = Set.of(lines)
  lines + extra.filter(line => not known.has(line) and is_absorbed(line, known))
}

// The cost of reading the lines, where `costs` has the cost of each part.
pub fn lines_cost(lines: [Line], costs: [Int]) -> Int {
  proved require are_below(lines, costs.size)
  claim result == total_cost(lines, costs)

  lines.sum(line => line.sum(part => costs[part]))
}

pub fn lines_weight(lines: [Line], weights: [i128]) -> i128 {
  proved require are_below(lines, weights.size)

  lines.sum(line => line.sum(part => weights[part]))
}

pub fn mention_count(lines: [Line]) -> Int {
  claim result == total_size(lines)

  lines.sum(line => Int(line.size))
}
