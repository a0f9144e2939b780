// The search tries many divisors, and mustn't need room for all of them at once.

import factoring { Rule, factor }
import random
import tasks

import ./line_lists { some_of }
import ./nested_rules { flattened_group }

// Fails the test if `factor` needs over a megabyte, and a kilobyte for each condition in each line.
fn factor_in_proportion(lines: [List<Int>]) -> Rule<Int> {
  memory = (1 << 20) + 1024 * lines.flatten().size
  tasks.isolated(limits: tasks.Limits { memory }, () => factor(lines, _ => 1))
}

fn numbers(from: Int, count: Int) -> List<Int> { List.filled_by(count, at => from + at) }

fn all_but_one(members: [Int]) -> List<List<Int>> {
  members.map(missing => members.filter(member => member != missing))
}

// Line n has the first n of the steps, and a way out of its own. Each of `endings` takes them all.
fn staircase(step_count: Int, endings: [List<Int>]) -> List<List<Int>> {
  List.filled_by(step_count, n => numbers(0, n) + [1000 + n])
    + endings.map(ending => numbers(0, step_count) + ending)
}

// Any two of the stand-ins qualify. So does each trio, even with a stand-in for one of its three.
fn trios_with_stand_ins(trio_count: Int, stand_ins: [Int]) -> List<List<Int>> {
  trios = List.filled_by(trio_count, at => numbers(1000 + 3 * at, 3))
  pairs = trios.flat_map(trio => all_but_one(trio))
  flattened_group(2, stand_ins.map(each => Rule<Int>.condition(each)))
    + trios
    + pairs.flat_map(pair => stand_ins.map(each => pair + [each]))
}

test "a long checklist that allows one miss fits in memory beside another line" {
  rule = factor_in_proportion(all_but_one(numbers(0, 150)) + [[0, 1000]])
  expect rule.cost(_ => 1) == 152
}

test "a deep rule fits in memory when its last level has to repeat a condition" {
  rule = factor_in_proportion(staircase(300, [[2000, 2001], [2001, 2002], [2002, 2003]]))
  expect rule.cost(_ => 1) == 605
}

test "many groups whose lines are mostly absorbed fit in memory" {
  rule = factor_in_proportion(trios_with_stand_ins(25, numbers(0, 36)))
  expect rule.cost(_ => 1) == 222
}

// Tables with many divisors to try, or large ones.
type Shape = checklist | near_misses | steps | windows | scattered | stand_ins

fn drawn_table(shape: Shape, edit rng: random.Rng) -> List<List<Int>> {
  size = 240 + rng.below(20)
  lines = match shape {
    :checklist => all_but_one(numbers(0, size))
    :near_misses => List.filled_by(size, _ => some_of(numbers(0, size), size - 3, edit rng))
    :steps => staircase(size, List.filled_by(3 + rng.below(5), at => numbers(2000 + at, 2)))
    :windows => List.filled_by(size, at => numbers(at, size / 2))
    :scattered => List.filled_by(size / 8, _ => some_of(numbers(0, 2 * size), size, edit rng))
    :stand_ins => trios_with_stand_ins(size / 10, numbers(0, size / 7))
  }

  // These give a few conditions another use, so that the table has to be searched.
  lines + List.filled_by(1 + rng.below(3), at => [rng.below(size / 7), 3000 + at].list())
}

test "memory stays in proportion to the table" {
  set_time_limit(120s)

  var rng = random.new(1)
  lines = drawn_table(each(Shape.all), edit rng)
  rule = factor_in_proportion(lines)
  expect lines.all(line => rule.accepts(condition => line.has(condition)))
}
