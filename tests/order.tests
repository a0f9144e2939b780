// The order of a group's parts, checked from the words of NOTES.md.

import factoring { Rule, factor }
import random

import ./helpers { crowded_lines, factored, parts_of }
import ./nested_rules { flattened, random_rule }

// Byte by byte, these aren't in the order of a dictionary, of their lengths or of their numbers.
// Some begin with others, so that joining two texts can change which comes first.
const awkward_names: List<Text> = ["", "10", "9", "B", "a", "a b", "ab", "b", "z", "é", "ｚ", "😀"]

// Renames the letters of a crowded table, and gives all its lines up to two more conditions.
fn drawn_table(seed: u64) -> List<List<Text>> {
  var rng = random.new(seed), names = copy awkward_names
  rng.shuffle(edit names)
  shared = names[7..7 + rng.below(3)].list()
  crowded_lines(seed).map(line => line.map(letter => names[Int(letter) - Int('a')]) + shared)
}

fn may_come_before(first: Rule<Text>, second: Rule<Text>) -> Bool {
  (firsts, seconds) = (first.conditions(), second.conditions())
  if firsts.size != seconds.size { return firsts.size < seconds.size }
  for at, name in firsts {
    if name != seconds[at] { return name.bytes < seconds[at].bytes }
  }

  true
}

fn check_parts(parts: [Rule<Text>]) {
  for at in 1..parts.size { expect may_come_before(parts[at - 1], parts[at]) }
  for part in parts { check_parts(parts_of(part)) }
}

fn check_order(lines: [List<Text>], cost_of: fn(Text) -> u32) {
  rule = factor(lines, cost_of)
  shared = Set.of(lines.flatten()).filter(name => lines.all(line => line.has(name))).keys()
  leading = shared.sorted_by(name => copy name.bytes).map(name => Rule<Text>.condition(name))

  parts = if rule is :all_of(inner) { inner } else { [rule] }
  expect parts.starts_with(leading)
  check_parts(parts[leading.size..])
}

test "shared conditions come first, then shorter parts, and ties go by text" (
  seed: u64,
  costs: [u32; 12],
) {
  check_order(drawn_table(seed), name => {
    costs[awkward_names.find(name) else panic("it's one of the names")]
  })
}

// Crowded tables seldom have a group with several nested members, or parts that begin alike.
test "the same holds of tables that spell out a nested rule" (seed: u64) {
  var rng = random.new(seed), names = copy awkward_names
  for _ in 0..10 {
    rng.shuffle(edit names)
    source = random_rule(List.filled_by(12, at => at % (8 + rng.below(5))), edit rng)
    check_order(flattened(source).map(line => line.map(at => names[at])), name => u32(name.size))
  }
}

test "the same holds of any texts" (lines: List<List<Text>>) {
  check_order(lines, name => u32(name.size % 3))
}

test "a shorter part has fewer conditions, whatever they cost and however long their texts are" {
  lines: List<List<Text>> = [["a", "b"], ["the dearest and longest"]]
  expect "{factor(lines, name => u32(name.size))}" == `"the dearest and longest" or (a and b)`
}

test "parts that begin with the same condition go by the next one" {
  expect factored("ab ac ad bc bd cd ae af ag ef eg fg")
    == "at least 2 of (a, b, c, d) or at least 2 of (a, e, f, g)"
}

test "numbers go by their text, and not by their value" {
  expect "{factor<Int>([[9, 20, 3], [10, 20, 3], [-1, 20, 3]], _ => 1)}"
    == "20 and 3 and (-1 or 10 or 9)"
}
