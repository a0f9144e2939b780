// In these tests a condition is a letter, and "ab cd" stands for the lines "a and b" and "c and d".

import factoring { Rule, factor }
import random

import ./line_lists { accept, every_case }

pub fn letter_lines(text: Str) -> List<List<Char>> { text.words().map(word => word.char_list()) }

// `costs` has a cost for each letter, from "a" on.
pub fn cost_in(costs: [u32], letter: Char) -> u32 { costs[Int(letter) - Int('a')] }

// The nested rule for some lines whose conditions all cost the same, on one line.
pub fn factored(text: Str) -> Text { "{factor(letter_lines(text), _ => 1)}" }

// Generated lists often have a short line that absorbs the rest, so this makes fuller tables.
pub fn crowded_lines(seed: u64) -> List<List<Char>> {
  var rng = random.new(seed), letters = "abcdefg".char_list()
  width = 2 + rng.below(3)
  List.filled_by(1 + rng.below(40), _ => {
    rng.shuffle(edit letters)
    letters[..width + Int(rng.below(4) > 0)].list()
  })
}

// Checks what the package promises of any lines, straight from the words of SPEC.md.
pub fn check_promises(lines: [List<Char>], cost_of: fn(Char) -> u32) {
  rule = factor(lines, cost_of)
  letters = Set.of(lines.flatten())
  for case in every_case(letters.keys()) {
    expect rule.accepts(letter => case.has(letter)) == accept(lines, case)
  }

  expect rule.cost(cost_of) <= lines.flatten().sum(letter => Int(cost_of(letter)))
  for letter in letters {
    if lines.all(line => line.has(letter)) {
      expect rule.conditions().count(each => each == letter) == 1
    }
  }

  expect factor(lines.reversed(), cost_of) == rule
  expect rule is :all_of([]) | :any_of([]) or is_tidy(rule)
  expect not has_absorbed_part(rule)
}

pub fn parts_of<C: Copy + Owned>(rule: Rule<C>) -> List<Rule<C>> {
  match rule {
    :condition(_) => []
    :all_of(parts) | :any_of(parts) | :at_least(_, parts) => parts
  }
}

// No group is too small to need, repeats its parent's word, or is an "and" or an "or" in disguise.
pub fn is_tidy(rule: Rule<Char>) -> Bool {
  match rule {
    :condition(_) => true
    :all_of(parts) => parts.size > 1 and parts.all(part => part is not :all_of(_) and is_tidy(part))
    :any_of(parts) => parts.size > 1 and parts.all(part => part is not :any_of(_) and is_tidy(part))
    :at_least(needed, parts) => 1 < needed < parts.size and parts.all(is_tidy)
  }
}

// Whether, at any depth, a part of an "or" is another of its parts with more required, or a part of
// an "and" is another with more allowed. A repeated part counts too.
pub fn has_absorbed_part<C: Copy + Owned + Shown>(rule: Rule<C>) -> Bool {
  terms = match rule {
    :condition(_) => return false
    :at_least(_, parts) => return parts.any(part => has_absorbed_part(part))
    :any_of(parts) => parts.map(part => if part is :all_of(inner) { inner } else { [part].list() })
    :all_of(parts) => parts.map(part => if part is :any_of(inner) { inner } else { [part].list() })
  }

  sets = terms.map(own => Set.of(own.map(term => in_any_order(term))))
  sets.any(set => sets.count(other => set.has_all(other)) > 1)
    or (rule is :any_of(parts) | :all_of(parts) and parts.any(part => has_absorbed_part(part)))
}

// Two rules give the same text if they only differ in the order of their parts.
fn in_any_order<C: Owned + Shown>(rule: Rule<C>) -> Text {
  match rule {
    :condition(condition) => "{condition}"
    :all_of(parts) => "all {parts.map(part => in_any_order(part)).sorted()}"
    :any_of(parts) => "any {parts.map(part => in_any_order(part)).sorted()}"
    :at_least(needed, parts) => "{needed} {parts.map(part => in_any_order(part)).sorted()}"
  }
}
