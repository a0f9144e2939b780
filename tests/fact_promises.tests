// What holds for any lines and facts. It's all checked by trying every possible case.

import factoring { Fact, Rule, factor, factor_with_facts }
import random

import ./fact_tables {
  columns_of, drawn_facts, drawn_lines, letters, possible_cases, scales_of, spelled_out,
}
import ./helpers { cost_in, has_absorbed_part, is_tidy, parts_of }
import ./line_lists { accept }

type Job { lines: List<List<Char>>, facts: List<Fact<Char>>, costs: List<u32> }

fn drawn_jobs(seed: u64) -> List<Job> {
  var rng = random.new(seed)
  List.filled_by(5, _ => {
    facts = drawn_facts(edit rng)
    lines = drawn_lines(facts, edit rng)
    choices: List<u32> = [1, 0, 3, u32.max_value()]
    choice_count = 1 + rng.below(choices.size)
    Job { lines, facts, costs: letters.map(_ => choices[rng.below(choice_count)]) }
  })
}

fn Job.cost_of(self, letter: Char) -> u32 { cost_in(@costs, letter) }

fn Job.rule(self) -> Rule<Char> {
  factor_with_facts(@lines, @facts, letter => @cost_of(letter))
}

fn Job.plain_rule(self) -> Rule<Char> { factor(@lines, letter => @cost_of(letter)) }

fn Job.effort(self, rule: Rule<Char>) -> (Int, Size) {
  (rule.cost(letter => @cost_of(letter)), rule.conditions().size)
}

// The rule, and every rule inside it.
fn pieces_of(rule: Rule<Char>) -> List<Rule<Char>> { parts_of(rule).flat_map(pieces_of) + [rule] }

test "the rule and the lines give the same answer on every possible case" (seed: u64) {
  for job in drawn_jobs(seed) {
    rule = job.rule()
    for case in possible_cases(job.facts) {
      expect rule.accepts(letter => case.has(letter)) == accept(job.lines, case)
    }
  }
}

test "facts only change the rule for one that's easier to read" (seed: u64) {
  for job in drawn_jobs(seed) {
    (rule, plain) = (job.rule(), job.plain_rule())
    expect rule == plain or job.effort(rule) < job.effort(plain)
  }
}

test "facts that only name the conditions of absorbed lines change nothing" (seed: u64) {
  for job in drawn_jobs(seed) {
    facts = job.facts[..1].list()
    listed = (columns_of(facts) + scales_of(facts)).flatten()
    lines = job.lines + job.lines.map(line => line.filter(letter => not listed.has(letter)))
    unrelated = Job { ..job, lines, facts }
    expect unrelated.rule() == unrelated.plain_rule()
  }
}

test "a condition in every line appears once at most, and one in none doesn't appear" (seed: u64) {
  for job in drawn_jobs(seed) {
    named = job.rule().conditions()
    for letter in named {
      expect job.lines.any(line => line.has(letter))
      if job.lines.all(line => line.has(letter)) { expect named.count(each => each == letter) == 1 }
    }
  }
}

fn Job.is_absorbed(self, line: List<Char>) -> Bool {
  @lines.any(other => accept([other], line) and not accept([line], other))
}

fn Job.is_dead(self, line: List<Char>, cases: [List<Char>]) -> Bool {
  own_cases = cases.filter(case => accept([line], case))
  own_cases.is_empty() or @lines.any(other => {
    own_cases.all(case => accept([other], case))
      and cases.count(case => accept([other], case)) > own_cases.size
  })
}

test "a condition that only dead or absorbed lines have doesn't appear" (seed: u64) {
  for job in drawn_jobs(seed) {
    cases = possible_cases(job.facts)
    for letter in job.rule().conditions() {
      expect job.lines.any(line => {
        line.has(letter) and not job.is_absorbed(line) and not job.is_dead(line, cases)
      })
    }
  }
}

test "a spelled-out column that never changes the answer isn't named" (seed: u64) {
  for job in drawn_jobs(seed) {
    (columns, cases) = (columns_of(job.facts), possible_cases(job.facts))
    named = Job { ..job, lines: spelled_out(job.lines, columns) }.rule().conditions()
    for values in columns {
      if not values.any(value => named.has(value)) { continue }
      expect cases.any(case => {
        changed = case.filter(letter => not values.has(letter)) + [values[0]]
        accept(job.lines, changed) != accept(job.lines, case)
      })
    }
  }
}

test "no group has a whole column, two values that clash or two steps of a scale" (seed: u64) {
  for job in drawn_jobs(seed) {
    for piece in pieces_of(job.rule()) {
      if piece is :at_least(_, _) { continue }
      parts = parts_of(piece)
      for steps in scales_of(job.facts) {
        expect steps.count(step => parts.has(:condition(step))) < 2
      }

      for values in columns_of(job.facts) {
        too_many = if piece is :all_of(_) { 2 } else { values.size }
        expect values.count(value => parts.has(:condition(value))) < too_many
      }
    }
  }
}

test "no group is needless, and shorter parts come first" (seed: u64) {
  for job in drawn_jobs(seed) {
    rule = job.rule()
    expect rule is :all_of([]) | :any_of([]) or is_tidy(rule)
    expect not has_absorbed_part(rule)
    for piece in pieces_of(rule) {
      expect parts_of(piece).map(part => (part.conditions().size, part.conditions())).is_sorted()
    }
  }
}

test "the order of the lines, of the facts and of a column's values doesn't matter" (seed: u64) {
  var rng = random.new(seed)
  for job in drawn_jobs(seed) {
    var mixed = copy job
    rng.shuffle(edit mixed.lines)
    for edit line in mixed.lines { rng.shuffle(edit line) }
    rng.shuffle(edit mixed.facts)
    for edit fact in mixed.facts {
      if edit fact is :column(values) { rng.shuffle(edit values) }
    }

    expect mixed.rule() == job.rule()
  }
}

test "with facts, absorbed lines still leave no trace" (seed: u64) {
  var rng = random.new(seed)
  extras = letters + ['A', 'z']
  for job in drawn_jobs(seed) {
    absorbed = job.lines.map(line => line + [extras[rng.below(extras.size)]])
    expect Job { ..job, lines: absorbed + job.lines }.rule() == job.rule()
  }
}

test "cost_of is only asked about the lines' conditions, and once at most" (seed: u64) {
  for job in drawn_jobs(seed) {
    var asked = List<Char>()
    _ = factor_with_facts(job.lines, job.facts, letter => {
      asked.push(letter)
      1
    })

    expect Set.of(asked).size == asked.size
    expect asked.all(letter => job.lines.any(line => line.has(letter)))
  }
}
