// Factors tables that are too large for `stet test`, which doesn't optimize. It takes their names,
// and fails unless each gives the right rule in time.

import factoring { Fact, Rule, factor, factor_with_facts }
import random
import tasks

type Problem = no_such_table(Text) | wrong_rule

// If no rule is expected, any will do that costs no more than the one without facts, and has the
// expected cost if there is one. Where the search gives up, that cost shows a change in its budget.
data Job {
  lines: List<List<Text>>,
  columns: List<List<Text>>,
  expected: Text? = none,
  expected_cost: Int? = none,
  time_limit: Duration = 10s,
}

fn Job.is_answered_by(self, rule: Rule<Text>) -> Bool {
  if @expected is some(text) { return "{rule}" == text }
  if @expected_cost is some(cost) and rule.cost(_ => 1) != cost { return false }
  rule.cost(_ => 1) <= factor(@lines, _ => 1).cost(_ => 1)
}

fn yes_or_no(question: Int) -> List<Text> {
  ["q{question.zero_pad(2)} yes", "q{question.zero_pad(2)} no"]
}

// Every combination that has a and at least seven yeses of 13, or b and at least seven noes.
fn two_majorities() -> Job {
  questions = List.filled_by(13, at => yes_or_no(at + 1))
  columns = questions + [["a", "not a"], ["b", "not b"]]
  var lines: List<List<Text>> = [[]]
  for values in columns {
    lines = lines.flat_map(line => values.map(value => line + [value]))
  }

  lines.retain(
    line => line.has(if line.count(value => value.ends_with("yes")) >= 7 { "a" } else { "b" })
  )

  yeses = questions.map(values => values[0]).join(", ")
  noes = questions.map(values => values[1]).join(", ")
  Job {
    lines,
    columns,
    expected: "(a and at least 7 of ({yeses})) or (b and at least 7 of ({noes}))",
    time_limit: 10m,
  }
}

const codes = List.filled_by(41_000, code => code.zero_pad(5))
const permits = codes.map(code => "permit {code}")

// Each of the first 40,000 codes has the lines that `lines_for` gives for its position.
fn by_code(other_columns: [List<Text>], lines_for: fn(Int) -> List<List<Text>>) -> Job {
  Job {
    lines: List.filled_by(40_000, at => lines_for(at)).flatten(),
    columns: other_columns + [codes],
  }
}

fn any_code() -> Text { codes[..40_000].join(" or ") }

// Each line answers `answered` of some yes-or-no columns at random, and leaves the others open.
fn scattered(line_count: Int, answered: Int, column_count: Int) -> Job {
  var rng = random.new(1), columns = List.filled_by(column_count, at => yes_or_no(at))
  lines = List.filled_by(line_count, _ => {
    rng.shuffle(edit columns)
    columns[..answered].map(values => values[rng.below(2)])
  })

  Job { lines, columns }
}

fn job_named(name: Str) -> Job {
  match name {
    "two_majorities" => two_majorities()
    "postal_codes" => Job { ..by_code([], at => [[codes[at]]]), expected: any_code() }
    "adults_by_code" => Job {
      ..by_code([], at => [[codes[at], "adult"]]),
      expected: "adult and ({any_code()})",
    }
    "every_code" => Job {
      lines: codes.map(code => [code].list()),
      columns: [codes],
      expected: "always",
    }
    "billing_by_code" => Job {
      ..by_code([["annual", "monthly"]], at => [[codes[at], "annual"], [codes[at], "monthly"]]),
      expected: any_code(),
    }
    "plan_by_code" => Job {
      lines: codes.map(code => [code, if code < "40000" { "basic" } else { "pro" }].list()),
      columns: [codes, ["basic", "pro"]],
    }
    "code_and_permit" => by_code([], at => [[codes[at], permits[at]]])
    "some_need_a_permit" =>
      by_code([], at => if at % 2 == 0 { [[codes[at]]] } else { [[codes[at], permits[at]]] })
    "code_or_permit" => by_code([], at => [[codes[at]], [permits[at]]])
    "two_large_columns" => by_code([permits], at => [[codes[at], permits[at]]])
    "8_of_30" => Job { ..scattered(10_000, 8, 30), expected_cost: 45_776 }
    "3_of_60" => Job { ..scattered(400, 3, 60), expected: "always" }
    "5_of_30" => Job { ..scattered(10_000, 5, 30), expected: "always" }
    "14_of_30" => Job { ..scattered(5000, 14, 30), expected_cost: 43_891 }
    "30_of_100" => Job { ..scattered(2000, 30, 100), expected_cost: 49_133 }
    "3_of_1200" => Job { ..scattered(3000, 3, 1200), expected_cost: 6825 }
    else => fail Problem.no_such_table(name)
  }
}

fn main() {
  for name in Env.args() {
    job = job_named("{name}")
    facts = job.columns.map(values => Fact<Text>.column(values))
    limits = tasks.Limits { cpu: :total(job.time_limit) }
    start = Clock.monotonic()
    rule = tasks.isolated(limits: limits, () => factor_with_facts(job.lines, facts, _ => 1))
    time = Clock.monotonic() - start
    Console.print("{name}: a cost of {rule.cost(_ => 1)}, after {time}")
    if not job.is_answered_by(rule) { fail Problem.wrong_rule }
  }
}
