// Factors tables that are too large for `stet test`, which doesn't optimize. It takes their names,
// and fails unless each gives the right rule in time.

import factoring { Fact, Rule, factor_with_facts }
import tasks

type Problem = no_such_table(Text) | wrong_rule

data Job {
  lines: List<List<Text>>,
  columns: List<List<Text>>,
  expected: Text,
  time_limit: Duration = 10s,
}

fn yes_or_no(question: Int) -> List<Text> {
  ["q{question.zero_pad(2)} yes", "q{question.zero_pad(2)} no"]
}

// Every combination that has a and at least seven yeses of 13, or b and at least seven noes.
fn two_majorities() -> Job {
  questions = List.filled_by(13, at => yes_or_no(at + 1))
  columns = questions + [["a", "not a"], ["b", "not b"]]
  var lines: List<List<Text>> = [[]]
  for values in columns {
    lines = lines.flat_map(line => values.map(value => line + [value]))
  }

  lines.retain(
    line => line.has(if line.count(value => value.ends_with("yes")) >= 7 { "a" } else { "b" })
  )

  yeses = questions.map(values => values[0]).join(", ")
  noes = questions.map(values => values[1]).join(", ")
  Job {
    lines,
    columns,
    expected: "(a and at least 7 of ({yeses})) or (b and at least 7 of ({noes}))",
    time_limit: 10m,
  }
}

fn codes(count: Int) -> List<Text> { List.filled_by(count, code => code.zero_pad(5)) }

fn postal_codes() -> Job {
  Job {
    lines: codes(40_000).map(code => [code].list()),
    columns: [codes(41_000)],
    expected: codes(40_000).join(" or "),
  }
}

fn adults_by_code() -> Job {
  job = postal_codes()
  Job {
    ..job,
    lines: job.lines.map(line => line + ["adult"]),
    expected: "adult and ({job.expected})",
  }
}

fn job_named(name: Str) -> Job {
  match name {
    "two_majorities" => two_majorities()
    "postal_codes" => postal_codes()
    "adults_by_code" => adults_by_code()
    else => fail Problem.no_such_table(name)
  }
}

fn main() {
  for name in Env.args() {
    job = job_named("{name}")
    facts = job.columns.map(values => Fact<Text>.column(values))
    limits = tasks.Limits { cpu: :total(job.time_limit) }
    start = Clock.monotonic()
    rule = tasks.isolated(limits: limits, () => factor_with_facts(job.lines, facts, _ => 1))
    time = Clock.monotonic() - start
    Console.print("{name}: a cost of {rule.cost(_ => 1)}, after {time}")
    if "{rule}" != job.expected { fail Problem.wrong_rule }
  }
}
