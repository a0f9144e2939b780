// Factors tables that are too large for `stet test`, which doesn't optimize. It takes their names,
// and fails unless each gives the right rule in time.

import factoring { Fact, Rule, factor_with_facts }

type Problem = no_such_table(Text) | wrong_rule

data Job { lines: List<List<Text>>, columns: List<List<Text>>, expected: Text }

fn yes_or_no(question: Int) -> List<Text> {
  ["q{question.zero_pad(2)} yes", "q{question.zero_pad(2)} no"]
}

// Every combination that has a and at least seven yeses of 13, or b and at least seven noes.
fn two_majorities() -> Job {
  questions = List.filled_by(13, at => yes_or_no(at + 1))
  columns = questions + [["a", "not a"], ["b", "not b"]]
  var lines: List<List<Text>> = [[]]
  for values in columns {
    lines = lines.flat_map(line => values.map(value => line + [value]))
  }

  lines.retain(
    line => line.has(if line.count(value => value.ends_with("yes")) >= 7 { "a" } else { "b" })
  )

  yeses = questions.map(values => values[0]).join(", ")
  noes = questions.map(values => values[1]).join(", ")
  Job {
    lines,
    columns,
    expected: "(a and at least 7 of ({yeses})) or (b and at least 7 of ({noes}))",
  }
}

fn job_named(name: Str) -> Job {
  match name {
    "two_majorities" => two_majorities()
    else => fail Problem.no_such_table(name)
  }
}

fn main() {
  for name in Env.args() {
    job = job_named("{name}")
    start = Clock.monotonic()
    rule =
      factor_with_facts(job.lines, job.columns.map(values => Fact<Text>.column(values)), _ => 1)
    time = Clock.monotonic() - start
    Console.print("{name}: a cost of {rule.cost(_ => 1)}, after {time}")
    if "{rule}" != job.expected { fail Problem.wrong_rule }
  }
}
