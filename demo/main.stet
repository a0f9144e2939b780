// A program that uses the package. A lender's approval table is exported as one line for each way
// to qualify, and someone has to review it.

import factoring

// The cost is how hard a reviewer finds the condition to read.
table Check | label: Str                    | cost: u32 {
  adult     | "is an adult"                 | 1
  resident  | "is a resident"               | 1
  employed  | "is employed"                 | 1
  pensioner | "draws a pension"             | 1
  homeowner | "owns a home"                 | 1
  savings   | "has three months' savings"   | 2
  on_time   | "has paid on time for a year" | 3
  low_debt  | "owes under 30% of their pay" | 3
  guarantor | "has a guarantor"             | 1
  small     | "is asking for under $2,000"  | 2
}

Check is Shown {
  fn text(self) -> Text { @label }
}

const exported: List<List<Check>> = [
  [:adult, :resident, :employed, :homeowner, :savings],
  [:adult, :resident, :employed, :homeowner, :on_time],
  [:adult, :resident, :employed, :homeowner, :low_debt],
  [:adult, :resident, :employed, :savings, :on_time],
  [:adult, :resident, :employed, :savings, :low_debt],
  [:adult, :resident, :employed, :on_time, :low_debt],
  [:adult, :resident, :pensioner, :homeowner, :savings],
  [:adult, :resident, :pensioner, :homeowner, :on_time],
  [:adult, :resident, :pensioner, :homeowner, :low_debt],
  [:adult, :resident, :pensioner, :savings, :on_time],
  [:adult, :resident, :pensioner, :savings, :low_debt],
  [:adult, :resident, :pensioner, :on_time, :low_debt],
  [:adult, :resident, :small, :guarantor],
  [:adult, :resident, :small, :guarantor, :employed],
  [:adult, :resident, :small, :on_time],
]

fn main() {
  rule = factoring.factor(exported, check => check.cost)
  Console.print(rule.outline())

  before = exported.flatten().sum(check => Int(check.cost))
  Console.print("Reading cost: {rule.cost(check => check.cost)}, down from {before}")

  applicant: List<Check> = [:adult, :resident, :pensioner, :homeowner, :savings]
  Console.print(
    "A retired homeowner with savings qualifies: {rule.accepts(check => applicant.has(check))}"
  )
}
