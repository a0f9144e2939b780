// What "easier to read" means. The search and each choice between two rules all go by this.

import ./building { cost_at }
import ./lines { is_below }
import ./rules { Rule, mentions }

// Lower is easier to read. Cost comes first, and the number of conditions settles ties, so that
// conditions which cost nothing are still pulled out. Both count repeats.
pub data Effort { cost: Int, condition_count: Size }

Effort is Ordered

pub fn effort_at(rule: Rule<Size>, prices: [u32]) -> Effort {
  proved require is_below(mentions(rule), prices.size)
  claim result.cost == cost_at(rule, prices) and result.condition_count == mentions(rule).size

  numbers = rule.conditions()
  Effort { cost: numbers.sum(number => Int(prices[number])), condition_count: numbers.size }
}

pub fn is_easier(rule: Rule<Size>, other: Rule<Size>, prices: [u32]) -> Bool {
  proved require is_below(mentions(rule), prices.size), is_below(mentions(other), prices.size)
  claim result
    == (cost_at(rule, prices) < cost_at(other, prices)
      or (cost_at(rule, prices) == cost_at(other, prices)
        and mentions(rule).size < mentions(other).size))

  effort_at(rule, prices) < effort_at(other, prices)
}

// The effort as one number, which the search can add up and multiply.
pub fn Effort.weight(self) -> i128 { (i128(@cost) << 32) + @condition_count }

// Weights are in the order of their efforts, for any rule of up to four billion conditions.
pub proof fn lighter_is_easier(first: Effort, second: Effort) {
  require first.condition_count < 1 << 32, second.condition_count < 1 << 32
  claim (first.weight() < second.weight()) == (first < second)
}
