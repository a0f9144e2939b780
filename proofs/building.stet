part of building

pub proof fn costs_add_up(parts: [Rule<Size>], prices: [u32]) {
  claim mentions_in(parts).sum(number => price_at(number, prices))
    == parts.sum(part => cost_at(part, prices))
}

pub proof fn group_cost(rule: Rule<Size>, prices: [u32]) {
  about cost_at(rule, prices)
  claim if rule is :all_of(parts) | :any_of(parts) | :at_least(_, parts) {
    cost_at(rule, prices) == parts.sum(part => cost_at(part, prices))
  }

  if rule is :all_of(parts) | :any_of(parts) | :at_least(_, parts) { costs_add_up(parts, prices) }
}

// Any case can be put in terms of numbers.
pub proof fn same_case_exists<C: Equal>(case: [C], conditions: [C]) {
  require conditions.size <= 1 << 48
  claim any numbers: List<Size> { is_same_case(numbers, case, conditions) }

  prove is_same_case(
    range_list(0, conditions.size).filter(at => case.has(conditions[at])),
    case,
    conditions,
  )
}

proof fn below_part_by_part(parts: [Rule<Size>]) {
  claim every count: Int {
    is_below(mentions_in(parts), count) == every part in parts { is_below(mentions(part), count) }
  }
}
