part of building

pub proof fn costs_add_up(parts: [Rule<Size>], prices: [u32]) {
  claim mentions_in(parts).sum(number => price_at(number, prices))
    == parts.sum(part => cost_at(part, prices))
}

pub proof fn group_cost(rule: Rule<Size>, prices: [u32]) {
  about cost_at(rule, prices)
  claim if rule is :all_of(parts) | :any_of(parts) | :at_least(_, parts) {
    cost_at(rule, prices) == parts.sum(part => cost_at(part, prices))
  }

  if rule is :all_of(parts) | :any_of(parts) | :at_least(_, parts) { costs_add_up(parts, prices) }
}

// Any case can be put in terms of numbers.
pub proof fn same_case_exists<C: Equal>(case: [C], conditions: [C]) {
  require conditions.size <= 1 << 48
  claim any numbers: List<Size> { is_same_case(numbers, case, conditions) }

  prove is_same_case(
    range_list(0, conditions.size).filter(at => case.has(conditions[at])),
    case,
    conditions,
  )
}

proof fn below_part_by_part(parts: [Rule<Size>]) {
  claim every count: Int {
    is_below(mentions_in(parts), count) == every part in parts { is_below(mentions(part), count) }
  }
}

// Two rules that cost the same at any prices name each condition as often.
pub proof fn same_cost_is_within(first: Rule<Size>, second: Rule<Size>, count: Size) {
  require count <= 1 << 48, is_below(mentions(first), count)
  require every prices: List<u32> { cost_at(first, prices) == cost_at(second, prices) }
  claim is_within(mentions(first), mentions(second))

  prove every number in 0..count {
    mentions(first).count(each => each == number) == mentions(second).count(each => each == number)
  } by {
    cost_counts(first, number, price_only(number, count))
    cost_counts(second, number, price_only(number, count))
  }
}

spec fn price_only(number: Int, count: Int) -> [u32] {
  range_list(0, count).map(each => if each == number { u32(1) } else { u32(0) })
}

proof fn cost_counts(rule: Rule<Size>, number: Size, prices: [u32]) {
  require number < prices.size, every at, price in prices { price == Int(at == number) }
  claim cost_at(rule, prices) == mentions(rule).count(each => each == number)
}

pub proof fn fewer_parts(parts: [Rule<Size>], is_kept: fn(Rule<Size>) -> Bool) {
  claim is_within(mentions_in(parts.filter(is_kept)), mentions_in(parts))

  counts_add_up(parts)
  counts_add_up(parts.filter(is_kept))
}

pub proof fn parts_split(parts: [Rule<Size>], is_first: fn(Rule<Size>) -> Bool) {
  claim is_within(
    mentions_in(parts.filter(is_first)) + mentions_in(parts.filter(part => not is_first(part))),
    mentions_in(parts),
  )

  counts_add_up(parts)
  counts_add_up(parts.filter(is_first))
  counts_add_up(parts.filter(part => not is_first(part)))
}

pub proof fn counts_add_up(parts: [Rule<Size>]) {
  claim every number: Size {
    mentions_in(parts).count(each => each == number) == times_named(number, parts)
  }
}

pub spec fn times_named(number: Size, parts: [Rule<Size>]) -> Int {
  parts.sum(part => mentions(part).count(each => each == number))
}
