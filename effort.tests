fn all_named(numbers: [Size]) -> Rule<Size> { :all_of(numbers.map(number => :condition(number))) }

test "cost comes first, and then the number of conditions, by effort and by weight" {
  prices: List<u32> = [0, 1, u32.max_value()]
  easiest_first: List<List<Size>> = [[], [0], [0, 0], [1], [0, 0, 1], [1, 1], [2], [2, 0], [2, 2]]
  efforts = easiest_first.map(numbers => effort_at(all_named(numbers), prices))
  for at in 1..efforts.size {
    expect efforts[at - 1] < efforts[at]
    expect efforts[at - 1].weight() < efforts[at].weight()
  }
}
