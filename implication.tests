// Each kind of side that an "or" can have, with its conditions in every order.
fn small_sides() -> List<Rule<Size>> {
  singles = List.filled_by(4, number => Rule<Size>.condition(number))
  var sides = copy singles
  for first in singles {
    for second in singles.filter(single => single != first) {
      sides.push(:all_of([first, second]))
      for third in singles.filter(single => single != first and single != second) {
        group: Rule<Size> = :at_least(2, [first, second, third])
        sides += [group, :all_of([group, :condition(4)]), :all_of([first, second, third])]
        sides.push(:all_of([:any_of([first, second]), third]))
      }
    }
  }

  sides
}

test "two sides are always compared if one implies the other" {
  (index, sides) = (FactIndex.new([], [[1, 0]], 5), small_sides())
  for first in sides {
    for second in sides.filter(side => implies(first, side, index)) {
      expect split_by_relation([first, second], index) == ([first, second], [])
    }
  }
}

test "a side that shares no factor and isn't a step is set aside" {
  index = FactIndex.new([], [[1, 0]], 5)
  (step, two, four) = (Rule<Size>.condition(0), Rule<Size>.condition(2), Rule<Size>.condition(4))
  longer: Rule<Size> = :all_of([two, :condition(3)])
  expect split_by_relation([four, step, two, longer], index) == ([step, two, longer], [four])
}
