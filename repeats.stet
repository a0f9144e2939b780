// Finds the items that a list has more than once.

pub fn repeats_in<T: Key + Copy + Owned>(items: [T]) -> Set<T> {
  claim every item: T { result.has(item) == (items.count(each => each == item) > 1) }
  claim every item in result { items.has(item) }

  var seen = Set<T>(), repeated = Set<T>()
  for at, item in items {
    invariant every other: T {
      seen.has(other) == (items[..at].count(each => each == other) > 0)
    }

    invariant every other: T {
      repeated.has(other) == (items[..at].count(each => each == other) > 1)
    }

    if not seen.add(item) { repeated.add(item) }
  }

  repeated
}
