// Lists of parts' numbers. They're kept in ascending order, which is the description's.

pub spec fn is_ascending(numbers: [Size]) -> Bool {
  every j in 0..numbers.size {
    every i in 0..j { numbers[i] < numbers[j] }
  }
}

// These are just the numbers below `count` that pass the test, in order and with no repeats.
pub spec fn lists(numbers: [Size], count: Size, test: pure fn(Size) -> Bool) -> Bool {
  (every number in numbers { number < count })
    and (every number in 0..count { numbers.has(number) == test(number) })
    and is_ascending(numbers)
}

pub fn numbers_where(count: Size, test: pure fn(Size) -> Bool) -> List<Size> {
  var numbers = List<Size>()
  for number in 0..count {
    invariant lists(numbers, number, test)

    if test(number) { numbers.push(number) }
  }

  numbers
}

// Filtering keeps the numbers in order.
pub proof fn filter_lists(numbers: [Size], count: Size, keep: pure fn(Size) -> Bool) {
  require lists(numbers, count, number => numbers.has(number))
  decreases numbers.size
  claim lists(numbers.filter(keep), count, number => numbers.has(number) and keep(number))
  claim every number in numbers { number <= numbers[numbers.size - 1] }

  if numbers.size > 0 { filter_lists(numbers[..numbers.size - 1], count, keep) }
}

// Naming the numbers of the items that pass a test is the same as filtering the items.
pub proof fn picks<T: Exact>(
  items: [T],
  numbers: [Size],
  test: pure fn(T) -> Bool,
  name: pure fn(T) -> Text,
  all: [Text],
) {
  require is_ascending(numbers), every number in numbers { number < items.size }
  require every i, item in items { numbers.has(i) == test(item) and all.get(i) == name(item) }
  decreases items.size
  claim numbers.map(number => all[number]) == items.filter(test).map(name)

  if items.last() is some(last) {
    spec before = items[..items.size - 1]
    if test(last) {
      // The numbers ascend, so the last one is this item's.
      prove numbers.last() == before.size
      picks(before, numbers[..numbers.size - 1], test, name, all)
    } else {
      picks(before, numbers, test, name, all)
    }
  }
}

pub proof fn filters_agree<T: Exact>(
  items: [T],
  test: pure fn(T) -> Bool,
  other: pure fn(T) -> Bool,
) {
  require every item in items { test(item) == other(item) }
  decreases items.size
  claim items.filter(test) == items.filter(other)

  if items.size > 0 { filters_agree(items[..items.size - 1], test, other) }
}
