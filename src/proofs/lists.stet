// Lemmas about lists of numbers.
part of network

spec fn is_ascending(numbers: [Size]) -> Bool {
  every j in 0..numbers.size {
    every i in 0..j { numbers[i] < numbers[j] }
  }
}

proof fn ascending_pairs(numbers: [Size]) {
  require every i in 1..numbers.size { numbers[i - 1] < numbers[i] }
  claim is_ascending(numbers)

  if numbers.size > 0 { ascending_pairs(numbers[..numbers.size - 1]) }
}

// Naming the numbers of the items that pass a test is the same as filtering the items.
proof fn picks<T: Exact>(
  items: [T],
  numbers: [Size],
  test: pure fn(T) -> Bool,
  name: pure fn(T) -> Text,
  all: [Text],
) {
  require is_ascending(numbers), every number in numbers { number < items.size }
  require every i, item in items { numbers.has(i) == test(item) and all.get(i) == name(item) }
  decreases items.size
  claim numbers.map(number => all[number]) == items.filter(test).map(name)

  if items.last() is some(last) {
    spec before = items[..items.size - 1]
    if test(last) {
      // The numbers ascend, so the last one is this item's.
      prove numbers.last() == before.size
      picks(before, numbers[..numbers.size - 1], test, name, all)
    } else {
      picks(before, numbers, test, name, all)
    }
  }
}

proof fn filters_agree<T: Exact>(items: [T], test: pure fn(T) -> Bool, other: pure fn(T) -> Bool) {
  require every item in items { test(item) == other(item) }
  decreases items.size
  claim items.filter(test) == items.filter(other)

  if items.size > 0 { filters_agree(items[..items.size - 1], test, other) }
}

proof fn ends_of_pipes(pipes: [Size], ends: [Size]) {
  require is_ascending(pipes), every pipe in pipes { pipe < 1 << 48 }
  require ends == pipes.flat_map(pipe => ends_of(pipe))
  decreases pipes.size
  claim is_ascending(ends)
  claim every link: Size { ends.has(link) == pipes.has(link / 2) }

  if pipes.last() is some(last) {
    spec before = pipes[..pipes.size - 1]
    spec earlier = before.flat_map(pipe => ends_of(pipe))
    ends_of_pipes(before, earlier)
  }
}
