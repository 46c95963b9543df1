// Places 0 to 3 make a ring, and 4 stands alone.
fn ring() -> Graph {
  Graph(5, [Link { a: 0, b: 1 }, Link { a: 1, b: 2 }, Link { a: 2, b: 3 }, Link { a: 3, b: 0 }])
}

test "water goes the long way round a shut link" {
  expect ring().flood([false, true, true, true], [0]) == [true, true, true, true, false]
}

test "two shut links split a ring" {
  expect ring().flood([false, true, false, true], [0]) == [true, false, false, true, false]
}

test "water spreads from every start, and from nowhere else" {
  expect ring().flood([false, true, false, true], [4, 2, 2]) == [false, true, true, false, true]
  expect ring().flood([true, true, true, true], []) == [false, false, false, false, false]
}

test "a flood can be added to, and says which places it has added" {
  is_open = [false, true, false, true]
  var is_wet = ring().flood(is_open, [0])
  expect ring().spread(is_open, [3, 2, 2], edit is_wet).sorted() == [1, 2]
  expect is_wet == [true, true, true, true, false]
  expect ring().spread(is_open, [1], edit is_wet) == []
}
