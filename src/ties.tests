import ./graph { Link }

// Returns the numbers of the ties that are opened. There's a source at place 0, and `pipes` are
// open links.
fn opened(ties: [(Size, Size)], customers: [List<Size>], pipes: [(Size, Size)] = []) -> List<Int> {
  links = (ties + pipes).map(((a, b)) => Link { a, b })
  is_tie = List.filled_by(links.size, link => link < ties.size)
  now_open = open_needed(Graph(6, links), is_tie.map(tie => not tie), is_tie, [0], customers)
  expect now_open[ties.size..].all(open => open)
  List.filled_by(ties.size, tie => tie).filter(tie => now_open[tie])
}

test "a feed may take several ties in a row, and stops at the last customer" {
  expect opened([(3, 4), (3, 2), (1, 2), (0, 1)], [[3]]) == [1, 2, 3]
}

test "no tie is opened for a customer who has water, or whom none can reach" {
  expect opened([(0, 1), (2, 3)], [[1, 0], [3]]) == []
}

test "one tie is enough for a zone" {
  expect opened([(0, 1), (0, 2), (1, 2)], [[1], [2]], pipes: [(1, 2)]) == [0]
}

test "a customer gets no tie of their own if another customer's feeds them" {
  other: Size = each(1, 2)
  expect opened([(0, 1), (0, 2)], [[1, 2], [other]]) == [other - 1]
}

test "nor do they if they're on the way to another customer" {
  expect opened([(0, 1), (0, 2), (2, 3)], [[1, 2], [3]]) == [1, 2]
}

test "of two feeds, the one with fewer ties in a row is taken" {
  expect opened([(0, 1), (1, 2), (2, 3), (0, 4), (4, 3)], [[3]]) == [3, 4]
}

test "a shut link that isn't a tie stays shut" {
  expect open_needed(Graph(2, [Link { a: 0, b: 1 }]), [false], [false], [0], [[1]]) == [false]
}
