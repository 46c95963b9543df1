test "names are numbered in order" {
  names = Names(:pipe, ["b", "a", "c"])
  expect names.number_of("a") == 1 and names.of_numbers([2, 0]) == ["c", "b"]
}

test "a name has to match exactly" {
  name = each("p1", "P1 ", "")
  expect Names(:pipe, ["P1"]).number_of(name) fails UnknownName { kind: :pipe, .. }
}

test "a name can't be used twice" {
  expect Names(:valve, ["V1", "V2", "V1"]) fails DuplicateName { kind: :valve, name: "V1" }
}
