import ./description { Pipe }
import ./samples { village }

// What's wrong with the village after this change, or none if it's accepted.
fn refusal(change: fn(edit Description)) -> Text? {
  var description = village()
  change(edit description)
  _ = Network(description) catch e { return "{e}" }
  none
}

test "a sound description is accepted" {
  expect refusal(_ => {}) is none
}

test "an unknown name is refused, with the part that mentions it" {
  expect refusal(it => it.pipes[1].from = "X") == `pipe "north": there's no junction named "X"`
  expect refusal(it => it.pipes[1].to = "X") == `pipe "north": there's no junction named "X"`
  expect refusal(it => it.valves[0].pipe = "X") == `valve "V1": there's no pipe named "X"`
  expect refusal(it => it.valves[0].junction = "X") == `valve "V1": there's no junction named "X"`
  expect refusal(it => it.sources[0].junction = "trunk")
    == `source "reservoir": there's no junction named "trunk"`
  expect refusal(it => it.customers[1].pipes[1] = "A")
    == `customer "clinic": there's no pipe named "A"`
  expect refusal(it => it.customers[3].junctions[0] = "X")
    == `customer "farm": there's no junction named "X"`
}

test "two parts of one kind can't share a name" {
  expect refusal(it => it.junctions.push("A")) == `two junctions are named "A"`
  expect refusal(it => it.pipes[1].id = "trunk") == `two pipes are named "trunk"`
  expect refusal(it => it.valves[1].id = "V1") == `two valves are named "V1"`
  expect refusal(it => it.sources += copy it.sources) == `two sources are named "reservoir"`
  expect refusal(it => it.customers[0].id = "farm") == `two customers are named "farm"`
}

test "parts of different kinds can share a name" {
  expect refusal(it => it.pipes.push(Pipe { id: "A", from: "A", to: "F" })) is none
}

test "a valve needs an end of its pipe to itself" {
  expect refusal(it => it.valves[0].junction = "C")
    == `valve "V1": its pipe doesn't end at its junction`
  expect refusal(it => it.valves[2].junction = "B")
    == `valve "V3": that end of its pipe already has a valve, so add a pipe between the two`
}

test "a customer needs a connection" {
  expect refusal(it => it.customers[0].pipes = [])
    == `customer "bakery": it isn't connected to any pipe or junction`
}
