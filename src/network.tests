import ./description { Pipe, Source }
import ./samples { village }

// What's wrong with the village after this change, or none if it's accepted.
fn refusal(change: fn(edit Description)) -> Text? {
  var description = village()
  change(edit description)
  _ = Network(description) catch e { return "{e}" }
  none
}

test "a sound description is accepted" {
  expect refusal(_ => {}) is none
}

test "an unknown name is refused, with the part that mentions it" {
  expect refusal(it => it.pipes[1].from = "X") == `pipe "north": there's no junction named "X"`
  expect refusal(it => it.pipes[1].to = "X") == `pipe "north": there's no junction named "X"`
  expect refusal(it => it.valves[0].pipe = "X") == `valve "V1": there's no pipe named "X"`
  expect refusal(it => it.valves[0].junction = "X") == `valve "V1": there's no junction named "X"`
  expect refusal(it => it.sources[0].junction = "trunk")
    == `source "reservoir": there's no junction named "trunk"`
  expect refusal(it => it.customers[1].pipes[1] = "A")
    == `customer "clinic": there's no pipe named "A"`
  expect refusal(it => it.customers[3].junctions[0] = "X")
    == `customer "farm": there's no junction named "X"`
}

test "two parts of one kind can't share a name" {
  expect refusal(it => it.junctions.push("A")) == `two junctions are named "A"`
  expect refusal(it => it.pipes[1].id = "trunk") == `two pipes are named "trunk"`
  expect refusal(it => it.valves[1].id = "V1") == `two valves are named "V1"`
  expect refusal(it => it.sources += copy it.sources) == `two sources are named "reservoir"`
  expect refusal(it => it.customers[0].id = "farm") == `two customers are named "farm"`
}

test "parts of different kinds can share a name" {
  expect refusal(it => it.pipes.push(Pipe { id: "A", from: "A", to: "F" })) is none
}

test "a valve needs an end of its pipe to itself" {
  expect refusal(it => it.valves[0].junction = "C")
    == `valve "V1": its pipe doesn't end at its junction`
  expect refusal(it => it.valves[2].junction = "B")
    == `valve "V3": that end of its pipe already has a valve, so add a pipe between the two`
}

test "a pipe that loops back to its junction has no room for a third valve" {
  expect refusal(it => {
    it.pipes.push(Pipe { id: "loop", from: "F", to: "F" })
    for id in ["L1", "L2", "L3"] { it.valves.push(Valve { id, pipe: "loop", junction: "F" }) }
  }) == `valve "L3": that end of its pipe already has a valve, so add a pipe between the two`
}

test "a network with no parts is accepted, and has no pipe to leak" {
  nothing = Description { junctions: [], pipes: [], valves: [], sources: [], customers: [] }
  expect Network(nothing).plan("") fails UnknownName { kind: :pipe, name: "" }
}

test "a customer needs a connection" {
  expect refusal(it => it.customers[0].pipes = [])
    == `customer "bakery": it isn't connected to any pipe or junction`
}

fn Plan.shutdown(self) -> Shutdown {
  :isolated(shutdown) = @outcome else panic("the leak should be isolated")
  shutdown
}

test "a leak in the ring only cuts off those who have no other feed" {
  expect Network(village()).plan("north") == Plan {
    leak: "north",
    segment: Segment { pipes: ["north"], junctions: [], stuck_valves: [] },
    outcome: :isolated(Shutdown {
      close: ["V2", "V3"],
      losing_supply: ["bakery"],
      already_dry: [],
    }),
  }
}

test "the farm loses supply when its only feed runs through the segment" {
  expect Network(village()).plan("south").shutdown()
    == Shutdown { close: ["V3", "V6", "V7"], losing_supply: ["school", "farm"], already_dry: [] }
}

test "a closed or locked valve takes away the ring's other feed" {
  var description = village()
  description.valves[4].state = each(ValveState.closed, ValveState.locked_closed)
  expect Network(description).plan("north").shutdown().losing_supply == ["bakery", "school", "farm"]
}

test "a second source feeds the far side" {
  var description = village()
  description.sources.push(Source { id: "well", junction: "F" })
  expect Network(description).plan("south").shutdown().losing_supply == ["school"]
}

test "a valve that has a bypass isn't worth closing" {
  var description = village()
  description.pipes.push(Pipe { id: "bypass", from: "C", to: "E" })
  expect Network(description).plan("south").shutdown().close == ["V3", "V6", "V8"]
}

test "a pipe that loops back to its junction needs a valve at both ends" {
  var description = village()
  description.pipes.push(Pipe { id: "loop", from: "F", to: "F" })
  description.valves.push(Valve { id: "L1", pipe: "loop", junction: "F" })
  expect Network(description).plan("loop").shutdown().close == ["V8"]
  description.valves.push(Valve { id: "L2", pipe: "loop", junction: "F" })
  expect Network(description).plan("loop").shutdown().close == ["L1", "L2"]
}

test "a leak with no valve between it and a source can't be isolated" {
  expect Network(village()).plan("trunk").outcome
    == :impossible(Unstoppable { sources: ["reservoir"] })
}

test "the leak has to be in a known pipe" {
  expect Network(village()).plan("A") fails UnknownName { kind: :pipe, name: "A" }
}

test "each stuck valve moves the plan out to the next valves, until there are none" {
  var network = Network(village())
  network.report_stuck("V3")
  expect network.plan("north") == Plan {
    leak: "north",
    segment: Segment { pipes: ["north", "south"], junctions: ["C"], stuck_valves: ["V3"] },
    outcome: :isolated(Shutdown {
      close: ["V2", "V6", "V7"],
      losing_supply: ["bakery", "school", "farm"],
      already_dry: [],
    }),
  }

  network.report_stuck("V2")
  expect network.plan("north").shutdown() == Shutdown {
    close: ["V1", "V4", "V6", "V7"],
    losing_supply: ["bakery", "clinic", "school", "farm"],
    already_dry: [],
  }

  network.report_stuck("V1")
  expect network.plan("north").outcome == :impossible(Unstoppable { sources: ["reservoir"] })
  expect network.plan("north").segment.stuck_valves == ["V1", "V2", "V3"]
}

test "a stuck valve elsewhere changes nothing" {
  var network = Network(village())
  network.report_stuck("V8")
  expect network.plan("north") == Network(village()).plan("north")
}

test "the crew is believed about a valve that's recorded as closed or locked" {
  var description = village()
  description.valves[2].state = each(ValveState.closed, ValveState.locked_closed)
  var network = Network(description)
  expect network.plan("north").shutdown().close == ["V2"]
  network.report_stuck("V3")
  expect network.plan("north").shutdown().close == ["V2", "V6", "V7"]
}

test "a report about an unknown valve is refused" {
  var network = Network(village())
  expect network.report_stuck("V9") fails UnknownName { kind: :valve, name: "V9" }
}

test "a closed or locked valve can be kept closed, and still counts as closed" {
  var description = village()
  description.valves[4].state = each(ValveState.closed, ValveState.locked_closed)
  var network = Network(description)
  network.keep_closed("V5")
  network.keep_closed("V5")
  expect network.plan("north") == Network(description).plan("north")
}

test "a valve that's open, stuck open or unknown can't be kept closed, and nothing changes" {
  var description = village()
  description.valves[2].state = each(ValveState.open, ValveState.stuck_open)
  var network = Network(description)
  expect network.keep_closed("V3") fails NotClosed { valve: "V3" }
  expect network.keep_closed("V9") fails UnknownName { kind: :valve, name: "V9" }
  expect network.plan("north") == Network(description).plan("north")
}

test "a stuck report overrides a request to keep a valve closed" {
  var description = village()
  description.valves[2].state = :closed
  var network = Network(description)
  network.keep_closed("V3")
  network.report_stuck("V3")
  expect network.plan("north").shutdown().close == ["V2", "V6", "V7"]
  expect network.keep_closed("V3") fails NotClosed { valve: "V3" }
}
