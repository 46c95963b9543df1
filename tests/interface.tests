// Imports the library by its name, and so sees only what another project would.

import valve_isolation {
  BadPart, Customer, Description, DuplicateName, Network, NotClosed, Pipe, Plan, Segment, Shutdown,
  Source, UnknownName, Unstoppable, Valve,
}

fn farm() -> Description {
  Description {
    junctions: ["A", "B"],
    pipes: [Pipe { id: "main", from: "A", to: "B" }],
    valves: [Valve { id: "V1", pipe: "main", junction: "A", state: :open }],
    sources: [Source { id: "well", junction: "A" }],
    customers: [Customer { id: "barn", junctions: ["B"] }],
  }
}

test "a caller can describe a network in code, and read all of either outcome" {
  var network = Network(farm())
  expect network.plan("main") == Plan {
    leak: "main",
    segment: Segment { pipes: ["main"], junctions: ["B"], stuck_valves: [] },
    outcome: :isolated(Shutdown { close: ["V1"], losing_supply: ["barn"], already_dry: [] }),
  }

  network.report_stuck("V1")
  expect network.plan("main").outcome == :impossible(Unstoppable { sources: ["well"] })
}

test "a caller can ask for a back-feed, and keep its valve closed" {
  var description = farm()
  description.junctions.push("C")
  description.pipes.push(Pipe { id: "link", from: "B", to: "C" })
  description.valves.push(Valve { id: "V2", pipe: "main", junction: "B" })
  description.valves.push(Valve { id: "T1", pipe: "link", junction: "B", state: :closed })
  description.sources.push(Source { id: "tower", junction: "C" })
  plain = Shutdown { close: ["V1", "V2"], losing_supply: ["barn"], already_dry: [] }

  var network = Network(description)
  expect network.keep_closed("V2") fails NotClosed { valve: "V2" }
  expect network.plan("main", backfeed: true).outcome == :isolated(Shutdown {
    ..plain,
    open: some(["T1"]),
    losing_supply: [],
    back_fed: some(["barn"]),
  })

  expect network.plan("main").outcome == :isolated(plain)

  network.keep_closed("T1")
  expect network.plan("main", backfeed: true).outcome
    == :isolated(Shutdown { ..plain, open: some([]), back_fed: some([]) })
}

const hill_json: [u8] = embed "../examples/hill.json"

test "a valve that's kept closed is overridden in every plan once it's reported stuck" {
  var network = Network(Description.from_json(hill_json))
  network.keep_closed("T1")
  expect network.plan("lane").overridden == []

  network.report_stuck("T1")
  for leak in ["lane", "trunk", "lane"] { expect network.plan(leak).overridden == ["T1"] }
}

test "a report about a copy of a network leaves the original as it was" {
  var original = Network(Description.from_json(hill_json))
  original.keep_closed("T1")
  var told = copy original
  told.report_stuck("T1")

  segment = Segment { pipes: ["lane"], junctions: ["E"], stuck_valves: [] }
  shutdown = Shutdown {
    close: ["V7", "V8"],
    leave_open: some([]),
    open: some([]),
    losing_supply: [],
    back_fed: some([]),
    already_dry: [],
  }

  expect told.plan("lane", backfeed: true, skip_dead_ends: true)
    == Plan { leak: "lane", overridden: ["T1"], segment, outcome: :isolated(shutdown) }
  expect original.plan("lane", backfeed: true, skip_dead_ends: true) == Plan {
    leak: "lane",
    overridden: [],
    segment,
    outcome: :isolated(Shutdown {
      ..shutdown,
      close: ["V7"],
      leave_open: some(["V8"]),
      losing_supply: ["farm"],
    }),
  }
}

test "a caller can skip dead ends in one plan, and not in the next" {
  var description = farm()
  description.valves.push(Valve { id: "V2", pipe: "main", junction: "B" })
  plain = Shutdown { close: ["V1", "V2"], losing_supply: ["barn"], already_dry: [] }

  network = Network(description)
  expect network.plan("main", skip_dead_ends: true).outcome
    == :isolated(Shutdown { ..plain, close: ["V1"], leave_open: some(["V2"]) })
  expect network.plan("main").outcome == :isolated(plain)
}

test "a caller can tell each refusal from the others" {
  expect Network(Description { ..farm(), junctions: ["A", "B", "A"] }) fails DuplicateName {
    kind: :junction,
    name: "A",
  }

  expect Network(Description { ..farm(), customers: [Customer { id: "barn" }] }) fails BadPart {
    kind: :customer,
    name: "barn",
    fault: :not_connected,
  }

  var network = Network(farm())
  expect network.report_stuck("V2") fails UnknownName { kind: :valve, name: "V2" }
  expect network.keep_closed("V2") fails UnknownName { kind: :valve, name: "V2" }
  expect network.keep_closed("V1") fails NotClosed { valve: "V1" }
  expect network.plan("lane") fails UnknownName { kind: :pipe, name: "lane" }
}

fn lone_pipe(id: Str) -> Description {
  Description {
    junctions: ["A", "B"],
    pipes: [Pipe { id, from: "A", to: "B" }],
    valves: [],
    sources: [],
    customers: [],
  }
}

test "a description that's built in code can't hide a character in a name" {
  expect Network(lone_pipe("main")).plan("main").leak == "main"
  expect Network(lone_pipe("main ")) fails BadPart {
    kind: :pipe,
    name: "main ",
    fault: :hidden_char(' '),
  }

  expect Network(lone_pipe("")) fails BadPart { kind: :pipe, name: "", fault: :empty_name }
}
