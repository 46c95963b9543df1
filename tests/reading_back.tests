// Plays a crew that can only give back what it sees of a name.

import random
import unicode
import valve_isolation { Description, Network, Pipe, Valve }

// What a reader makes of a name. What leaves no mark is lost, every blank looks like a space, and
// nobody can see the blanks at either end.
fn as_read(name: Str) -> Text {
  var seen = ""
  for c in name.chars {
    if c.is_space() { seen.push(' ') } else if unicode.char_width(c) > 0 { seen.push_char(c) }
  }

  seen.trim()
}

// There are so few marks that many of these names look the same.
fn untidy_name(edit rng: random.Rng) -> Text {
  marks = "V8ü".char_list()
  strays = "    \t\n\u{7}\u{a0}\u{ad}\u{200b}\u{202e}\u{3000}\u{fe0f}\u{feff}\u{e0041}".char_list()
  var name = ""
  for _ in 0..rng.below(5) {
    pool = if rng.below(6) == 0 { strays } else { marks }
    name.push_char(pool[rng.below(pool.size)])
  }

  name
}

// Two pipes that meet at B, each with a valve there.
fn untidy_town(edit rng: random.Rng) -> Description {
  var town = Description {
    junctions: ["A", "B", "C"],
    pipes: [],
    valves: [],
    sources: [],
    customers: [],
  }

  for far_end in ["A", "C"] {
    pipe = untidy_name(edit rng)
    town.pipes.push(Pipe { id: pipe, from: "B", to: far_end })
    town.valves.push(Valve { id: untidy_name(edit rng), pipe, junction: "B" })
  }

  town
}

test "a name that's read off a plan means that part and no other" {
  var rng = random.new(3), accepted = 0
  for _ in 0..5000 {
    town = untidy_town(edit rng)
    network = Network(town) catch _ { continue }
    accepted += 1
    for pipe in town.pipes {
      plan = network.plan(pipe.id)
      expect network.plan(as_read(plan.leak)) == plan

      :isolated(shutdown) = plan.outcome else panic("the town has no source")
      for valve in shutdown.close {
        var told = copy network
        told.report_stuck(as_read(valve))
        expect told.plan(pipe.id).segment.stuck_valves == [valve]
      }
    }
  }

  expect accepted > 300
}
