// Compares the library's refusals with the slow model's.

import random
import valve_isolation { Description, Network, Pipe }
import ./model/refusals { faults, illegible }
import ./model/towns { add_careless_part, random_town }

test "a town is refused just if it has a fault, and the message gives one that it has" {
  var rng = random.new(2), accepted = 0, messages = List<Text>()
  for _ in 0..2500 {
    var town = random_town(edit rng)
    for _ in 0..=rng.below(2) { add_careless_part(edit rng, edit town) }
    _ = Network(town) catch e {
      expect faults(town).has("{e}")
      messages.push("{e}")
      continue
    }

    expect faults(town) == []
    accepted += 1
  }

  // Each kind of refusal has to turn up.
  expect accepted > 200
  for words in [
    "two junctions",
    "two pipes",
    "two valves",
    "two sources",
    "two customers",
    "no junction",
    "no pipe",
    "doesn't end at",
    "already has a valve",
    "isn't connected",
    "is empty",
    "U+0020",
    "U+00A0",
    "U+E0041",
  ] {
    expect messages.count(message => message.contains(words)) >= 10
  }
}

test "every character in Unicode is allowed in a name or refused as the model says" {
  var town = Description { junctions: ["A"], pipes: [], valves: [], sources: [], customers: [] }
  for code in 0..=0x10ffff {
    c = Char.of(u32(code)) else continue
    town.pipes = [Pipe { id: "P{c}1", from: "A", to: "A" }]
    var messages = List<Text>()
    _ = Network(town) catch e { messages.push("{e}") }
    expect messages == illegible("pipe", town.pipes[0].id)
  }
}
