// Random towns, on which the library is compared with the models.

import random
import valve_isolation { Customer, Description, Pipe, Source, Valve, ValveState }

// The towns have loops, parallel pipes, parts that aren't connected, and sometimes no source.
pub fn random_town(edit rng: random.Rng, scale: Size = 1) -> Description {
  junctions = some_names(edit rng, 1 + rng.below(9 * scale))
  pipe_names = some_names(edit rng, 1 + rng.below(12 * scale))
  var town = Description { junctions, pipes: [], valves: [], sources: [], customers: [] }
  for id in pipe_names {
    pipe = Pipe { id, from: one_of(edit rng, junctions), to: one_of(edit rng, junctions) }
    town.pipes.push(pipe)
    for junction in [pipe.from, pipe.to] {
      state: ValveState = match rng.below(10) {
        0..=5 => :open
        6 => if rng.below(3) == 0 { :locked_closed } else { :closed }
        7 => :stuck_open
        else => continue
      }

      town.valves.push(Valve { id: "{town.valves.size}", pipe: id, junction, state })
    }
  }

  rng.shuffle(edit town.valves)
  for id in some_names(edit rng, rng.below(4)) {
    town.sources.push(Source { id, junction: one_of(edit rng, junctions) })
  }

  for id in some_names(edit rng, rng.below(8 * scale)) {
    var customer = Customer { id }
    for _ in 0..=rng.below(2) {
      if rng.below(2) == 0 {
        customer.pipes.push(one_of(edit rng, pipe_names))
      } else {
        customer.junctions.push(one_of(edit rng, junctions))
      }
    }

    town.customers.push(customer)
  }

  town
}

// A back-feed is rare in a random town. In this one, a hub feeds nearly every junction by its own
// pipe, and ties join the junctions to each other and to a tower. So a leak at the hub leaves many
// zones to feed.
pub fn town_with_ties(edit rng: random.Rng) -> Description {
  ends = some_names(edit rng, 2 + rng.below(6))
  var town = Description {
    junctions: ends + ["well", "hub", "tower"],
    pipes: [Pipe { id: "trunk", from: "well", to: "hub" }],
    valves: [Valve { id: "trunk", pipe: "trunk", junction: "well" }],
    sources: [Source { id: "well", junction: "well" }, Source { id: "tower", junction: "tower" }],
    customers: [],
  }

  for end in ends {
    if rng.below(10) == 0 { continue }
    town.pipes.push(Pipe { id: end, from: "hub", to: end })
    town.valves.push(Valve { id: end, pipe: end, junction: "hub" })
  }

  for number in 0..(ends.size + rng.below(5)) {
    from = if number == 0 { "tower" } else { one_of(edit rng, ends + ["tower"]) }
    tie = Pipe { id: "tie {number}", from, to: one_of(edit rng, ends) }
    town.pipes.push(tie)
    for side, junction in [tie.from, tie.to] {
      if side == 1 and rng.below(4) > 0 { continue }
      state: ValveState = match rng.below(12) {
        0 => :open
        1 => :locked_closed
        else => :closed
      }

      town.valves.push(Valve { id: "tie {number}/{side}", pipe: tie.id, junction, state })
    }
  }

  rng.shuffle(edit town.pipes)
  rng.shuffle(edit town.valves)
  for id in some_names(edit rng, 1 + rng.below(6)) {
    town.customers.push(Customer {
      id,
      pipes: List.filled_by(rng.below(2), _ => some_pipe(edit rng, town)),
      junctions: List.filled_by(1 + rng.below(2), _ => one_of(edit rng, ends)),
    })
  }

  town
}

// Adds one part, whose names may be repeated, unknown, illegible or harmless.
pub fn add_careless_part(edit rng: random.Rng, edit town: Description) {
  id = smudged(edit rng, "{rng.below(16)}")
  a = "{rng.below(6)}"
  b = "{rng.below(6)}"
  match rng.below(6) {
    0 => town.junctions.push(id)
    1 => town.pipes.push(Pipe { id, from: a, to: b })
    2 | 3 => town.valves.insert(rng.below(town.valves.size + 1), Valve {
      id: smudged(edit rng, "{rng.below(60)}"),
      pipe: a,
      junction: b,
    })
    4 => town.sources.push(Source { id, junction: a })
    else => town.customers.push(Customer {
      id,
      pipes: List.filled(rng.below(2), a),
      junctions: List.filled(rng.below(2), b),
    })
  }
}

// Now and then, a name is lost or picks up stray characters, some of which are harmless.
fn smudged(edit rng: random.Rng, name: Str) -> Text {
  strays: List<Text> = ["", "", " ", " ", "ü", "\t", "\u{7}", "\u{a0}", "\u{200b}", "\u{e0041}"]
  match rng.below(16) {
    0 => ""
    1..=3 => one_of(edit rng, strays) + name + one_of(edit rng, strays) + one_of(edit rng, strays)
    else => name
  }
}

// Parts of every kind draw on the same few names, and are listed in no particular order.
fn some_names(edit rng: random.Rng, count: Size) -> List<Text> {
  var names = List.filled_by(count, number => "{number}")
  rng.shuffle(edit names)
  names
}

fn one_of(edit rng: random.Rng, names: [Text]) -> Text { names[rng.below(names.size)] }

pub fn some_pipe(edit rng: random.Rng, town: Description) -> Text {
  town.pipes[rng.below(town.pipes.size)].id
}
