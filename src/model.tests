// Compares the library with a slow model that's written from the spec, and works on names alone.
// It shares nothing with the claims, so it would catch a mistake in their definitions too.

import random
import ./description { Customer, Description, Pipe, Source, Valve, ValveState }
import ./network { Network }
import ./plan { Plan, Segment, Shutdown, Unstoppable }

type Part = pipe(Text) | junction(Text)

// Everywhere that water gets to from these parts, if it can't pass the valves in `shut`.
fn spread(town: Description, shut: [Valve], from: [Part]) -> Set<Part> {
  var wet = Set.of(from)
  loop {
    size_before = wet.size
    for pipe in town.pipes {
      for end in [pipe.from, pipe.to] {
        ends_here = [pipe.from, pipe.to].count(other => other == end)
        if shut.count(valve => valve.pipe == pipe.id and valve.junction == end) == ends_here {
          continue
        }

        if wet.has(:pipe(pipe.id)) { wet.add(:junction(end)) }
        if wet.has(:junction(end)) { wet.add(:pipe(pipe.id)) }
      }
    }

    if wet.size == size_before { return wet }
  }
}

fn fed_parts(town: Description, close: [Text], open: [Text] = []) -> Set<Part> {
  shut = town.valves
    .filter(valve => valve.state is :closed | :locked_closed or close.has(valve.id))
    .filter(valve => not open.has(valve.id))
  spread(town, shut, town.sources.map(source => Part.junction(source.junction)))
}

fn has_water(customer: Customer, fed: Set<Part>) -> Bool {
  customer.pipes.any(id => fed.has(:pipe(id)))
    or customer.junctions.any(id => fed.has(:junction(id)))
}

// The valves that were closed on record, and that the crew's reports have left stuck open.
fn overridden_in(record: Description, town: Description) -> List<Text> {
  stuck = town.valves.filter(valve => valve.state is :stuck_open).map(valve => valve.id)
  record.valves
    .filter(valve => valve.state is :closed | :locked_closed and stuck.has(valve.id))
    .map(valve => valve.id)
}

fn model_plan(town: Description, leak: Str, overridden: [Text] = []) -> Plan {
  inside =
    spread(town, town.valves.filter(valve => valve.state is not :stuck_open), [Part.pipe(leak)])
  segment = Segment {
    pipes: town.pipes.map(pipe => pipe.id).filter(id => inside.has(:pipe(id))),
    junctions: town.junctions.filter(id => inside.has(:junction(id))),
    stuck_valves: town.valves
      .filter(valve => valve.state is :stuck_open and inside.has(:pipe(valve.pipe)))
      .map(valve => valve.id),
  }

  working = town.valves.filter(valve => valve.state is :open)
  if fed_parts(town, working.map(valve => valve.id)).has(:pipe(leak)) {
    sources = town.sources.filter(source => inside.has(:junction(source.junction)))
    return Plan {
      leak,
      overridden,
      segment,
      outcome: :impossible(Unstoppable { sources: sources.map(source => source.id) }),
    }
  }

  close = working
    .filter(valve => inside.has(:pipe(valve.pipe)) != inside.has(:junction(valve.junction)))
    .map(valve => valve.id)
  before = fed_parts(town, [])
  after = fed_parts(town, close)
  expect not after.has(:pipe(leak))
  shutdown = Shutdown {
    close,
    losing_supply: town.customers
      .filter(each => has_water(each, before) and not has_water(each, after))
      .map(each => each.id),
    already_dry: town.customers.filter(each => not has_water(each, before)).map(each => each.id),
  }

  Plan { leak, overridden, segment, outcome: :isolated(shutdown) }
}

// Parts of every kind draw on the same few names, and are listed in no particular order.
fn some_names(edit rng: random.Rng, count: Size) -> List<Text> {
  var names = List.filled_by(count, number => "{number}")
  rng.shuffle(edit names)
  names
}

fn one_of(edit rng: random.Rng, names: [Text]) -> Text { names[rng.below(names.size)] }

// The towns have loops, parallel pipes, parts that aren't connected, and sometimes no source.
fn random_town(edit rng: random.Rng, scale: Size = 1) -> Description {
  junctions = some_names(edit rng, 1 + rng.below(9 * scale))
  pipe_names = some_names(edit rng, 1 + rng.below(12 * scale))
  var town = Description { junctions, pipes: [], valves: [], sources: [], customers: [] }
  for id in pipe_names {
    pipe = Pipe { id, from: one_of(edit rng, junctions), to: one_of(edit rng, junctions) }
    town.pipes.push(pipe)
    for junction in [pipe.from, pipe.to] {
      state: ValveState = match rng.below(10) {
        0..=5 => :open
        6 => if rng.below(3) == 0 { :locked_closed } else { :closed }
        7 => :stuck_open
        else => continue
      }

      town.valves.push(Valve { id: "{town.valves.size}", pipe: id, junction, state })
    }
  }

  rng.shuffle(edit town.valves)
  for id in some_names(edit rng, rng.below(4)) {
    town.sources.push(Source { id, junction: one_of(edit rng, junctions) })
  }

  for id in some_names(edit rng, rng.below(8 * scale)) {
    var customer = Customer { id }
    for _ in 0..=rng.below(2) {
      if rng.below(2) == 0 {
        customer.pipes.push(one_of(edit rng, pipe_names))
      } else {
        customer.junctions.push(one_of(edit rng, junctions))
      }
    }

    town.customers.push(customer)
  }

  town
}

test "plans match the model, before and after reports of stuck valves" {
  var rng = random.new(1), impossible = 0, with_losses = 0
  for _ in 0..300 {
    record = random_town(edit rng)
    var town = copy record, network = Network(record)
    for _ in 0..3 {
      for pipe in town.pipes {
        plan = network.plan(pipe.id)
        expect plan == model_plan(town, pipe.id, overridden_in(record, town))
        match plan.outcome {
          :impossible(_) => impossible += 1
          :isolated(shutdown) => if not shutdown.losing_supply.is_empty() { with_losses += 1 }
        }
      }

      if town.valves.is_empty() { break }
      edit valve = town.valves[rng.below(town.valves.size)]
      valve.state = :stuck_open
      network.report_stuck(valve.id)
    }
  }

  // The towns have to be varied enough for the comparison to mean something.
  expect impossible > 500 and with_losses > 500
}

test "plans match the model in towns of up to 60 pipes" (seed: u64) {
  var rng = random.new(seed)
  town = random_town(edit rng, scale: 5)
  leak = town.pipes[rng.below(town.pipes.size)].id
  expect Network(town).plan(leak) == model_plan(town, leak)
}

// Many back-feeds may be right, so this checks the one in the plan against each of the rules.
fn check_backfeed(town: Description, plan: Plan, overridden: [Text] = []) {
  plain = model_plan(town, plan.leak, overridden)
  :isolated(without) = plain.outcome else {
    expect plan == plain
    return
  }

  :isolated(shutdown) = plan.outcome else panic("the leak should be isolated")
  open = shutdown.open else panic("the plan should say which valves to open")
  closed = town.valves.filter(valve => valve.state is :closed).map(valve => valve.id)
  expect open == closed.filter(id => open.has(id))

  fed = fed_parts(town, without.close, open)
  expect is_permitted(town, plan.leak, fed)
  kept = supplied(town, fed)
  expect plan == Plan {
    ..plain,
    outcome: :isolated(Shutdown {
      ..without,
      open,
      losing_supply: without.losing_supply.filter(id => not kept.has(id)),
      back_fed: without.losing_supply.filter(id => kept.has(id)),
    }),
  }

  for valve in open {
    others = open.filter(id => id != valve)
    expect supplied(town, fed_parts(town, without.close, others)).size < kept.size
  }

  expect supplied(town, most_fed(town, plan.leak, without.close, closed)) == kept

  // That search goes a valve at a time, so where there are few enough, try every choice too.
  if closed.size > 6 { return }
  for choice in 0..(1 << closed.size) {
    chosen = closed.filter(id => ((choice >> (closed.find(id) else 0)) & 1) == 1)
    other = fed_parts(town, without.close, chosen)
    if is_permitted(town, plan.leak, other) { expect supplied(town, other).all(id => kept.has(id)) }
  }
}

fn is_permitted(town: Description, leak: Str, fed: Set<Part>) -> Bool {
  not fed.has(:pipe(leak)) and fed_parts(town, []).has_all(fed)
}

fn supplied(town: Description, fed: Set<Part>) -> List<Text> {
  town.customers.filter(each => has_water(each, fed)).map(each => each.id)
}

// Opens each valve that takes the water further and is permitted, until there are no more.
fn most_fed(town: Description, leak: Str, close: [Text], closed: [Text]) -> Set<Part> {
  var open = List<Text>(), fed = fed_parts(town, close)
  loop {
    size_before = fed.size
    for valve in closed {
      further = fed_parts(town, close, open + [valve])
      if further.size > fed.size and is_permitted(town, leak, further) {
        open.push(valve)
        fed = further
      }
    }

    if fed.size == size_before { return fed }
  }
}

// A back-feed is rare in a random town. In this one, a hub feeds nearly every junction by its own
// pipe, and ties join the junctions to each other and to a tower. So a leak at the hub leaves many
// zones to feed.
fn town_with_ties(edit rng: random.Rng) -> Description {
  ends = some_names(edit rng, 2 + rng.below(6))
  var town = Description {
    junctions: ends + ["well", "hub", "tower"],
    pipes: [Pipe { id: "trunk", from: "well", to: "hub" }],
    valves: [Valve { id: "trunk", pipe: "trunk", junction: "well" }],
    sources: [Source { id: "well", junction: "well" }, Source { id: "tower", junction: "tower" }],
    customers: [],
  }

  for end in ends {
    if rng.below(10) == 0 { continue }
    town.pipes.push(Pipe { id: end, from: "hub", to: end })
    town.valves.push(Valve { id: end, pipe: end, junction: "hub" })
  }

  for number in 0..(ends.size + rng.below(5)) {
    from = if number == 0 { "tower" } else { one_of(edit rng, ends + ["tower"]) }
    tie = Pipe { id: "tie {number}", from, to: one_of(edit rng, ends) }
    town.pipes.push(tie)
    for side, junction in [tie.from, tie.to] {
      if side == 1 and rng.below(4) > 0 { continue }
      state: ValveState = match rng.below(12) {
        0 => :open
        1 => :locked_closed
        else => :closed
      }

      town.valves.push(Valve { id: "tie {number}/{side}", pipe: tie.id, junction, state })
    }
  }

  rng.shuffle(edit town.pipes)
  rng.shuffle(edit town.valves)
  for id in some_names(edit rng, 1 + rng.below(6)) {
    town.customers.push(Customer {
      id,
      pipes: List.filled_by(rng.below(2), _ => town.pipes[rng.below(town.pipes.size)].id),
      junctions: List.filled_by(1 + rng.below(2), _ => one_of(edit rng, ends)),
    })
  }

  town
}

test "back-feeds keep the rules, before and after valves are stuck or kept closed" {
  var rng = random.new(4), with_one = 0, with_several = 0
  for round in 0..900 {
    record = if round % 3 == 0 { random_town(edit rng) } else { town_with_ties(edit rng) }
    var town = copy record, network = Network(record)
    for _ in 0..3 {
      for leak in [town.pipes[rng.below(town.pipes.size)].id, "trunk"] {
        if not town.pipes.any(pipe => pipe.id == leak) { continue }
        plan = network.plan(leak, backfeed: true)
        check_backfeed(town, plan, overridden_in(record, town))
        if plan.outcome is :isolated(shutdown) and shutdown.open is some(open) {
          if open.size == 1 { with_one += 1 } else if open.size > 2 { with_several += 1 }
        }
      }

      if town.valves.is_empty() { break }
      edit valve = town.valves[rng.below(town.valves.size)]
      if valve.state is :closed | :locked_closed and rng.below(3) > 0 {
        valve.state = :locked_closed
        network.keep_closed(valve.id)
      } else {
        valve.state = :stuck_open
        network.report_stuck(valve.id)
      }
    }
  }

  // The towns have to need back-feeds, and long ones, for the checks to mean something.
  expect with_one > 500 and with_several > 100
}

test "back-feeds keep the rules in towns of up to 60 pipes" (seed: u64) {
  var rng = random.new(seed)
  town = random_town(edit rng, scale: 5)
  leak = town.pipes[rng.below(town.pipes.size)].id
  check_backfeed(town, Network(town).plan(leak, backfeed: true))
}

// Looks for a source behind a valve on the segment's edge, without going back through the segment.
fn has_dead_end(town: Description, segment: Segment, valve: Valve, open: [Text]) -> Bool {
  behind: Part = if segment.pipes.has(valve.pipe) {
    :junction(valve.junction)
  } else {
    :pipe(valve.pipe)
  }

  shut = town.valves.filter(other => {
    (other.state is :closed | :locked_closed and not open.has(other.id))
      or segment.pipes.has(other.pipe)
      or segment.junctions.has(other.junction)
  })

  reached = spread(town, shut, [behind])
  not town.sources.any(source => reached.has(:junction(source.junction)))
}

// Skipping dead ends should move just their valves, and change nothing else in the plan.
fn check_skipping(town: Description, plain: Plan, plan: Plan) {
  :isolated(without) = plain.outcome else {
    expect plan == plain
    return
  }

  open = without.open else []
  leave_open = town.valves
    .filter(valve => without.close.has(valve.id) and has_dead_end(town, plain.segment, valve, open))
    .map(valve => valve.id)
  close = without.close.filter(id => not leave_open.has(id))
  expect plan == Plan { ..plain, outcome: :isolated(Shutdown { ..without, close, leave_open }) }

  // The water goes just where it did, and no other valve could have been skipped.
  expect fed_parts(town, close, open) == fed_parts(town, without.close, open)
  for valve in close {
    expect fed_parts(town, close.filter(id => id != valve), open).has(:pipe(plain.leak))
  }
}

fn left_open(plan: Plan) -> List<Text> {
  if plan.outcome is :isolated(shutdown) { shutdown.leave_open else [] } else { [] }
}

test "dead ends match the model, with and without a back-feed" {
  var rng = random.new(5), with_dead_ends = 0, with_one_back_fed = 0
  for round in 0..400 {
    town = if round % 2 == 0 { random_town(edit rng) } else { town_with_ties(edit rng) }
    network = Network(town)
    for pipe in town.pipes {
      alone = network.plan(pipe.id, skip_dead_ends: true)
      check_skipping(town, model_plan(town, pipe.id), alone)
      both = network.plan(pipe.id, backfeed: true, skip_dead_ends: true)
      check_skipping(town, network.plan(pipe.id, backfeed: true), both)

      if not left_open(alone).is_empty() { with_dead_ends += 1 }
      if left_open(both) != left_open(alone) { with_one_back_fed += 1 }
    }
  }

  // The towns need dead ends, and back-feeds into them, for the checks to mean something.
  expect with_dead_ends > 500 and with_one_back_fed > 100
}

test "dead ends match the model in towns of up to 60 pipes" (seed: u64, backfeed: Bool) {
  var rng = random.new(seed)
  town = random_town(edit rng, scale: 5)
  leak = town.pipes[rng.below(town.pipes.size)].id
  network = Network(town)
  check_skipping(
    town,
    network.plan(leak, backfeed),
    network.plan(leak, backfeed, skip_dead_ends: true),
  )
}

test "every kind of plan names the overridden valves, whatever the order of the reports" (
  seed: u64,
  backfeed: Bool,
  skip_dead_ends: Bool,
) {
  var rng = random.new(seed)
  record = town_with_ties(edit rng)
  var town = copy record, network = Network(record)
  for _ in 0..20 {
    edit valve = town.valves[rng.below(town.valves.size)]
    if valve.state is :closed | :locked_closed and rng.below(3) == 0 {
      network.keep_closed(valve.id)
    } else {
      valve.state = :stuck_open
      network.report_stuck(valve.id)
    }

    leak = town.pipes[rng.below(town.pipes.size)].id
    expect network.plan(leak, backfeed, skip_dead_ends).overridden == overridden_in(record, town)
  }
}

// Every message that could fairly be given for refusing this town.
fn faults(town: Description) -> List<Text> {
  pipes = town.pipes.map(pipe => pipe.id)
  var found = repeats("junction", town.junctions)
    + repeats("pipe", pipes)
    + repeats("valve", town.valves.map(valve => valve.id))
    + repeats("source", town.sources.map(source => source.id))
    + repeats("customer", town.customers.map(customer => customer.id))
  for pipe in town.pipes {
    found += illegible("pipe", pipe.id)
    found += unknown("pipe \"{pipe.id}\"", "junction", [pipe.from, pipe.to], town.junctions)
  }

  for valve in town.valves {
    found += illegible("valve", valve.id)
    part = "valve \"{valve.id}\""
    missing = unknown(part, "pipe", [valve.pipe], pipes)
      + unknown(part, "junction", [valve.junction], town.junctions)
    ends = town.pipes
      .filter(pipe => pipe.id == valve.pipe)
      .sum(pipe => [pipe.from, pipe.to].count(end => end == valve.junction))
    here = town.valves.count(other => other.pipe == valve.pipe and other.junction == valve.junction)
    if not missing.is_empty() {
      found += missing
    } else if ends == 0 {
      found.push("{part}: its pipe doesn't end at its junction")
    } else if here > ends {
      found.push("{part}: that end of its pipe already has a valve, so add a pipe between the two")
    }
  }

  for source in town.sources {
    found += unknown("source \"{source.id}\"", "junction", [source.junction], town.junctions)
  }

  for customer in town.customers {
    part = "customer \"{customer.id}\""
    found += unknown(part, "pipe", customer.pipes, pipes)
    found += unknown(part, "junction", customer.junctions, town.junctions)
    if customer.pipes.is_empty() and customer.junctions.is_empty() {
      found.push("{part}: it isn't connected to any pipe or junction")
    }
  }

  found
}

fn repeats(kind: Str, names: [Text]) -> List<Text> {
  names
    .filter(name => names.count(other => other == name) > 1)
    .map(name => "two {kind}s are named \"{name}\"")
}

fn unknown(part: Str, kind: Str, used: [Text], known: [Text]) -> List<Text> {
  used.filter(name => not known.has(name)).map(name => "{part}: there's no {kind} named \"{name}\"")
}

fn illegible(kind: Str, name: Str) -> List<Text> {
  part = "{kind} \"{name}\""
  if name == "" { return ["{part}: its name is empty"] }
  codes = name.chars.map(c => Int(c))
  for at, code in codes {
    is_inner_space = code == 0x20 and 0 < at < codes.size - 1
    if (is_white_space(code) and not is_inner_space) or is_invisible(code) or is_replaced(code) {
      return ["{part}: its name has U+{code.hex(4).upper_ascii()} where a crew can't see it"]
    }
  }

  []
}

// Unicode's White_Space.
fn is_white_space(code: Int) -> Bool {
  code is 0x9..=0xd | 0x20 | 0x85 | 0xa0 | 0x1680
    or code is 0x2000..=0x200a | 0x2028 | 0x2029 | 0x202f | 0x205f | 0x3000
}

// Unicode's Default_Ignorable_Code_Point.
fn is_invisible(code: Int) -> Bool {
  code is 0xad | 0x34f | 0x61c | 0x115f | 0x1160 | 0x17b4 | 0x17b5 | 0x180b..=0x180f
    or code is 0x200b..=0x200f | 0x202a..=0x202e | 0x2060..=0x206f | 0x3164
    or code is 0xfe00..=0xfe0f | 0xfeff | 0xffa0 | 0xfff0..=0xfff8
    or code is 0x1bca0..=0x1bca3 | 0x1d173..=0x1d17a | 0xe0000..=0xe0fff
}

// What else the printed plan replaces: controls, and Stet's stand-ins for bytes that aren't UTF-8.
fn is_replaced(code: Int) -> Bool { code is 0..=0x1f | 0x7f..=0x9f | 0x10fe80..=0x10feff }

// Now and then, a name is lost or picks up stray characters, some of which are harmless.
fn smudged(edit rng: random.Rng, name: Str) -> Text {
  strays: List<Text> = ["", "", " ", " ", "ü", "\t", "\u{7}", "\u{a0}", "\u{200b}", "\u{e0041}"]
  match rng.below(16) {
    0 => ""
    1..=3 => one_of(edit rng, strays) + name + one_of(edit rng, strays) + one_of(edit rng, strays)
    else => name
  }
}

// Adds one part, whose names may be repeated, unknown, illegible or harmless.
fn add_careless_part(edit rng: random.Rng, edit town: Description) {
  id = smudged(edit rng, "{rng.below(16)}")
  a = "{rng.below(6)}"
  b = "{rng.below(6)}"
  match rng.below(6) {
    0 => town.junctions.push(id)
    1 => town.pipes.push(Pipe { id, from: a, to: b })
    2 | 3 => town.valves.insert(rng.below(town.valves.size + 1), Valve {
      id: smudged(edit rng, "{rng.below(60)}"),
      pipe: a,
      junction: b,
    })
    4 => town.sources.push(Source { id, junction: a })
    else => town.customers.push(Customer {
      id,
      pipes: List.filled(rng.below(2), a),
      junctions: List.filled(rng.below(2), b),
    })
  }
}

test "a town is refused just if it has a fault, and the message gives one that it has" {
  var rng = random.new(2), accepted = 0, messages = List<Text>()
  for _ in 0..2500 {
    var town = random_town(edit rng)
    for _ in 0..=rng.below(2) { add_careless_part(edit rng, edit town) }
    _ = Network(town) catch e {
      expect faults(town).has("{e}")
      messages.push("{e}")
      continue
    }

    expect faults(town) == []
    accepted += 1
  }

  // Each kind of refusal has to turn up.
  expect accepted > 200
  for words in [
    "two junctions",
    "two pipes",
    "two valves",
    "two sources",
    "two customers",
    "no junction",
    "no pipe",
    "doesn't end at",
    "already has a valve",
    "isn't connected",
    "is empty",
    "U+0020",
    "U+00A0",
    "U+E0041",
  ] {
    expect messages.count(message => message.contains(words)) >= 10
  }
}

test "every character in Unicode is allowed in a name or refused as the model says" {
  var town = Description { junctions: ["A"], pipes: [], valves: [], sources: [], customers: [] }
  for code in 0..=0x10ffff {
    c = Char.of(u32(code)) else continue
    town.pipes = [Pipe { id: "P{c}1", from: "A", to: "A" }]
    var messages = List<Text>()
    _ = Network(town) catch e { messages.push("{e}") }
    expect messages == illegible("pipe", town.pipes[0].id)
  }
}
