// A slow model of plans that's written from the spec, and works on names alone. It shares nothing
// with the claims, so it would catch a mistake in their definitions too.

import valve_isolation { Customer, Description, Plan, Segment, Shutdown, Unstoppable, Valve }

pub data Model {
  record: Description,  // as it was described
  town: Description,    // as the crew has found and locked its valves since
}

pub fn Model.new(record: Description) -> Model { Model { record, town: record } }

type Part = pipe(Text) | junction(Text)

// Everywhere that water gets to from these parts, if it can't pass the valves in `shut`.
fn spread(town: Description, shut: [Valve], from: [Part]) -> Set<Part> {
  var wet = Set.of(from)
  loop {
    size_before = wet.size
    for pipe in town.pipes {
      for end in [pipe.from, pipe.to] {
        ends_here = [pipe.from, pipe.to].count(other => other == end)
        if shut.count(valve => valve.pipe == pipe.id and valve.junction == end) == ends_here {
          continue
        }

        if wet.has(:pipe(pipe.id)) { wet.add(:junction(end)) }
        if wet.has(:junction(end)) { wet.add(:pipe(pipe.id)) }
      }
    }

    if wet.size == size_before { return wet }
  }
}

fn fed_parts(town: Description, close: [Text], open: [Text] = []) -> Set<Part> {
  shut = town.valves
    .filter(valve => valve.state is :closed | :locked_closed or close.has(valve.id))
    .filter(valve => not open.has(valve.id))
  spread(town, shut, town.sources.map(source => Part.junction(source.junction)))
}

fn has_water(customer: Customer, fed: Set<Part>) -> Bool {
  customer.pipes.any(id => fed.has(:pipe(id)))
    or customer.junctions.any(id => fed.has(:junction(id)))
}

// The valves that were closed on record, and that the crew's reports have left stuck open.
pub fn Model.overridden(self) -> List<Text> {
  stuck = @town.valves.filter(valve => valve.state is :stuck_open).map(valve => valve.id)
  @record.valves
    .filter(valve => valve.state is :closed | :locked_closed and stuck.has(valve.id))
    .map(valve => valve.id)
}

// The plan with neither a back-feed nor skipped dead ends.
pub fn Model.plan(self, leak: Str) -> Plan {
  town = @town
  overridden = @overridden()
  inside =
    spread(town, town.valves.filter(valve => valve.state is not :stuck_open), [Part.pipe(leak)])
  segment = Segment {
    pipes: town.pipes.map(pipe => pipe.id).filter(id => inside.has(:pipe(id))),
    junctions: town.junctions.filter(id => inside.has(:junction(id))),
    stuck_valves: town.valves
      .filter(valve => valve.state is :stuck_open and inside.has(:pipe(valve.pipe)))
      .map(valve => valve.id),
  }

  working = town.valves.filter(valve => valve.state is :open)
  if fed_parts(town, working.map(valve => valve.id)).has(:pipe(leak)) {
    sources = town.sources.filter(source => inside.has(:junction(source.junction)))
    return Plan {
      leak,
      overridden,
      segment,
      outcome: :impossible(Unstoppable { sources: sources.map(source => source.id) }),
    }
  }

  close = working
    .filter(valve => inside.has(:pipe(valve.pipe)) != inside.has(:junction(valve.junction)))
    .map(valve => valve.id)
  before = fed_parts(town, [])
  after = fed_parts(town, close)
  expect not after.has(:pipe(leak))
  shutdown = Shutdown {
    close,
    losing_supply: town.customers
      .filter(each => has_water(each, before) and not has_water(each, after))
      .map(each => each.id),
    already_dry: town.customers.filter(each => not has_water(each, before)).map(each => each.id),
  }

  Plan { leak, overridden, segment, outcome: :isolated(shutdown) }
}

// Many back-feeds may be right, so this checks the one in the plan against each of the rules.
pub fn Model.check_backfeed(self, plan: Plan) {
  town = @town
  plain = @plan(plan.leak)
  :isolated(without) = plain.outcome else {
    expect plan == plain
    return
  }

  :isolated(shutdown) = plan.outcome else panic("the leak should be isolated")
  open = shutdown.open else panic("the plan should say which valves to open")
  closed = town.valves.filter(valve => valve.state is :closed).map(valve => valve.id)
  expect open == closed.filter(id => open.has(id))

  fed = fed_parts(town, without.close, open)
  expect is_permitted(town, plan.leak, fed)
  kept = supplied(town, fed)
  expect plan == Plan {
    ..plain,
    outcome: :isolated(Shutdown {
      ..without,
      open,
      losing_supply: without.losing_supply.filter(id => not kept.has(id)),
      back_fed: without.losing_supply.filter(id => kept.has(id)),
    }),
  }

  for valve in open {
    others = open.filter(id => id != valve)
    expect supplied(town, fed_parts(town, without.close, others)).size < kept.size
  }

  expect supplied(town, most_fed(town, plan.leak, without.close, closed)) == kept

  // That search goes a valve at a time, so where there are few enough, try every choice too.
  if closed.size > 6 { return }
  for choice in 0..(1 << closed.size) {
    chosen = closed.filter(id => ((choice >> (closed.find(id) else 0)) & 1) == 1)
    other = fed_parts(town, without.close, chosen)
    if is_permitted(town, plan.leak, other) { expect supplied(town, other).all(id => kept.has(id)) }
  }
}

fn is_permitted(town: Description, leak: Str, fed: Set<Part>) -> Bool {
  not fed.has(:pipe(leak)) and fed_parts(town, []).has_all(fed)
}

fn supplied(town: Description, fed: Set<Part>) -> List<Text> {
  town.customers.filter(each => has_water(each, fed)).map(each => each.id)
}

// Opens each valve that takes the water further and is permitted, until there are no more.
fn most_fed(town: Description, leak: Str, close: [Text], closed: [Text]) -> Set<Part> {
  var open = List<Text>(), fed = fed_parts(town, close)
  loop {
    size_before = fed.size
    for valve in closed {
      further = fed_parts(town, close, open + [valve])
      if further.size > fed.size and is_permitted(town, leak, further) {
        open.push(valve)
        fed = further
      }
    }

    if fed.size == size_before { return fed }
  }
}

// Skipping dead ends should move just their valves, and change nothing else in the plan.
pub fn Model.check_skipping(self, plain: Plan, plan: Plan) {
  town = @town
  :isolated(without) = plain.outcome else {
    expect plan == plain
    return
  }

  open = without.open else []
  leave_open = town.valves
    .filter(valve => without.close.has(valve.id) and has_dead_end(town, plain.segment, valve, open))
    .map(valve => valve.id)
  close = without.close.filter(id => not leave_open.has(id))
  expect plan == Plan { ..plain, outcome: :isolated(Shutdown { ..without, close, leave_open }) }

  // The water goes just where it did, and no other valve could have been skipped.
  expect fed_parts(town, close, open) == fed_parts(town, without.close, open)
  for valve in close {
    expect fed_parts(town, close.filter(id => id != valve), open).has(:pipe(plain.leak))
  }
}

// Looks for a source behind a valve on the segment's edge, without going back through the segment.
fn has_dead_end(town: Description, segment: Segment, valve: Valve, open: [Text]) -> Bool {
  behind: Part = if segment.pipes.has(valve.pipe) {
    :junction(valve.junction)
  } else {
    :pipe(valve.pipe)
  }

  shut = town.valves.filter(other => {
    (other.state is :closed | :locked_closed and not open.has(other.id))
      or segment.pipes.has(other.pipe)
      or segment.junctions.has(other.junction)
  })

  reached = spread(town, shut, [behind])
  not town.sources.any(source => reached.has(:junction(source.junction)))
}
