// Checks a description, and builds its numbered layout.
part of network

pub fn Network.new(description: Description) -> Network fails DuplicateName | BadPart {
  // A description is accepted exactly if it's valid, and a refusal names a part that's at fault.
  claim succeeds == description.is_valid()
  claim if succeeds { result.description == description }
  claim if succeeds { result.record == description and result.reported.is_empty() }
  claim if fails DuplicateName(twice) { is_repeated(description.names(twice.kind), twice.name) }
  claim if fails BadPart(bad) {
    description.has_misfit(bad.kind, bad.name) or description.has_illegible(bad.kind, bad.name)
  }

  claim terminates
  claim never panics

  for pipe in description.pipes { check_legible(:pipe, pipe.id) }
  for valve in description.valves { check_legible(:valve, valve.id) }

  places = Places {
    pipes: Names(:pipe, description.pipes.map(pipe => pipe.id)),
    junctions: Names(:junction, description.junctions),
  }

  valves = Names(:valve, description.valves.map(valve => valve.id))
  sources = Names(:source, description.sources.map(source => source.id))
  customers = Names(:customer, description.customers.map(customer => customer.id))

  links = link_pipes(description, places)
  Fittings { joints, valve_on, link_of } = fit_valves(description, places, links)
  layout = Layout {
    graph: Graph(places.count(), links),
    joints,
    sources: place_sources(description, places),
    customers: connect_customers(description, places),
  }

  Network {
    record: proof_only(description),
    reported: proof_only([]),
    description: proof_only(description),
    layout,
    places,
    valves,
    sources,
    customers,
    valve_on,
    link_of,
    overridden: [],
  }
}

fn check_legible(kind: Kind, name: Str) {
  claim succeeds == is_legible(name)
  claim if fails BadPart(bad) { bad.kind == kind and bad.name == name }

  if name.is_empty() { fail BadPart { kind, name, fault: :empty_name } }
  if first_hidden_char(name) is some(c) { fail BadPart { kind, name, fault: :hidden_char(c) } }
}

// Looks up a name that a part mentions, and blames that part if there's no such name.
fn in_part(kind: Kind, name: Str, look_up: fn() -> Size fails UnknownName) -> Size {
  look_up() catch unknown { fail BadPart { kind, name, fault: :unknown(unknown) } }
}

fn link_pipes(description: Description, places: Places) -> List<Link> {
  proved require places.are_from(description)
  claim if succeeds { are_links_of(description, result) }
  claim if succeeds {
    every pipe in description.pipes { description.pipe_fits(pipe) }
  }

  claim if fails BadPart(bad) { description.has_misfit(bad.kind, bad.name) }

  var links = List<Link>()
  for number, pipe in description.pipes {
    // Each pipe so far has its two links.
    invariant links.size == 2 * number
    invariant every link in 0..links.size { is_link_of(description, link, links[link]) }

    for end in [pipe.from, pipe.to] {
      links.push(Link { a: number, b: in_part(:pipe, pipe.id, () => places.junction(end)) })
    }
  }

  links
}

// Where the valves are.
type Fittings { joints: List<Joint>, valve_on: List<Size?>, link_of: List<Size> }

fn fit_valves(description: Description, places: Places, links: [Link]) -> Fittings {
  proved require places.are_from(description), are_links_of(description, links)
  claim if succeeds { result.link_of.size == description.valves.size }
  claim if succeeds {
    are_fitted(description, result.joints, result.valve_on, result.link_of)
  }

  claim if succeeds {
    every number in 0..description.valves.size { description.valve_fits(number) }
  }

  claim if fails BadPart(bad) { description.has_misfit(bad.kind, bad.name) }

  var joints = List.filled(links.size, Joint.no_valve)
  var valve_on = List<Size?>.filled(links.size, none), link_of = List<Size>()
  for number, valve in description.valves {
    invariant link_of.size == number and are_fitted(description, joints, valve_on, link_of)
    invariant every earlier in 0..number { description.valve_fits(earlier) }

    proof fits_if_an_end_is_free(description, joints, valve_on, link_of)
    link = free_end_for(valve, places, links, joints)
    joints[link] = joint_for(valve.state)
    valve_on[link] = number
    link_of.push(link)
  }

  Fittings { joints, valve_on, link_of }
}

// A pipe that loops back to its junction has both ends there, and so has room for two valves.
fn free_end_for(valve: Valve, places: Places, links: [Link], joints: [Joint]) -> Size {
  pipe = in_part(:valve, valve.id, () => places.pipe(valve.pipe))
  junction = in_part(:valve, valve.id, () => places.junction(valve.junction))
  ends = ends_of(pipe).filter(link => links[link].b == junction)
  if ends.is_empty() {
    fail BadPart { kind: :valve, name: valve.id, fault: :not_at_pipe_end }
  }

  ends.first_where(link => joints[link] is :no_valve)
    else fail BadPart { kind: :valve, name: valve.id, fault: :pipe_end_taken }
}

table joint_for(state: ValveState) -> Joint {
  :open          => :working
  :closed        => :closed
  :locked_closed => :locked_closed
  :stuck_open    => :stuck_open
}

fn place_sources(description: Description, places: Places) -> List<Size> {
  proved require places.are_from(description)
  claim if succeeds { are_sources_of(description, result) }
  claim if succeeds {
    every source in description.sources { description.source_fits(source) }
  }

  claim if fails BadPart(bad) { description.has_misfit(bad.kind, bad.name) }

  description.sources.map(
    source => in_part(:source, source.id, () => places.junction(source.junction))
  )
}

fn connect_customers(description: Description, places: Places) -> List<List<Size>> {
  proved require places.are_from(description)
  claim if succeeds { are_customers_of(description, result) }
  claim if succeeds {
    every each in description.customers { description.customer_fits(each) }
  }

  claim if fails BadPart(bad) { description.has_misfit(bad.kind, bad.name) }

  description.customers.map(customer => connections_of(customer, places))
}

// A customer with no connection is refused, since no plan could ever warn them.
fn connections_of(customer: Customer, places: Places) -> List<Size> {
  connections = customer.pipes.map(name => in_part(:customer, customer.id, () => places.pipe(name)))
    + customer.junctions.map(name => in_part(:customer, customer.id, () => places.junction(name)))
  if connections.is_empty() {
    fail BadPart { kind: :customer, name: customer.id, fault: :not_connected }
  }

  connections
}
