// The library: checks a description of a network.

import ./description { Customer, Description, Valve, ValveState }
import ./graph { Graph, Link }
import ./isolation { Joint, Layout }
import ./names { Kind, Names, UnknownName }

pub type Network {
  layout: Layout,
  places: Places,
  valves: Names,
  sources: Names,
  customers: Names,
  valve_links: List<Size>,  // the link that each valve is on
}

// A part of the description that doesn't fit with the rest.
pub data BadPart { kind: Kind, name: Text, fault: Fault }

pub type Fault = unknown(UnknownName) | not_at_pipe_end | pipe_end_taken | not_connected

BadPart is Shown {
  fn text(self) -> Text {
    reason = match @fault {
      :unknown(name) => "{name}"
      :not_at_pipe_end => "its pipe doesn't end at its junction"
      :pipe_end_taken => "that end of its pipe already has a valve, so add a pipe between the two"
      :not_connected => "it isn't connected to any pipe or junction"
    }

    "{@kind.name} \"{@name}\": {reason}"
  }
}

// The pipes are the layout's first places, and the junctions follow them.
type Places { pipes: Names, junctions: Names }

fn Places.count(self) -> Size { @pipes.all.size + @junctions.all.size }
fn Places.pipe(self, name: Str) -> Size { @pipes.number_of(name) }
fn Places.junction(self, name: Str) -> Size { @pipes.all.size + @junctions.number_of(name) }

pub fn Network.new(description: Description) -> Network {
  places = Places {
    pipes: Names(:pipe, description.pipes.map(pipe => pipe.id)),
    junctions: Names(:junction, description.junctions),
  }

  valves = Names(:valve, description.valves.map(valve => valve.id))
  sources = Names(:source, description.sources.map(source => source.id))
  customers = Names(:customer, description.customers.map(customer => customer.id))

  // Pipe n's two ends are the links 2n and 2n + 1.
  var links = List<Link>()
  for number, pipe in description.pipes {
    for end in [pipe.from, pipe.to] {
      links.push(Link { a: number, b: in_part(:pipe, pipe.id, () => places.junction(end)) })
    }
  }

  var joints = List.filled(links.size, Joint.no_valve), valve_links = List<Size>()
  for valve in description.valves {
    link = free_end_for(valve, places, links, joints)
    joints[link] = joint_for(valve.state)
    valve_links.push(link)
  }

  layout = Layout {
    graph: Graph(places.count(), links),
    joints,
    sources: description.sources.map(
      source => in_part(:source, source.id, () => places.junction(source.junction))
    ),
    customers: description.customers.map(customer => connections_of(customer, places)),
  }

  Network { layout, places, valves, sources, customers, valve_links }
}

// Looks up a name that a part mentions, and blames that part if there's no such name.
fn in_part(kind: Kind, name: Str, look_up: fn() -> Size fails UnknownName) -> Size {
  look_up() catch unknown { fail BadPart { kind, name, fault: :unknown(unknown) } }
}

// A pipe that loops back to its junction has both ends there, and so has room for two valves.
fn free_end_for(valve: Valve, places: Places, links: [Link], joints: [Joint]) -> Size {
  pipe = in_part(:valve, valve.id, () => places.pipe(valve.pipe))
  junction = in_part(:valve, valve.id, () => places.junction(valve.junction))
  ends = [2 * pipe, 2 * pipe + 1].filter(link => links[link].b == junction)
  if ends.is_empty() {
    fail BadPart { kind: :valve, name: valve.id, fault: :not_at_pipe_end }
  }

  ends.first_where(link => joints[link] is :no_valve)
    else fail BadPart { kind: :valve, name: valve.id, fault: :pipe_end_taken }
}

table joint_for(state: ValveState) -> Joint {
  :open       => :working
  :closed     => :closed
  :stuck_open => :stuck_open
}

// A customer with no connection is refused, since no plan could ever warn them.
fn connections_of(customer: Customer, places: Places) -> List<Size> {
  connections = customer.pipes.map(name => in_part(:customer, customer.id, () => places.pipe(name)))
    + customer.junctions.map(name => in_part(:customer, customer.id, () => places.junction(name)))
  if connections.is_empty() {
    fail BadPart { kind: :customer, name: customer.id, fault: :not_connected }
  }

  connections
}
