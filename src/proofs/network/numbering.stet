// How the numbered layout stands for a description.
part of network

spec fn Places.are_from(self, description: Description) -> Bool {
  @pipes.all == description.names(:pipe)
    and @junctions.all == description.junctions
    and names.are_distinct(description.names(:pipe))
    and names.are_distinct(description.junctions)
}

// This link is an end of the named pipe, and that end is at the named junction.
spec fn is_end(description: Description, link: Int, pipe_name: Text, junction: Text) -> Bool {
  link >= 0
    and description.pipes.get(link / 2) is some(pipe)
    and pipe.id == pipe_name
    and junction == if link % 2 == 0 { pipe.from } else { pipe.to }
}

spec fn is_link_of(description: Description, number: Int, link: Link) -> Bool {
  link.a == number / 2
    and description.pipes.get(link.a) is some(pipe)
    and description.junctions.get(link.b - description.pipes.size) is some(junction)
    and is_end(description, number, pipe.id, junction)
}

spec fn are_links_of(description: Description, links: [Link]) -> Bool {
  links.size == 2 * description.pipes.size
    and every link in 0..links.size { is_link_of(description, link, links[link]) }
}

// Each of the first valves has a link to itself, at its end of its pipe. No other link has a valve.
spec fn are_fitted(
  description: Description,
  joints: [Joint],
  valve_on: [Size?],
  link_of: [Size],
) -> Bool {
  joints.size == 2 * description.pipes.size
    and valve_on.size == joints.size
    and link_of.size <= description.valves.size
    and (every number, link in link_of {
      link < joints.size
        and valve_on[link] == number
        and joints[link] == joint_for(description.valves[number].state)
        and is_end(
          description,
          link,
          description.valves[number].pipe,
          description.valves[number].junction,
        )
    })
    and every link in 0..joints.size {
      match valve_on[link] {
        some(number) => number < link_of.size and link_of[number] == link
        none => joints[link] is :no_valve
      }
    }
}

// A valve that's closed on record is still closed until it's reported stuck, and from then on it's
// listed, once. No other valve is closed or listed.
spec fn are_overridden(
  record: Description,
  reported: [Text],
  description: Description,
  listed: [Size],
) -> Bool {
  record.valves.size == description.valves.size
    and (every j in 0..listed.size {
      listed[j] < record.valves.size and every i in 0..j { listed[i] != listed[j] }
    })
    and every number, valve in record.valves {
      was_closed = valve.state is :closed | :locked_closed
      now = description.valves[number]
      now.id == valve.id
        and (now.state is :closed | :locked_closed) == (was_closed and not reported.has(valve.id))
        and listed.has(number) == (was_closed and reported.has(valve.id))
    }
}

spec fn is_pipe_at(description: Description, place: Int, name: Text) -> Bool {
  description.pipes.get(place) is some(pipe) and pipe.id == name
}

spec fn is_junction_at(description: Description, place: Int, name: Text) -> Bool {
  description.junctions.get(place - description.pipes.size) == name
}

spec fn are_sources_of(description: Description, places: [Size]) -> Bool {
  places.size == description.sources.size and every i, source in description.sources {
    is_junction_at(description, places[i], source.junction)
  }
}

spec fn are_connections_of(description: Description, customer: Customer, places: [Size]) -> Bool {
  places.size == customer.pipes.size + customer.junctions.size
    and (every i, name in customer.pipes { is_pipe_at(description, places[i], name) })
    and every i, name in customer.junctions {
      is_junction_at(description, places[customer.pipes.size + i], name)
    }
}

spec fn are_customers_of(description: Description, places: [List<Size>]) -> Bool {
  places.size == description.customers.size and every i, customer in description.customers {
    are_connections_of(description, customer, places[i])
  }
}

spec fn is_free_for(description: Description, joints: [Joint], link: Int, valve: Valve) -> Bool {
  joints.get(link) == :no_valve and is_end(description, link, valve.pipe, valve.junction)
}

// The next valve fits by name exactly if the code can find a free link for it.
proof fn fits_if_an_end_is_free(
  description: Description,
  joints: [Joint],
  valve_on: [Size?],
  link_of: [Size],
) {
  require names.are_distinct(description.names(:pipe))
  require are_fitted(description, joints, valve_on, link_of), link_of.size < description.valves.size
  claim description.valve_fits(link_of.size) == any link in 0..joints.size {
    is_free_for(description, joints, link, description.valves[link_of.size])
  }

  spec number = link_of.size
  spec valve = description.valves[number]
  prove every at, pipe in description.pipes {
    if pipe.id == valve.pipe and pipe.ends_at(valve.junction) {
      covers(description.valves, pipe, valve.junction, other => other < number)
        == not (is_free_for(description, joints, 2 * at, valve)
          or is_free_for(description, joints, 2 * at + 1, valve))
    }
  }
}

spec fn has_chosen(valve_on: [Size?], link: Int, is_chosen: pure fn(Int) -> Bool) -> Bool {
  valve_on.get(link) is some(some(valve)) and is_chosen(valve)
}

// What `covers` says by names is true of the pipe's two links.
proof fn covered_ends(
  description: Description,
  joints: [Joint],
  valve_on: [Size?],
  link_of: [Size],
  at: Size,
  junction: Text,
  is_chosen: pure fn(Int) -> Bool,
) {
  require names.are_distinct(description.names(:pipe))
  require are_fitted(description, joints, valve_on, link_of)
  require at < description.pipes.size and description.pipes[at].ends_at(junction)
  require every number in link_of.size..description.valves.size { not is_chosen(number) }
  claim covers(description.valves, description.pipes[at], junction, is_chosen)
    == ((description.pipes[at].from != junction or has_chosen(valve_on, 2 * at, is_chosen))
      and (description.pipes[at].to != junction or has_chosen(valve_on, 2 * at + 1, is_chosen)))
}

proof fn ends_of_pipes(pipes: [Size], ends: [Size]) {
  require is_ascending(pipes), every pipe in pipes { pipe < 1 << 48 }
  require ends == pipes.flat_map(pipe => ends_of(pipe))
  decreases pipes.size
  claim is_ascending(ends)
  claim every link: Size { ends.has(link) == pipes.has(link / 2) }

  if pipes.last() is some(last) {
    spec before = pipes[..pipes.size - 1]
    spec earlier = before.flat_map(pipe => ends_of(pipe))
    ends_of_pipes(before, earlier)
  }
}
