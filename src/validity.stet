// Says which descriptions are valid. `Network.new` is proved to accept just these.
part of description

pub spec fn Description.is_valid(self) -> Bool {
  (every kind: Kind { are_distinct(@names(kind)) })
    and @has_legible_names()
    and (every pipe in @pipes { @pipe_fits(pipe) })
    and (every number in 0..@valves.size { @valve_fits(number) })
    and (every source in @sources { @source_fits(source) })
    and every customer in @customers { @customer_fits(customer) }
}

// A crew only gives back the names of pipes and valves, so the other kinds' names are free.
pub spec fn Description.has_legible_names(self) -> Bool {
  (every pipe in @pipes { is_legible(pipe.id) }) and every valve in @valves { is_legible(valve.id) }
}

// A part of this kind has this name, which a crew would have to read back and can't.
pub spec fn Description.has_illegible(self, kind: Kind, name: Text) -> Bool {
  kind is :pipe | :valve and @names(kind).has(name) and not is_legible(name)
}

// A part of this kind, and with this name, doesn't fit with the rest.
pub spec fn Description.has_misfit(self, kind: Kind, name: Text) -> Bool {
  match kind {
    :junction => false
    :pipe => any pipe in @pipes { pipe.id == name and not @pipe_fits(pipe) }
    :valve => any number, valve in @valves { valve.id == name and not @valve_fits(number) }
    :source => any source in @sources { source.id == name and not @source_fits(source) }
    :customer => any customer in @customers { customer.id == name and not @customer_fits(customer) }
  }
}

pub spec fn Description.names(self, kind: Kind) -> [Text] {
  match kind {
    :junction => @junctions
    :pipe => @pipes.map(pipe => pipe.id)
    :valve => @valves.map(valve => valve.id)
    :source => @sources.map(source => source.id)
    :customer => @customers.map(customer => customer.id)
  }
}

pub spec fn Description.has_pipe(self, name: Str) -> Bool {
  any pipe in @pipes { pipe.id == name }
}

pub spec fn Description.has_junction(self, name: Str) -> Bool {
  any junction in @junctions { junction == name }
}

pub spec fn Description.pipe_fits(self, pipe: Pipe) -> Bool {
  @has_junction(pipe.from) and @has_junction(pipe.to)
}

// The valve is at an end of a pipe, and the valves that are listed before it have left that end
// free. Both ends of a loop are at one junction, so it takes two valves to fill them.
pub spec fn Description.valve_fits(self, number: Int) -> Bool {
  @valves.get(number) is some(valve) and any pipe in @pipes {
    valve.is_on(pipe, valve.junction)
      and pipe.ends_at(valve.junction)
      and not covers(@valves, pipe, valve.junction, other => other < number)
  }
}

pub spec fn Description.source_fits(self, source: Source) -> Bool { @has_junction(source.junction) }

pub spec fn Description.customer_fits(self, customer: Customer) -> Bool {
  customer.pipes.size + customer.junctions.size > 0
    and (every name in customer.pipes { @has_pipe(name) })
    and every name in customer.junctions { @has_junction(name) }
}

pub spec fn Pipe.ends_at(self, junction: Text) -> Bool { @from == junction or @to == junction }

pub spec fn Valve.is_on(self, pipe: Pipe, junction: Text) -> Bool {
  @pipe == pipe.id and @junction == junction
}

// Each end that the pipe has at this junction has one of the chosen valves on it.
pub spec fn covers(
  valves: [Valve],
  pipe: Pipe,
  junction: Text,
  is_chosen: pure fn(Int) -> Bool,
) -> Bool {
  any j in 0..valves.size {
    is_chosen(j)
      and valves[j].is_on(pipe, junction)
      and if pipe.from == pipe.to {
        any i in 0..valves.size { i != j and is_chosen(i) and valves[i].is_on(pipe, junction) }
      }
  }
}
