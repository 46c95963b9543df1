// Says where water gets to in a described network, by names alone. The claims about a plan are
// written in these terms, so nothing here knows how the planner numbers things.
part of description

pub type Part = pipe(Text) | junction(Text)

// Whether this valve stops water once the crew has tried to close some and open others.
pub spec fn Valve.is_shut(self, close: [Text], open: [Text]) -> Bool {
  match @state {
    :open => close.has(@id)
    :closed => not open.has(@id)
    :locked_closed => true
    :stuck_open => false
  }
}

// The valve with this number isn't shut, before the crew has turned any.
pub spec fn Description.lets_water_by(self, number: Int) -> Bool {
  @valves.get(number) is some(valve) and not valve.is_shut([], [])
}

// The pipe has an end at this junction, with no shut valve on it.
pub spec fn Description.is_open_to(
  self,
  pipe: Pipe,
  junction: Text,
  close: [Text],
  open: [Text],
) -> Bool {
  pipe.ends_at(junction)
    and not covers(
      @valves,
      pipe,
      junction,
      i => @valves.get(i) is some(valve) and valve.is_shut(close, open),
    )
}

// Water can go straight from one part to the other.
pub spec fn Description.is_step(self, from: Part, to: Part, close: [Text], open: [Text]) -> Bool {
  match (from, to) {
    (:pipe(name), :junction(junction)) | (:junction(junction), :pipe(name)) => any pipe in @pipes {
      pipe.id == name and @is_open_to(pipe, junction, close, open)
    }
    else => false
  }
}

pub spec fn Description.has_route_within(
  self,
  starts: [Part],
  to: Part,
  close: [Text],
  open: [Text],
  steps: Int,
) -> Bool {
  decreases max(steps, 0)

  if starts.has(to) { return true }
  steps > 0 and any before: Part {
    @is_step(before, to, close, open) and @has_route_within(starts, before, close, open, steps - 1)
  }
}

// A route leads from one of the starts to this part, once the crew has tried to turn these valves.
pub spec fn Description.has_route(
  self,
  starts: [Part],
  to: Part,
  close: [Text],
  open: [Text],
) -> Bool {
  opaque
  any steps: Steps { @has_route_within(starts, to, close, open, steps.count) }
}

// A route leads from a source to this part.
pub spec fn Description.is_fed(self, part: Part, close: [Text], open: [Text]) -> Bool {
  @has_route(@sources.map(source => Part.junction(source.junction)), part, close, open)
}

// At least one of the customer's connections is fed.
pub spec fn Description.has_supply(self, customer: Customer, close: [Text], open: [Text]) -> Bool {
  (any name in customer.pipes { @is_fed(:pipe(name), close, open) })
    or any name in customer.junctions { @is_fed(:junction(name), close, open) }
}

pub spec fn Description.loses_supply(
  self,
  customer: Customer,
  close: [Text],
  open: [Text],
) -> Bool {
  @has_supply(customer, [], []) and not @has_supply(customer, close, open)
}

// The customer keeps their supply, but wouldn't if no valve were opened.
pub spec fn Description.is_back_fed(self, customer: Customer, close: [Text], open: [Text]) -> Bool {
  @loses_supply(customer, close, []) and @has_supply(customer, close, open)
}

// No water gets to the leak, or to any pipe or junction that was dry before.
pub spec fn Description.is_safe(self, leak: Text, close: [Text], open: [Text]) -> Bool {
  not @is_fed(:pipe(leak), close, open)
    and (every pipe in @pipes {
      if @is_fed(:pipe(pipe.id), close, open) { @is_fed(:pipe(pipe.id), [], []) }
    })
    and every name in @junctions {
      if @is_fed(:junction(name), close, open) { @is_fed(:junction(name), [], []) }
    }
}

// Leaving just this valve closed would cut off another customer.
pub spec fn Description.is_needed(self, valve: Text, close: [Text], open: [Text]) -> Bool {
  any customer in @customers {
    @has_supply(customer, close, open)
      and not @has_supply(customer, close, open.filter(other => other != valve))
  }
}

// No other safe choice of valves to close and to open would supply anyone whom this one doesn't.
pub spec fn Description.spares_the_most(self, leak: Text, close: [Text], open: [Text]) -> Bool {
  every other_close: List<Text> {
    every other_open: List<Text> {
      if @is_safe(leak, other_close, other_open) {
        every customer in @customers {
          if @has_supply(customer, other_close, other_open) { @has_supply(customer, close, open) }
        }
      }
    }
  }
}

// A route would lead from the leak to this part even if the crew tried to close every valve.
pub spec fn Description.is_in_segment(self, leak: Text, part: Part) -> Bool {
  @has_route([:pipe(leak)], part, @names(:valve), [])
}

// The valve works, and has the segment on just one side of it.
pub spec fn Description.is_edge_valve(self, leak: Text, valve: Valve) -> Bool {
  valve.state is :open
    and @is_in_segment(leak, :pipe(valve.pipe)) != @is_in_segment(leak, :junction(valve.junction))
}

pub spec fn Description.edge_valves(self, leak: Text) -> [Text] {
  @valves_where(valve => @is_edge_valve(leak, valve))
}

// The valve is on the segment's edge. With that whole edge closed and these valves opened, no
// source gets water to the side of it that's away from the segment.
pub spec fn Description.has_dead_end(self, leak: Text, valve: Valve, open: [Text]) -> Bool {
  behind: Part = if @is_in_segment(leak, :pipe(valve.pipe)) {
    :junction(valve.junction)
  } else {
    :pipe(valve.pipe)
  }

  @is_edge_valve(leak, valve) and not @is_fed(behind, @edge_valves(leak), open)
}

// Leaving just this valve open would let water get to the leak.
pub spec fn Description.holds_back_water(
  self,
  leak: Text,
  valve: Text,
  close: [Text],
  open: [Text],
) -> Bool {
  @is_fed(:pipe(leak), close.filter(other => other != valve), open)
}

// It makes no difference to the leak, the dry mains or any customer which of these lists is closed.
pub spec fn Description.feeds_alike(
  self,
  leak: Text,
  close: [Text],
  other: [Text],
  open: [Text],
) -> Bool {
  @is_fed(:pipe(leak), close, open) == @is_fed(:pipe(leak), other, open)
    and @is_safe(leak, close, open) == @is_safe(leak, other, open)
    and every customer in @customers {
      @has_supply(customer, close, open) == @has_supply(customer, other, open)
    }
}

// Each list has just the parts that it should, once each and in the description's order.
pub spec fn Description.is_segment_of(self, leak: Text, segment: Segment) -> Bool {
  segment.pipes == @pipes.filter(pipe => @is_in_segment(leak, :pipe(pipe.id))).map(pipe => pipe.id)
    and segment.junctions == @junctions.filter(name => @is_in_segment(leak, :junction(name)))
    and segment.stuck_valves
      == @valves
        .filter(valve => valve.state is :stuck_open and @is_in_segment(leak, :pipe(valve.pipe)))
        .map(valve => valve.id)
}

// These give the names of the parts that pass the test, in the description's order.

pub spec fn Description.valves_where(self, test: pure fn(Valve) -> Bool) -> [Text] {
  @valves.filter(test).map(valve => valve.id)
}

pub spec fn Description.sources_where(self, test: pure fn(Source) -> Bool) -> [Text] {
  @sources.filter(test).map(source => source.id)
}

pub spec fn Description.customers_where(self, test: pure fn(Customer) -> Bool) -> [Text] {
  @customers.filter(test).map(customer => customer.id)
}
