// Carries what `Layout.isolate` claims of its outcome over from numbers to names.
part of network

// The links and the names pick out the same valves.
spec fn Network.are_same_valves(self, links: [Size], close: [Text]) -> Bool {
  every i, valve in @description.valves { links.has(@link_of[i]) == close.has(valve.id) }
}

// The links that the named valves are on.
spec fn Network.links_under(self, close: [Text]) -> [Size] {
  claim @are_same_valves(result, close) and result.size <= @link_of.size

  @link_of.filter(
    link => has_chosen(@valve_on, link, i => @valves.all.get(i) is some(name) and close.has(name))
  )
}

proof fn Network.supply_agrees(self, links: [Size], close: [Text], ties: [Size], open: [Text]) {
  require @are_same_valves(links, close), @are_same_valves(ties, open)
  claim every place in 0..@layout.graph.place_count {
    @layout.is_fed(place, links, ties) == @description.is_fed(@part_at(place), close, open)
  }

  claim every i, customer in @description.customers {
    @layout.has_supply(i, links, ties) == @description.has_supply(customer, close, open)
  }

  spec sources = @description.sources.map(source => Part.junction(source.junction))
  prove every place in 0..@layout.graph.place_count {
    @layout.is_fed(place, links, ties) == @description.is_fed(@part_at(place), close, open)
  } by {
    @routes_agree(@layout.open_after(links, ties), close, open, @layout.sources, sources, place)
  }

  prove every i, customer in @description.customers {
    @layout.has_supply(i, links, ties) == @description.has_supply(customer, close, open)
  } by {
    spec places = @layout.customers[i]
    prove every k, name in customer.junctions {
      @part_at(places[customer.pipes.size + k]) == :junction(name)
    }
  }
}

proof fn Network.edge_by_name(
  self,
  place: Size,
  leak: Text,
  links: [Size],
  valves: [Size],
  close: [Text],
) {
  require is_pipe_at(@description, place, leak)
  require lists(links, @layout.joints.size, link => @layout.is_edge_valve(place, link))
  require is_ascending(valves), every valve in valves { valve < @link_of.size }
  require every valve, link in @link_of { valves.has(valve) == links.has(link) }
  require close == valves.map(valve => @valves.all[valve])
  claim close == @description.valves_where(valve => @description.is_edge_valve(leak, valve))
  claim @are_same_valves(links, close)

  @segments_agree(place, leak)

  picks(
    @description.valves,
    valves,
    valve => @description.is_edge_valve(leak, valve),
    valve => valve.id,
    @valves.all,
  )
}

proof fn Network.customers_by_name(self, shutdown: isolation.Cutoff, close: [Text]) {
  require @are_same_valves(shutdown.close, close)
  require lists(
    shutdown.losing_supply,
    @layout.customers.size,
    i => @layout.loses_supply(i, shutdown.close, []),
  )
  require lists(
    shutdown.already_dry,
    @layout.customers.size,
    i => not @layout.has_supply(i, [], []),
  )
  claim shutdown.losing_supply.map(i => @customers.all[i])
    == @description.customers_where(customer => @description.loses_supply(customer, close, []))
  claim shutdown.already_dry.map(i => @customers.all[i])
    == @description.customers_where(customer => not @description.has_supply(customer, [], []))

  @supply_agrees([], [], [], [])
  @supply_agrees(shutdown.close, close, [], [])
  picks(
    @description.customers,
    shutdown.losing_supply,
    customer => @description.loses_supply(customer, close, []),
    customer => customer.id,
    @customers.all,
  )
  picks(
    @description.customers,
    shutdown.already_dry,
    customer => not @description.has_supply(customer, [], []),
    customer => customer.id,
    @customers.all,
  )
}

// Closing valves brings water to nobody, so the two lists together have just those who end up dry.
proof fn Network.named_if_dry(
  self,
  shutdown: isolation.Cutoff,
  close: [Text],
  losing: [Text],
  dry: [Text],
) {
  require @are_same_valves(shutdown.close, close)
  require lists(
    shutdown.losing_supply,
    @layout.customers.size,
    i => @layout.loses_supply(i, shutdown.close, []),
  )
  require lists(
    shutdown.already_dry,
    @layout.customers.size,
    i => not @layout.has_supply(i, [], []),
  )
  require losing == shutdown.losing_supply.map(i => @customers.all[i])
  require dry == shutdown.already_dry.map(i => @customers.all[i])
  claim every customer in @description.customers {
    @description.has_supply(customer, close, [])
      != (losing.has(customer.id) or dry.has(customer.id))
  }

  @supply_agrees(shutdown.close, close, [], [])
  graph.routes_survive(
    @layout.graph.links,
    @layout.open_after(shutdown.close, []),
    @layout.open_after([], []),
    @layout.sources,
  )

  // No two customers share a name, so being listed by number and by name are the same.
  prove every i, name in @customers.all { shutdown.already_dry.has(i) == dry.has(name) }
}

proof fn Network.spared_by_name(
  self,
  place: Size,
  leak: Text,
  shutdown: isolation.Cutoff,
  close: [Text],
  other: [Text],
) {
  require is_pipe_at(@description, place, leak), @are_same_valves(shutdown.close, close)
  require lists(
    shutdown.losing_supply,
    @layout.customers.size,
    i => @layout.loses_supply(i, shutdown.close, []),
  )
  require every links: List<Size> {
    @layout.is_fed(place, links, [])
      or every i in shutdown.losing_supply { not @layout.has_supply(i, links, []) }
  }

  claim @description.is_fed(:pipe(leak), other, []) or every customer in @description.customers {
    if @description.loses_supply(customer, close, []) {
      @description.loses_supply(customer, other, [])
    }
  }

  @supply_agrees([], [], [], [])
  @supply_agrees(shutdown.close, close, [], [])
  @supply_agrees(@links_under(other), other, [], [])
}

proof fn Network.unstoppable_by_name(self, place: Size, leak: Text, sources: [Size]) {
  require is_pipe_at(@description, place, leak)
  require every links: List<Size> { @layout.is_fed(place, links, []) }
  require lists(
    sources,
    @layout.sources.size,
    i => @layout.is_in_segment(place, @layout.sources[i]),
  )
  claim every close: List<Text> { @description.is_fed(:pipe(leak), close, []) } by {
    @supply_agrees(@links_under(close), close, [], [])
  }

  claim sources.map(i => @sources.all[i]) == @description.sources_where(
    source => @description.is_in_segment(leak, :junction(source.junction))
  )

  @segments_agree(place, leak)
  picks(
    @description.sources,
    sources,
    source => @description.is_in_segment(leak, :junction(source.junction)),
    source => source.id,
    @sources.all,
  )
}
