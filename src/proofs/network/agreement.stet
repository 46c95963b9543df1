// Links and names that stand for the same valves agree about where water gets to.
part of network

// The links are in order, and each has a valve.
spec fn Network.have_valves(self, links: [Size]) -> Bool {
  is_ascending(links)
    and every link in links { link < @valve_on.size and @valve_on[link] is not none }
}

// The links and the names pick out the same valves.
spec fn Network.are_same_valves(self, links: [Size], listed: [Text]) -> Bool {
  every i, valve in @description.valves { links.has(@link_of[i]) == listed.has(valve.id) }
}

// These are the names of the valves on these links, once each and in the description's order.
spec fn Network.are_valves_on(self, links: [Size], listed: [Text]) -> Bool {
  @are_same_valves(links, listed)
    and listed == @description.valves_where(valve => listed.has(valve.id))
}

// If a test picks out just the valves on these links, then it gives the same list of names.
proof fn Network.picks_valves(self, links: [Size], listed: [Text], test: pure fn(Valve) -> Bool) {
  require @are_valves_on(links, listed)
  require every i, valve in @description.valves { links.has(@link_of[i]) == test(valve) }
  claim listed == @description.valves_where(test)

  filters_agree(@description.valves, valve => listed.has(valve.id), test)
}

// Leaving the same valve off both lists keeps them in step.
proof fn Network.one_less_agrees(self, links: [Size], listed: [Text], number: Size) {
  require @are_same_valves(links, listed), number < @link_of.size
  claim @are_same_valves(
    links.filter(other => other != @link_of[number]),
    listed.filter(other => other != @description.valves[number].id),
  )
}

// No two valves share a name, so a valve's name is listed just if that valve passes the test.
proof fn Network.valve_is_listed_if(self, test: pure fn(Valve) -> Bool) {
  claim every valve in @description.valves {
    @description.valves_where(test).has(valve.id) == test(valve)
  }
}

// Nor do two customers.
proof fn Network.customer_is_listed_if(self, test: pure fn(Customer) -> Bool) {
  claim every customer in @description.customers {
    @description.customers_where(test).has(customer.id) == test(customer)
  }
}

// The links that the named valves are on.
spec fn Network.links_under(self, listed: [Text]) -> [Size] {
  claim @are_same_valves(result, listed) and result.size <= @link_of.size
  claim every link in result { link < @valve_on.size and @valve_on[link] is not none }

  @link_of.filter(
    link => has_chosen(@valve_on, link, i => @valves.all.get(i) is some(name) and listed.has(name))
  )
}

spec fn Network.place_of(self, leak: Text) -> Size {
  claim if @description.has_pipe(leak) { is_pipe_at(@description, result, leak) }

  @description.pipes.find_where(pipe => pipe.id == leak) else 0
}

// The links are just those of the valves on the segment's edge.
spec fn Network.is_edge_of(self, place: Size, leak: Text, edge: [Size]) -> Bool {
  is_pipe_at(@description, place, leak)
    and @are_same_valves(edge, @description.edge_valves(leak))
    and (every link in edge { @layout.is_edge_valve(place, link) })
    and every i, valve in @description.valves {
      edge.has(@link_of[i]) == @description.is_edge_valve(leak, valve)
    }
}

proof fn Network.edges_agree(self, place: Size, leak: Text) {
  require is_pipe_at(@description, place, leak)
  claim every i, valve in @description.valves {
    @layout.is_edge_valve(place, @link_of[i]) == @description.is_edge_valve(leak, valve)
      and @description.edge_valves(leak).has(valve.id) == @description.is_edge_valve(leak, valve)
  }

  @segments_agree(place, leak)
}

proof fn Network.supply_agrees(
  self,
  close_links: [Size],
  close: [Text],
  open_links: [Size],
  open: [Text],
) {
  require @are_same_valves(close_links, close), @are_same_valves(open_links, open)
  claim every place in 0..@layout.graph.place_count {
    @layout.is_fed(place, close_links, open_links)
      == @description.is_fed(@part_at(place), close, open)
  }

  claim every i, customer in @description.customers {
    @layout.has_supply(i, close_links, open_links) == @description.has_supply(customer, close, open)
  }

  spec sources = @description.sources.map(source => Part.junction(source.junction))
  prove every place in 0..@layout.graph.place_count {
    @layout.is_fed(place, close_links, open_links)
      == @description.is_fed(@part_at(place), close, open)
  } by {
    @routes_agree(
      @layout.open_after(close_links, open_links),
      close,
      open,
      @layout.sources,
      sources,
      place,
    )
  }

  prove every i, customer in @description.customers {
    @layout.has_supply(i, close_links, open_links) == @description.has_supply(customer, close, open)
  } by {
    spec places = @layout.customers[i]
    prove every k, name in customer.junctions {
      @part_at(places[customer.pipes.size + k]) == :junction(name)
    }
  }
}

proof fn Network.safety_agrees(
  self,
  place: Size,
  leak: Text,
  close_links: [Size],
  close: [Text],
  open_links: [Size],
  open: [Text],
) {
  require is_pipe_at(@description, place, leak)
  require @are_same_valves(close_links, close), @are_same_valves(open_links, open)
  claim @layout.is_safe(place, close_links, open_links) == @description.is_safe(leak, close, open)

  @supply_agrees([], [], [], [])
  @supply_agrees(close_links, close, open_links, open)
}
