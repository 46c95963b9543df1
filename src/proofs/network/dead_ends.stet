// Carries what `Layout.find_dead_ends` claims over from numbers to names.
part of network

// These links have closed valves, which are the named ones.
spec fn Network.are_ties_for(self, ties: [Size], open: [Text]) -> Bool {
  @are_same_valves(ties, open) and every link in ties {
    link < @layout.joints.size and @layout.joints[link] is :closed
  }
}

// What `plan` claims of the valves to close and to leave open, when it skips dead ends.
spec fn Network.are_valves_for(
  self,
  leak: Text,
  close: [Text],
  leave_open: [Text],
  open: [Text],
) -> Bool {
  close == @description.valves_where(
    valve => @description.is_edge_valve(leak, valve) and not leave_open.has(valve.id)
  )
    and leave_open
      == @description.valves_where(valve => @description.has_dead_end(leak, valve, open))
    and (every valve in @description.valves {
      leave_open.has(valve.id) == @description.has_dead_end(leak, valve, open)
        and close.has(valve.id)
          == (@description.is_edge_valve(leak, valve) and not leave_open.has(valve.id))
    })
    and (every valve in leave_open { is_legible(valve) })
    and every valve in close {
      is_legible(valve) and @description.holds_back_water(leak, valve, close, open)
    }
}

// Closing these valves does as well as closing the whole edge, with the back-feed or without it.
spec fn Network.is_as_good_as(self, leak: Text, close: [Text], edge: [Text], open: [Text]) -> Bool {
  @description.feeds_alike(leak, close, edge, open)
    and @description.feeds_alike(leak, close, edge, [])
    and @description.customers_where(customer => @description.loses_supply(customer, close, open))
      == @description.customers_where(customer => @description.loses_supply(customer, edge, open))
    and @description.customers_where(customer => @description.is_back_fed(customer, close, open))
      == @description.customers_where(customer => @description.is_back_fed(customer, edge, open))
    and every valve in open {
      @description.is_needed(valve, close, open) == @description.is_needed(valve, edge, open)
    }
}

proof fn Network.same_valves_by_name(self, links: [Size], valves: [Size], listed: [Text]) {
  require every valve in valves { valve < @link_of.size }
  require every valve, link in @link_of { valves.has(valve) == links.has(link) }
  require listed == valves.map(valve => @valves.all[valve])
  claim @are_same_valves(links, listed)
}

// The segment is dry, so an edge valve has water at neither end just if it has none behind it.
proof fn Network.dead_ends_by_name(
  self,
  place: Size,
  leak: Text,
  edge: [Size],
  ties: [Size],
  open: [Text],
) {
  require is_pipe_at(@description, place, leak), @are_same_valves(ties, open)
  require lists(edge, @layout.joints.size, link => @layout.is_edge_valve(place, link))
  require @are_same_valves(edge, @description.edge_valves(leak))
  require not @description.is_fed(:pipe(leak), @description.edge_valves(leak), open)
  claim @are_dead_ends(leak, edge, ties, open)

  @segments_agree(place, leak)
  @supply_agrees(edge, @description.edge_valves(leak), ties, open)
  isolation.segment_is_dry(@layout, place, edge, ties)
  prove every i, valve in @description.valves {
    @part_at(@layout.graph.links[@link_of[i]].a) == :pipe(valve.pipe)
      and @part_at(@layout.graph.links[@link_of[i]].b) == :junction(valve.junction)
  }
}

spec fn Network.are_dead_ends(self, leak: Text, edge: [Size], ties: [Size], open: [Text]) -> Bool {
  every i, valve in @description.valves {
    @description.is_edge_valve(leak, valve) == edge.has(@link_of[i])
      and @description.has_dead_end(leak, valve, open)
        == (edge.has(@link_of[i]) and not @layout.has_water_at(@link_of[i], edge, ties))
  }
}

proof fn Network.split_by_name(
  self,
  place: Size,
  leak: Text,
  edge: [Size],
  ties: [Size],
  open: [Text],
  found: ValveSplit,
  to_close: [Size],
  to_leave: [Size],
  close: [Text],
  leave_open: [Text],
) {
  require is_pipe_at(@description, place, leak), @are_same_valves(ties, open)
  require every link in edge { @layout.is_edge_valve(place, link) }
  require @layout.is_split_of(edge, ties, found), @are_dead_ends(leak, edge, ties, open)
  require @are_same_valves(found.close, close), @are_same_valves(found.leave_open, leave_open)
  require is_ascending(to_close), every valve in to_close { valve < @link_of.size }
  require is_ascending(to_leave), every valve in to_leave { valve < @link_of.size }
  require every valve, link in @link_of { to_close.has(valve) == found.close.has(link) }
  require every valve, link in @link_of { to_leave.has(valve) == found.leave_open.has(link) }
  require close == to_close.map(valve => @valves.all[valve])
  require leave_open == to_leave.map(valve => @valves.all[valve])
  claim @are_valves_for(leak, close, leave_open, open)

  picks(
    @description.valves,
    to_leave,
    valve => @description.has_dead_end(leak, valve, open),
    valve => valve.id,
    @valves.all,
  )
  picks(
    @description.valves,
    to_close,
    valve => @description.is_edge_valve(leak, valve) and not leave_open.has(valve.id),
    valve => valve.id,
    @valves.all,
  )

  prove every i, valve in @description.valves {
    if close.has(valve.id) { @description.holds_back_water(leak, valve.id, close, open) }
  } by {
    spec link = @link_of[i]
    isolation.skipping_more_feeds_leak(@layout, place, edge, ties, found, link)
    @supply_agrees(
      found.close.filter(other => other != link),
      close.filter(other => other != valve.id),
      ties,
      open,
    )
  }
}

proof fn Network.alike_by_name(
  self,
  place: Size,
  leak: Text,
  links: [Size],
  close: [Text],
  other_links: [Size],
  other: [Text],
  ties: [Size],
  open: [Text],
) {
  require is_pipe_at(@description, place, leak), @are_same_valves(ties, open)
  require @are_same_valves(links, close), @are_same_valves(other_links, other)
  require every at in 0..@layout.graph.place_count {
    @layout.is_fed(at, links, ties) == @layout.is_fed(at, other_links, ties)
  }

  claim @description.feeds_alike(leak, close, other, open)

  @supply_agrees(links, close, ties, open)
  @supply_agrees(other_links, other, ties, open)
}

proof fn Network.skipping_is_as_good(
  self,
  place: Size,
  leak: Text,
  edge: [Size],
  ties: [Size],
  open: [Text],
  found: ValveSplit,
  close: [Text],
) {
  spec whole = @description.edge_valves(leak)

  require is_pipe_at(@description, place, leak), @layout.is_split_of(edge, ties, found)
  require @are_same_valves(edge, whole),
    @are_same_valves(ties, open),
    @are_same_valves(found.close, close)

  claim @is_as_good_as(leak, close, whole, open)

  isolation.dead_ends_stay_dry(@layout, edge, ties, found, ties)
  @alike_by_name(place, leak, found.close, close, edge, whole, ties, open)
  isolation.dead_ends_stay_dry(@layout, edge, ties, found, [])
  @alike_by_name(place, leak, found.close, close, edge, whole, [], [])
  filters_agree(
    @description.customers,
    customer => @description.loses_supply(customer, close, open),
    customer => @description.loses_supply(customer, whole, open),
  )

  prove every valve in open {
    @description.is_needed(valve, close, open) == @description.is_needed(valve, whole, open)
  } by {
    spec others = open.filter(other => other != valve)
    spec fewer = @links_under(others)
    isolation.dead_ends_stay_dry(@layout, edge, ties, found, fewer)
    @alike_by_name(place, leak, found.close, close, edge, whole, fewer, others)
  }
}
