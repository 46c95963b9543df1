// Carries what `Layout.find_dead_ends` claims over from numbers to names.
part of network

// These links have closed valves, which are the named ones.
spec fn Network.are_ties_for(self, open_links: [Size], open: [Text]) -> Bool {
  @are_same_valves(open_links, open) and every link in open_links {
    link < @layout.joints.size and @layout.joints[link] is :closed
  }
}

// What `plan` claims of the valves to close and to leave open, when it skips dead ends.
spec fn Network.are_valves_for(
  self,
  leak: Text,
  close: [Text],
  leave_open: [Text],
  open: [Text],
) -> Bool {
  close == @description.valves_where(
    valve => @description.is_edge_valve(leak, valve) and not leave_open.has(valve.id)
  )
    and leave_open
      == @description.valves_where(valve => @description.has_dead_end(leak, valve, open))
    and (every valve in @description.valves {
      leave_open.has(valve.id) == @description.has_dead_end(leak, valve, open)
        and close.has(valve.id)
          == (@description.is_edge_valve(leak, valve) and not leave_open.has(valve.id))
    })
    and (every valve in leave_open { is_legible(valve) })
    and every valve in close {
      is_legible(valve) and @description.holds_back_water(leak, valve, close, open)
    }
}

// Closing these valves does as well as closing the whole edge, with the back-feed or without it.
spec fn Network.is_as_good_as(self, leak: Text, close: [Text], edge: [Text], open: [Text]) -> Bool {
  @description.feeds_alike(leak, close, edge, open)
    and @description.feeds_alike(leak, close, edge, [])
    and @description.customers_where(customer => @description.loses_supply(customer, close, open))
      == @description.customers_where(customer => @description.loses_supply(customer, edge, open))
    and @description.customers_where(customer => @description.is_back_fed(customer, close, open))
      == @description.customers_where(customer => @description.is_back_fed(customer, edge, open))
    and every valve in open {
      @description.is_needed(valve, close, open) == @description.is_needed(valve, edge, open)
    }
}

// The segment is dry, so an edge valve has water at neither end just if it has none behind it.
proof fn Network.dead_ends_by_name(
  self,
  place: Size,
  leak: Text,
  edge: [Size],
  open_links: [Size],
  open: [Text],
) {
  require is_pipe_at(@description, place, leak), @are_same_valves(open_links, open)
  require lists(edge, @layout.joints.size, link => @layout.is_edge_valve(place, link))
  require @are_same_valves(edge, @description.edge_valves(leak))
  require not @description.is_fed(:pipe(leak), @description.edge_valves(leak), open)
  claim @are_dead_ends(leak, edge, open_links, open)

  @segments_agree(place, leak)
  @supply_agrees(edge, @description.edge_valves(leak), open_links, open)
  isolation.segment_is_dry(@layout, place, edge, open_links)
  prove every i, valve in @description.valves {
    @part_at(@layout.graph.links[@link_of[i]].a) == :pipe(valve.pipe)
      and @part_at(@layout.graph.links[@link_of[i]].b) == :junction(valve.junction)
  }
}

spec fn Network.are_dead_ends(
  self,
  leak: Text,
  edge: [Size],
  open_links: [Size],
  open: [Text],
) -> Bool {
  every i, valve in @description.valves {
    @description.is_edge_valve(leak, valve) == edge.has(@link_of[i])
      and @description.has_dead_end(leak, valve, open)
        == (edge.has(@link_of[i]) and not @layout.has_water_at(@link_of[i], edge, open_links))
  }
}

proof fn Network.split_by_name(
  self,
  place: Size,
  leak: Text,
  edge: [Size],
  open_links: [Size],
  open: [Text],
  found: ValveSplit,
  close: [Text],
  leave_open: [Text],
) {
  require is_pipe_at(@description, place, leak), @are_same_valves(open_links, open)
  require every link in edge { @layout.is_edge_valve(place, link) }
  require @layout.is_split_of(edge, open_links, found), @are_dead_ends(leak, edge, open_links, open)
  require @are_valves_on(found.close, close), @are_valves_on(found.leave_open, leave_open)
  claim @are_valves_for(leak, close, leave_open, open)

  @picks_valves(found.leave_open, leave_open, valve => @description.has_dead_end(leak, valve, open))
  @picks_valves(
    found.close,
    close,
    valve => @description.is_edge_valve(leak, valve) and not leave_open.has(valve.id),
  )

  prove every i, valve in @description.valves {
    if close.has(valve.id) { @description.holds_back_water(leak, valve.id, close, open) }
  } by {
    spec link = @link_of[i]
    isolation.skipping_more_feeds_leak(@layout, place, edge, open_links, found, link)
    @supply_agrees(
      found.close.filter(other => other != link),
      close.filter(other => other != valve.id),
      open_links,
      open,
    )
  }
}

proof fn Network.alike_by_name(
  self,
  place: Size,
  leak: Text,
  links: [Size],
  close: [Text],
  other_links: [Size],
  other: [Text],
  open_links: [Size],
  open: [Text],
) {
  require is_pipe_at(@description, place, leak), @are_same_valves(open_links, open)
  require @are_same_valves(links, close), @are_same_valves(other_links, other)
  require every at in 0..@layout.graph.place_count {
    @layout.is_fed(at, links, open_links) == @layout.is_fed(at, other_links, open_links)
  }

  claim @description.feeds_alike(leak, close, other, open)

  @supply_agrees(links, close, open_links, open)
  @supply_agrees(other_links, other, open_links, open)
}

proof fn Network.skipping_is_as_good(
  self,
  place: Size,
  leak: Text,
  edge: [Size],
  open_links: [Size],
  open: [Text],
  found: ValveSplit,
  close: [Text],
) {
  spec whole = @description.edge_valves(leak)

  require is_pipe_at(@description, place, leak), @layout.is_split_of(edge, open_links, found)
  require @are_same_valves(edge, whole),
    @are_same_valves(open_links, open),
    @are_same_valves(found.close, close)

  claim @is_as_good_as(leak, close, whole, open)

  isolation.dead_ends_stay_dry(@layout, edge, open_links, found, open_links)
  @alike_by_name(place, leak, found.close, close, edge, whole, open_links, open)
  isolation.dead_ends_stay_dry(@layout, edge, open_links, found, [])
  @alike_by_name(place, leak, found.close, close, edge, whole, [], [])
  filters_agree(
    @description.customers,
    customer => @description.loses_supply(customer, close, open),
    customer => @description.loses_supply(customer, whole, open),
  )

  prove every valve in open {
    @description.is_needed(valve, close, open) == @description.is_needed(valve, whole, open)
  } by {
    spec others = open.filter(other => other != valve)
    spec fewer = @links_under(others)
    isolation.dead_ends_stay_dry(@layout, edge, open_links, found, fewer)
    @alike_by_name(place, leak, found.close, close, edge, whole, fewer, others)
  }
}
