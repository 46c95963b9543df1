// Carries what `Layout.find_dead_ends` claims over from numbers to names, and shows that skipping
// dead ends does as well as closing the whole edge.
part of network

// The segment is dry, so an edge valve has water at neither end just if it has none behind it.
proof fn Network.dead_ends_agree(
  self,
  place: Size,
  leak: Text,
  edge: [Size],
  open_links: [Size],
  open: [Text],
) {
  require @is_edge_of(place, leak, edge), @are_same_valves(open_links, open)
  require not @description.is_fed(:pipe(leak), @description.edge_valves(leak), open)
  claim every i, valve in @description.valves {
    @description.has_dead_end(leak, valve, open)
      == (edge.has(@link_of[i]) and not @layout.has_water_at(@link_of[i], edge, open_links))
  }

  @segments_agree(place, leak)
  @supply_agrees(edge, @description.edge_valves(leak), open_links, open)
  isolation.segment_is_dry(@layout, place, edge, open_links)
}

proof fn Network.split_by_name(
  self,
  place: Size,
  leak: Text,
  edge: [Size],
  open_links: [Size],
  found: ValveSplit,
  shutdown: Shutdown,
) {
  spec open = shutdown.opened()
  spec leave_open = shutdown.left_open()

  require @is_edge_of(place, leak, edge), @are_same_valves(open_links, open)
  require not @description.is_fed(:pipe(leak), @description.edge_valves(leak), open)
  require @layout.is_split_of(edge, open_links, found)
  require @are_valves_on(found.close, shutdown.close), @are_valves_on(found.leave_open, leave_open)

  claim @description.closes_the_edge(leak, shutdown)

  @dead_ends_agree(place, leak, edge, open_links, open)
  @picks_valves(found.leave_open, leave_open, valve => @description.has_dead_end(leak, valve, open))
  @picks_valves(
    found.close,
    shutdown.close,
    valve => @description.is_edge_valve(leak, valve) and not leave_open.has(valve.id),
  )
}

// The shutdown skips dead ends, and its valves to close are those that have water at them.
spec fn Network.closes_the_wet_valves(self, leak: Text, shutdown: Shutdown) -> Bool {
  edge = @links_under(@description.edge_valves(leak))
  @is_edge_of(@place_of(leak), leak, edge)
    and @layout.are_wet_valves_of(
      edge,
      @links_under(shutdown.opened()),
      @links_under(shutdown.close),
    )
}

proof fn Network.skipping_by_number(self, leak: Text, shutdown: Shutdown) {
  spec whole = @description.edge_valves(leak)
  spec open = shutdown.opened()

  require @description.has_pipe(leak), @description.closes_the_edge(leak, shutdown)
  require shutdown.leave_open is not none, not @description.is_fed(:pipe(leak), whole, open)

  claim @closes_the_wet_valves(leak, shutdown)

  @edges_agree(@place_of(leak), leak)
  @dead_ends_agree(@place_of(leak), leak, @links_under(whole), @links_under(open), open)
  @valve_is_listed_if(valve => @description.has_dead_end(leak, valve, open))
  @valve_is_listed_if(
    valve => @description.is_edge_valve(leak, valve) and not shutdown.left_open().has(valve.id)
  )
}

// Skipping makes no difference, even if only some of the valves to open are opened.
proof fn Network.skipping_feeds_alike(self, leak: Text, shutdown: Shutdown, opened: [Text]) {
  spec whole = @description.edge_valves(leak)

  require @closes_the_wet_valves(leak, shutdown),
    every name in opened { shutdown.opened().has(name) }

  claim @description.feeds_alike(leak, shutdown.close, whole, opened)

  isolation.dead_ends_stay_dry(
    @layout,
    @links_under(whole),
    @links_under(shutdown.opened()),
    @links_under(shutdown.close),
    @links_under(opened),
  )
  @supply_agrees(@links_under(shutdown.close), shutdown.close, @links_under(opened), opened)
  @supply_agrees(@links_under(whole), whole, @links_under(opened), opened)
}

// Customers fare as if the whole edge were closed, and need the same valves opened.
spec fn Network.is_as_good_as_whole_edge(self, leak: Text, shutdown: Shutdown) -> Bool {
  open = shutdown.opened()
  @description.skips_at_no_cost(leak, shutdown) and every valve in open {
    @description.is_needed(valve, shutdown.close, open)
      == @description.is_needed(valve, @description.edge_valves(leak), open)
  }
}

proof fn Network.skipping_is_as_good(self, leak: Text, shutdown: Shutdown) {
  spec whole = @description.edge_valves(leak)
  spec open = shutdown.opened()

  require @description.has_pipe(leak), @description.closes_the_edge(leak, shutdown)
  require not @description.is_fed(:pipe(leak), whole, open)

  claim @is_as_good_as_whole_edge(leak, shutdown)

  if shutdown.leave_open is none {
    filters_agree(
      @description.valves,
      valve => @description.is_edge_valve(leak, valve) and not shutdown.left_open().has(valve.id),
      valve => @description.is_edge_valve(leak, valve),
    )
  } else {
    @skipping_by_number(leak, shutdown)

    // It holds with all of the valves opened, with none, and with all but one.
    @skipping_feeds_alike(leak, shutdown, open)
    @skipping_feeds_alike(leak, shutdown, [])
    prove every valve in open {
      @description.is_needed(valve, shutdown.close, open)
        == @description.is_needed(valve, whole, open)
    } by {
      @skipping_feeds_alike(leak, shutdown, open.filter(other => other != valve))
    }
  }
}
