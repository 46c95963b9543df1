// Carries what `Layout.isolate` claims over from numbers to names.
part of network

// The lists of those who lose supply and who had none, once these links are opened.
proof fn Network.losses_by_name(
  self,
  leak: Text,
  cutoff: Cutoff,
  open_links: [Size],
  losing: [Size],
  shutdown: Shutdown,
) {
  spec open = shutdown.opened()

  require @are_same_valves(cutoff.close, @description.edge_valves(leak))
  require @are_same_valves(open_links, open), @description.skips_at_no_cost(leak, shutdown)
  require lists(
    losing,
    @layout.customers.size,
    i => @layout.loses_supply(i, cutoff.close, open_links),
  )
  require lists(cutoff.already_dry, @layout.customers.size, i => not @layout.has_supply(i, [], []))

  claim losing.map(i => @customers.all[i]) == @description.customers_where(
    customer => @description.loses_supply(customer, shutdown.close, open)
  )
  claim cutoff.already_dry.map(i => @customers.all[i])
    == @description.customers_where(customer => not @description.has_supply(customer, [], []))

  @supply_agrees([], [], [], [])
  @supply_agrees(cutoff.close, @description.edge_valves(leak), open_links, open)
  picks(
    @description.customers,
    losing,
    customer => @description.loses_supply(customer, shutdown.close, open),
    customer => customer.id,
    @customers.all,
  )
  picks(
    @description.customers,
    cutoff.already_dry,
    customer => not @description.has_supply(customer, [], []),
    customer => customer.id,
    @customers.all,
  )
}

// With the whole edge closed and these links opened, the water goes nowhere that it shouldn't.
proof fn Network.safety_by_name(
  self,
  place: Size,
  leak: Text,
  edge: [Size],
  open_links: [Size],
  open: [Text],
) {
  spec whole = @description.edge_valves(leak)

  require @is_edge_of(place, leak, edge), @are_same_valves(open_links, open)
  require not @layout.is_fed(place, edge, []),
    open_links.is_empty() or @layout.is_safe(place, edge, open_links)

  claim not @description.is_fed(:pipe(leak), whole, []) and @description.is_safe(leak, whole, open)

  // Closing valves takes water nowhere new.
  if open_links.is_empty() {
    graph.routes_survive(
      @layout.graph.links,
      @layout.open_after(edge, open_links),
      @layout.open_after([], []),
      @layout.sources,
    )
  }

  @supply_agrees(edge, whole, [], [])
  @safety_agrees(place, leak, edge, whole, open_links, open)
}

proof fn Network.unstoppable_by_name(self, place: Size, leak: Text, sources: [Size]) {
  require is_pipe_at(@description, place, leak)
  require every links: List<Size> { @layout.is_fed(place, links, []) }
  require lists(
    sources,
    @layout.sources.size,
    i => @layout.is_in_segment(place, @layout.sources[i]),
  )
  claim every close: List<Text> { @description.is_fed(:pipe(leak), close, []) } by {
    @supply_agrees(@links_under(close), close, [], [])
  }

  claim sources.map(i => @sources.all[i]) == @description.sources_where(
    source => @description.is_in_segment(leak, :junction(source.junction))
  )

  @segments_agree(place, leak)
  picks(
    @description.sources,
    sources,
    source => @description.is_in_segment(leak, :junction(source.junction)),
    source => source.id,
    @sources.all,
  )
}
