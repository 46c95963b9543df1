// Carries what `Layout.isolate` claims of its outcome over from numbers to names.
part of network

proof fn Network.customers_by_name(self, shutdown: isolation.Cutoff, close: [Text]) {
  require @are_same_valves(shutdown.close, close)
  require lists(
    shutdown.losing_supply,
    @layout.customers.size,
    i => @layout.loses_supply(i, shutdown.close, []),
  )
  require lists(
    shutdown.already_dry,
    @layout.customers.size,
    i => not @layout.has_supply(i, [], []),
  )
  claim shutdown.losing_supply.map(i => @customers.all[i])
    == @description.customers_where(customer => @description.loses_supply(customer, close, []))
  claim shutdown.already_dry.map(i => @customers.all[i])
    == @description.customers_where(customer => not @description.has_supply(customer, [], []))

  @supply_agrees([], [], [], [])
  @supply_agrees(shutdown.close, close, [], [])
  picks(
    @description.customers,
    shutdown.losing_supply,
    customer => @description.loses_supply(customer, close, []),
    customer => customer.id,
    @customers.all,
  )
  picks(
    @description.customers,
    shutdown.already_dry,
    customer => not @description.has_supply(customer, [], []),
    customer => customer.id,
    @customers.all,
  )
}

// Closing valves brings water to nobody, so the two lists together have just those who end up dry.
proof fn Network.named_if_dry(
  self,
  shutdown: isolation.Cutoff,
  close: [Text],
  losing: [Text],
  dry: [Text],
) {
  require @are_same_valves(shutdown.close, close)
  require lists(
    shutdown.losing_supply,
    @layout.customers.size,
    i => @layout.loses_supply(i, shutdown.close, []),
  )
  require lists(
    shutdown.already_dry,
    @layout.customers.size,
    i => not @layout.has_supply(i, [], []),
  )
  require losing == shutdown.losing_supply.map(i => @customers.all[i])
  require dry == shutdown.already_dry.map(i => @customers.all[i])
  claim every customer in @description.customers {
    @description.has_supply(customer, close, [])
      != (losing.has(customer.id) or dry.has(customer.id))
  }

  @supply_agrees(shutdown.close, close, [], [])
  graph.routes_survive(
    @layout.graph.links,
    @layout.open_after(shutdown.close, []),
    @layout.open_after([], []),
    @layout.sources,
  )

  // No two customers share a name, so being listed by number and by name are the same.
  prove every i, name in @customers.all { shutdown.already_dry.has(i) == dry.has(name) }
}

proof fn Network.spared_by_name(
  self,
  place: Size,
  leak: Text,
  shutdown: isolation.Cutoff,
  close: [Text],
  other: [Text],
) {
  require is_pipe_at(@description, place, leak), @are_same_valves(shutdown.close, close)
  require lists(
    shutdown.losing_supply,
    @layout.customers.size,
    i => @layout.loses_supply(i, shutdown.close, []),
  )
  require every links: List<Size> {
    @layout.is_fed(place, links, [])
      or every i in shutdown.losing_supply { not @layout.has_supply(i, links, []) }
  }

  claim @description.is_fed(:pipe(leak), other, []) or every customer in @description.customers {
    if @description.loses_supply(customer, close, []) {
      @description.loses_supply(customer, other, [])
    }
  }

  @supply_agrees([], [], [], [])
  @supply_agrees(shutdown.close, close, [], [])
  @supply_agrees(@links_under(other), other, [], [])
}

proof fn Network.unstoppable_by_name(self, place: Size, leak: Text, sources: [Size]) {
  require is_pipe_at(@description, place, leak)
  require every links: List<Size> { @layout.is_fed(place, links, []) }
  require lists(
    sources,
    @layout.sources.size,
    i => @layout.is_in_segment(place, @layout.sources[i]),
  )
  claim every close: List<Text> { @description.is_fed(:pipe(leak), close, []) } by {
    @supply_agrees(@links_under(close), close, [], [])
  }

  claim sources.map(i => @sources.all[i]) == @description.sources_where(
    source => @description.is_in_segment(leak, :junction(source.junction))
  )

  @segments_agree(place, leak)
  picks(
    @description.sources,
    sources,
    source => @description.is_in_segment(leak, :junction(source.junction)),
    source => source.id,
    @sources.all,
  )
}
