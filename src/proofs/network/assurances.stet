// Shows that the assurances follow from the definition of a shutdown, however it was found.
part of network

proof fn Network.assurances_follow(
  self,
  leak: Text,
  backfeed: Bool,
  skip_dead_ends: Bool,
  shutdown: Shutdown,
) {
  spec whole = @description.edge_valves(leak)
  spec open = shutdown.opened()

  require @description.has_pipe(leak),
    @description.is_shutdown_for(leak, backfeed, skip_dead_ends, shutdown)

  claim @description.does_no_harm(leak, shutdown)

  @valves_are_listed_once(leak, shutdown)
  @feeds_no_less(whole, open, shutdown.close, open)
  @skipping_is_as_good(leak, shutdown)
  if shutdown.leave_open is not none {
    @skipping_by_number(leak, shutdown)
    @every_valve_holds_water(leak, shutdown)
  }

  @customers_are_listed_once(leak, shutdown)
  @nobody_could_be_spared(leak, shutdown)
}

// Closing fewer valves and opening more takes water from no pipe and no customer.
proof fn Network.feeds_no_less(self, close: [Text], open: [Text], fewer: [Text], more: [Text]) {
  require every name in fewer { close.has(name) }
  require every name in open { more.has(name) }
  claim every pipe in @description.pipes {
    if @description.is_fed(:pipe(pipe.id), close, open) {
      @description.is_fed(:pipe(pipe.id), fewer, more)
    }
  }

  claim every customer in @description.customers {
    if @description.has_supply(customer, close, open) {
      @description.has_supply(customer, fewer, more)
    }
  }

  @supply_agrees(@links_under(close), close, @links_under(open), open)
  @supply_agrees(@links_under(fewer), fewer, @links_under(more), more)
  graph.routes_survive(
    @layout.graph.links,
    @layout.open_after(@links_under(close), @links_under(open)),
    @layout.open_after(@links_under(fewer), @links_under(more)),
    @layout.sources,
  )
}

proof fn Network.valves_are_listed_once(self, leak: Text, shutdown: Shutdown) {
  require @description.closes_the_edge(leak, shutdown)
  claim @description.closes_only_working_valves(shutdown)
  claim @description.lists_each_edge_valve_once(leak, shutdown)
  claim every name in shutdown.close { @description.edge_valves(leak).has(name) }

  @valve_is_listed_if(valve => @description.has_dead_end(leak, valve, shutdown.opened()))
  @valve_is_listed_if(
    valve => @description.is_edge_valve(leak, valve) and not shutdown.left_open().has(valve.id)
  )
}

proof fn Network.every_valve_holds_water(self, leak: Text, shutdown: Shutdown) {
  spec close = shutdown.close
  spec open = shutdown.opened()

  require @closes_the_wet_valves(leak, shutdown), @description.closes_the_edge(leak, shutdown)

  claim @description.closes_no_valve_in_vain(leak, shutdown)

  prove every i, valve in @description.valves {
    if close.has(valve.id) { @description.holds_back_water(leak, valve.id, close, open) }
  } by {
    spec link = @link_of[i]
    spec rest = @links_under(close).filter(other => other != link)
    isolation.skipping_more_feeds_leak(
      @layout,
      @place_of(leak),
      @links_under(@description.edge_valves(leak)),
      @links_under(open),
      @links_under(close),
      link,
    )
    @one_less_agrees(@links_under(close), close, i)
    @supply_agrees(rest, close.filter(other => other != valve.id), @links_under(open), open)
  }

  prove every name in close {
    any valve in @description.valves { valve.id == name }
  }
}

proof fn Network.customers_are_listed_once(self, leak: Text, shutdown: Shutdown) {
  spec close = shutdown.close
  spec open = shutdown.opened()

  require @description.stops_the_leak(leak, shutdown), @description.lists_the_customers(shutdown)

  claim @description.names_everyone_who_is_dry(shutdown)
  claim @description.lists_each_cut_off_customer_once(shutdown)

  @customer_is_listed_if(customer => @description.loses_supply(customer, close, open))
  @customer_is_listed_if(customer => @description.is_back_fed(customer, close, open))
  @customer_is_listed_if(customer => not @description.has_supply(customer, [], []))
  @feeds_no_less(close, [], close, open)

  // No water gets to anything that was dry, so nobody gains supply.
  @supply_agrees([], [], [], [])
  @supply_agrees(@links_under(close), close, @links_under(open), open)
  prove every place in 0..@layout.graph.place_count {
    if @layout.is_fed(place, @links_under(close), @links_under(open)) {
      @layout.is_fed(place, [], [])
    }
  }
}

// Any valves that stop the leak spare no more than the whole edge does, and the shutdown does at
// least as well as that.
proof fn Network.nobody_could_be_spared(self, leak: Text, shutdown: Shutdown) {
  spec whole = @description.edge_valves(leak)

  require @description.has_pipe(leak), @description.skips_at_no_cost(leak, shutdown)

  claim @description.cuts_off_nobody_needlessly(leak, shutdown)

  @edges_agree(@place_of(leak), leak)
  @supply_agrees(@links_under(whole), whole, [], [])
  @feeds_no_less(shutdown.close, [], shutdown.close, shutdown.opened())
  prove every other: List<Text> {
    if not @description.is_fed(:pipe(leak), other, []) {
      every customer in @description.customers {
        if @description.has_supply(customer, other, []) {
          @description.has_supply(customer, whole, [])
        }
      }
    }
  } by {
    @supply_agrees(@links_under(other), other, [], [])
    isolation.edge_spares_the_most(
      @layout,
      @place_of(leak),
      @links_under(whole),
      @links_under(other),
    )
  }
}

// Each list is picked from the description's pipes or valves, whose names are all legible.
proof fn Network.names_are_legible(self, plan: Plan) {
  require @description.has_pipe(plan.leak), @description.is_segment_of(plan.leak, plan.segment)
  require every name in plan.overridden { is_legible(name) }
  require if plan.outcome is :isolated(shutdown) {
    @description.closes_the_edge(plan.leak, shutdown)
      and @description.opens_what_is_needed(plan.leak, shutdown)
  }

  claim every name in plan.pipes_and_valves() { is_legible(name) }

  prove every name in plan.segment.pipes { is_legible(name) }
  prove every name in plan.segment.stuck_valves { is_legible(name) }

  if plan.outcome is :isolated(shutdown) {
    prove every name in shutdown.close { is_legible(name) }
    prove every name in shutdown.left_open() { is_legible(name) }
    prove every name in shutdown.opened() { is_legible(name) }
  }
}
