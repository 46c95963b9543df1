// Defines the right outcome for a leak, which `Network.plan` is proved to give. What follows from
// this is in assurances.stet.
part of description

pub spec fn Description.is_shutdown_for(
  self,
  leak: Text,
  backfeed: Bool,
  skip_dead_ends: Bool,
  shutdown: Shutdown,
) -> Bool {
  shutdown.has_lists_for(backfeed, skip_dead_ends)
    and @closes_the_edge(leak, shutdown)
    and @stops_the_leak(leak, shutdown)
    and @opens_what_is_needed(leak, shutdown)
    and @lists_the_customers(shutdown)
}

// The valves to close are the working ones on the segment's edge, apart from any that may be left
// open. Those are the ones with only a dead end behind them.
pub spec fn Description.closes_the_edge(self, leak: Text, shutdown: Shutdown) -> Bool {
  shutdown.close == @valves_where(
    valve => @is_edge_valve(leak, valve) and not shutdown.left_open().has(valve.id)
  )
    and if shutdown.leave_open is some(leave_open) {
      leave_open == @valves_where(valve => @has_dead_end(leak, valve, shutdown.opened()))
    }
}

// Closing the valves leaves no route to the leak. Opening the others then takes no water to it, or
// to a main that was dry.
pub spec fn Description.stops_the_leak(self, leak: Text, shutdown: Shutdown) -> Bool {
  not @is_fed(:pipe(leak), shutdown.close, []) and @is_safe(leak, shutdown.close, shutdown.opened())
}

// The crew is only sent to open a valve that's closed, isn't locked, and is needed. No other
// back-feed would have spared anyone who still loses supply.
pub spec fn Description.opens_what_is_needed(self, leak: Text, shutdown: Shutdown) -> Bool {
  if shutdown.open is some(open) {
    open == @valves_where(valve => valve.state is :closed and open.has(valve.id))
      and (every valve in open { @is_needed(valve, shutdown.close, open) })
      and @spares_the_most(leak, shutdown.close, open)
  }
}

// Each list has everyone that it should, and nobody else.
pub spec fn Description.lists_the_customers(self, shutdown: Shutdown) -> Bool {
  close = shutdown.close
  open = shutdown.opened()
  shutdown.losing_supply == @customers_where(customer => @loses_supply(customer, close, open))
    and shutdown.already_dry == @customers_where(customer => not @has_supply(customer, [], []))
    and if shutdown.back_fed is some(back_fed) {
      back_fed == @customers_where(customer => @is_back_fed(customer, close, open))
    }
}

// No choice of valves would stop the leak, and these are just the sources that are to blame.
pub spec fn Description.is_unstoppable(self, leak: Text, unstoppable: Unstoppable) -> Bool {
  (every close: List<Text> { @is_fed(:pipe(leak), close, []) })
    and unstoppable.sources
      == @sources_where(source => @is_in_segment(leak, :junction(source.junction)))
}
