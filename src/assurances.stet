// Says what harm a shutdown never does, from the side of the crew and the customers. Each of these
// is proved to follow from the definition in correctness.stet, and so is a check on it.
part of description

pub spec fn Description.does_no_harm(self, leak: Text, shutdown: Shutdown) -> Bool {
  @closes_only_working_valves(shutdown)
    and @lists_each_edge_valve_once(leak, shutdown)
    and @closes_no_valve_in_vain(leak, shutdown)
    and @skips_at_no_cost(leak, shutdown)
    and @names_everyone_who_is_dry(shutdown)
    and @lists_each_cut_off_customer_once(shutdown)
    and @cuts_off_nobody_needlessly(leak, shutdown)
}

// The crew is never sent to close a valve that's stuck or already closed.
pub spec fn Description.closes_only_working_valves(self, shutdown: Shutdown) -> Bool {
  every valve in @valves {
    if shutdown.close.has(valve.id) { valve.state is :open }
  }
}

// Each valve on the edge is on just one of the two lists, and no other valve is on either.
pub spec fn Description.lists_each_edge_valve_once(self, leak: Text, shutdown: Shutdown) -> Bool {
  every valve in @valves {
    if @is_edge_valve(leak, valve) {
      shutdown.close.has(valve.id) != shutdown.left_open().has(valve.id)
    } else {
      not shutdown.close.has(valve.id) and not shutdown.left_open().has(valve.id)
    }
  }
}

// A crew that skips dead ends closes no valve for nothing. Without any one, the leak would run on.
pub spec fn Description.closes_no_valve_in_vain(self, leak: Text, shutdown: Shutdown) -> Bool {
  if shutdown.leave_open is not none {
    every valve in shutdown.close {
      @holds_back_water(leak, valve, shutdown.close, shutdown.opened())
    }
  }
}

// Each customer fares just as if the whole edge were closed, with the back-feed or without it.
pub spec fn Description.skips_at_no_cost(self, leak: Text, shutdown: Shutdown) -> Bool {
  @feeds_alike(leak, shutdown.close, @edge_valves(leak), shutdown.opened())
    and @feeds_alike(leak, shutdown.close, @edge_valves(leak), [])
}

// Nobody is left dry without being named, and nobody who's named still has water.
pub spec fn Description.names_everyone_who_is_dry(self, shutdown: Shutdown) -> Bool {
  every customer in @customers {
    @has_supply(customer, shutdown.close, shutdown.opened())
      != (shutdown.losing_supply.has(customer.id) or shutdown.already_dry.has(customer.id))
  }
}

// Everyone who'd lose supply without the back-feed is on just one list, and nobody else is.
pub spec fn Description.lists_each_cut_off_customer_once(self, shutdown: Shutdown) -> Bool {
  if shutdown.back_fed is some(back_fed) {
    every customer in @customers {
      if @loses_supply(customer, shutdown.close, []) {
        back_fed.has(customer.id) != shutdown.losing_supply.has(customer.id)
      } else {
        not back_fed.has(customer.id) and not shutdown.losing_supply.has(customer.id)
      }
    }
  }
}

// No other choice of valves to close would stop the leak and spare anyone who loses supply.
pub spec fn Description.cuts_off_nobody_needlessly(self, leak: Text, shutdown: Shutdown) -> Bool {
  every other: List<Text> {
    @is_fed(:pipe(leak), other, []) or every customer in @customers {
      if @loses_supply(customer, shutdown.close, shutdown.opened()) {
        @loses_supply(customer, other, [])
      }
    }
  }
}
