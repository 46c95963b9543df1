// Plans the shutdown for a leak.
part of network

// Plans the shutdown for a leak in the named pipe. With `backfeed`, it also says which closed
// valves to open, to keep customers in supply. With `skip_dead_ends`, a valve that has only a dead
// end behind it is listed as one that may be left open, and not as one to close.
pub fn Network.plan(self, leak: Str, backfeed: Bool = false, skip_dead_ends: Bool = false) -> Plan
    fails UnknownName {
  // There's a plan for a leak in any pipe that there is.
  claim succeeds == @description.has_pipe(leak)
  claim if succeeds { result.leak == leak }

  // The crew can read back the name of every pipe and valve in it.
  claim if succeeds {
    every name in result.pipes_and_valves() { is_legible(name) }
  }

  // It names just the valves that are on record as closed and have been reported stuck.
  claim if succeeds { result.overridden == @record.overridden_by(@reported) }

  // It never counts on water passing a valve that the record has shut without saying so, and it
  // raises no false alarm.
  claim if succeeds {
    every i, valve in @record.valves {
      result.overridden.has(valve.id) == (valve.is_shut([], []) and @description.lets_water_by(i))
    }
  }

  // The segment is all that no valve can part from the leak.
  claim if succeeds { @description.is_segment_of(leak, result.segment) }

  // The valves to close are the working ones on its edge, apart from any that may be left open, and
  // they leave no route to the leak.
  claim if succeeds and result.outcome is :isolated(shutdown) {
    shutdown.close == @description.valves_where(
      valve => @description.is_edge_valve(leak, valve) and not shutdown.left_open().has(valve.id)
    )
  }

  claim if succeeds and result.outcome is :isolated(shutdown) {
    not @description.is_fed(:pipe(leak), shutdown.close, [])
  }

  // The crew is never sent to a valve that's stuck or already closed.
  claim if succeeds and result.outcome is :isolated(shutdown) {
    every valve in @description.valves {
      if shutdown.close.has(valve.id) { valve.state is :open }
    }
  }

  // The list has everyone who had supply and then has none, and nobody else.
  claim if succeeds and result.outcome is :isolated(shutdown) {
    shutdown.losing_supply == @description.customers_where(
      customer => @description.loses_supply(customer, shutdown.close, shutdown.opened())
    )
  }

  claim if succeeds and result.outcome is :isolated(shutdown) {
    shutdown.already_dry
      == @description.customers_where(customer => not @description.has_supply(customer, [], []))
  }

  // Nobody is left dry without being named, and nobody who's named still has water.
  claim if succeeds and result.outcome is :isolated(shutdown) {
    every customer in @description.customers {
      @description.has_supply(customer, shutdown.close, shutdown.opened())
        != (shutdown.losing_supply.has(customer.id) or shutdown.already_dry.has(customer.id))
    }
  }

  // No other way of stopping the leak would have spared anyone who loses supply.
  claim if succeeds and result.outcome is :isolated(shutdown) {
    every other: List<Text> {
      @description.is_fed(:pipe(leak), other, []) or every customer in @description.customers {
        if @description.loses_supply(customer, shutdown.close, shutdown.opened()) {
          @description.loses_supply(customer, other, [])
        }
      }
    }
  }

  // A back-feed's two lists are there just if one was asked for.
  claim if succeeds and result.outcome is :isolated(shutdown) {
    (shutdown.open is not none) == backfeed and (shutdown.back_fed is not none) == backfeed
  }

  // With the valves closed and opened, no water gets to the leak or to a main that was dry.
  claim if succeeds and result.outcome is :isolated(shutdown) {
    @description.is_safe(leak, shutdown.close, shutdown.opened())
  }

  // The crew is only sent to open a valve that's closed, isn't locked, and is needed.
  claim if succeeds and result.outcome is :isolated(shutdown) and shutdown.open is some(open) {
    open == @description.valves_where(valve => valve.state is :closed and open.has(valve.id))
      and every valve in open { @description.is_needed(valve, shutdown.close, open) }
  }

  // No other back-feed would have spared anyone who still loses supply.
  claim if succeeds and result.outcome is :isolated(shutdown) and shutdown.open is some(open) {
    @description.spares_the_most(leak, shutdown.close, open)
  }

  // The back-fed are just those who keep their supply because of it.
  claim if succeeds and result.outcome is :isolated(shutdown) and shutdown.back_fed is some(fed) {
    fed == @description.customers_where(
      customer => @description.is_back_fed(customer, shutdown.close, shutdown.opened())
    )
  }

  // Everyone who'd lose supply without the back-feed is on just one list, and nobody else is.
  claim if succeeds and result.outcome is :isolated(shutdown) and shutdown.back_fed is some(fed) {
    every customer in @description.customers {
      if @description.loses_supply(customer, shutdown.close, []) {
        fed.has(customer.id) != shutdown.losing_supply.has(customer.id)
      } else {
        not fed.has(customer.id) and not shutdown.losing_supply.has(customer.id)
      }
    }
  }

  // The valves that may be left open are listed just if that was asked for, and are those with only
  // a dead end behind them.
  claim if succeeds and result.outcome is :isolated(shutdown) {
    (shutdown.leave_open is not none) == skip_dead_ends
  }

  claim if succeeds and result.outcome is :isolated(shutdown) and skip_dead_ends {
    shutdown.left_open() == @description.valves_where(
      valve => @description.has_dead_end(leak, valve, shutdown.opened())
    )
  }

  // Each valve on the edge is on just one of the two lists, and no other valve is on either.
  claim if succeeds and result.outcome is :isolated(shutdown) {
    every valve in @description.valves {
      if @description.is_edge_valve(leak, valve) {
        shutdown.close.has(valve.id) != shutdown.left_open().has(valve.id)
      } else {
        not shutdown.close.has(valve.id) and not shutdown.left_open().has(valve.id)
      }
    }
  }

  // A crew that skips dead ends closes no valve for nothing. Without any one, the leak would run
  // on.
  claim if succeeds and result.outcome is :isolated(shutdown) and skip_dead_ends {
    every valve in shutdown.close {
      @description.holds_back_water(leak, valve, shutdown.close, shutdown.opened())
    }
  }

  // Each customer fares just as if the whole edge were closed, with the back-feed or without it.
  claim if succeeds and result.outcome is :isolated(shutdown) {
    @description.feeds_alike(
      leak,
      shutdown.close,
      @description.edge_valves(leak),
      shutdown.opened(),
    ) and @description.feeds_alike(leak, shutdown.close, @description.edge_valves(leak), [])
  }

  // It only gives up if no choice of valves would do, and it names the sources that are to blame.
  claim if succeeds and result.outcome is :impossible(_) {
    every close: List<Text> { @description.is_fed(:pipe(leak), close, []) }
  }

  claim if succeeds and result.outcome is :impossible(unstoppable) {
    unstoppable.sources == @description.sources_where(
      source => @description.is_in_segment(leak, :junction(source.junction))
    )
  }

  claim terminates
  claim never panics

  place = @places.pipe(leak)
  found = @layout.isolate(place)
  proof @segments_agree(place, leak)
  Plan {
    leak,
    overridden: @name_overridden(),
    segment: @name_segment(leak, found.segment),
    outcome: match found.verdict {
      :isolated(shutdown) => {
        close = @name_valves(shutdown.close)
        losing_supply = @customers.of_numbers(shutdown.losing_supply)
        already_dry = @customers.of_numbers(shutdown.already_dry)

        proof @picks_valves(shutdown.close, close, valve => @description.is_edge_valve(leak, valve))
        proof @supply_agrees(shutdown.close, close, [], [])
        proof @closing_is_safe(place, leak, shutdown.close, close)
        proof @customers_by_name(shutdown, close)
        proof @named_if_dry(shutdown, close, losing_supply, already_dry)
        prove every other: List<Text> {
          @description.is_fed(:pipe(leak), other, []) or every customer in @description.customers {
            if @description.loses_supply(customer, close, []) {
              @description.loses_supply(customer, other, [])
            }
          }
        } by {
          @spared_by_name(place, leak, shutdown, close, other)
        }

        var named = Shutdown { close, losing_supply, already_dry }
        opened = if backfeed { @add_backfeed(place, leak, shutdown, edit named) } else { [] }
        if skip_dead_ends {
          @leave_dead_ends_open(place, leak, shutdown.close, opened, edit named)
        }

        :isolated(named)
      }
      :impossible(sources) => {
        proof @unstoppable_by_name(place, leak, sources)
        :impossible(Unstoppable { sources: @sources.of_numbers(sources) })
      }
    },
  }
}

// Compares the plan that skips dead ends with the one that doesn't.
pub proof fn skipping_only_moves_valves(network: Network, leak: Str, backfeed: Bool) {
  require network.description.has_pipe(leak)

  spec plain = network.plan(leak, backfeed, skip_dead_ends: false)
  spec skipping = network.plan(leak, backfeed, skip_dead_ends: true)

  claim skipping.segment == plain.segment and skipping.overridden == plain.overridden
  claim if plain.outcome is :impossible(_) or skipping.outcome is :impossible(_) {
    skipping == plain
  }

  // Each valve that the crew would have closed is on just one list, and no other valve is on
  // either.
  claim if plain.outcome is :isolated(before) and skipping.outcome is :isolated(after) {
    every valve in network.description.valves {
      if before.close.has(valve.id) {
        after.close.has(valve.id) != after.left_open().has(valve.id)
      } else {
        not after.close.has(valve.id) and not after.left_open().has(valve.id)
      }
    }
  }

  // No list of customers changes.
  claim if plain.outcome is :isolated(before) and skipping.outcome is :isolated(after) {
    after.losing_supply == before.losing_supply
      and after.back_fed == before.back_fed
      and after.already_dry == before.already_dry
  }

  // Nor do the valves to open.
  claim if plain.outcome is :isolated(before) and skipping.outcome is :isolated(after) {
    after.open == before.open
  }
}

// Turns a shutdown that opens no valve into one with a back-feed, and returns the links to open.
fn Network.add_backfeed(
  self,
  place: Size,
  _leak: Str,
  plain: isolation.Cutoff,
  edit named: Shutdown,
) -> List<Size> {
  proved require is_pipe_at(@description, place, _leak), @are_same_valves(plain.close, named.close)
  proved require @layout.is_cutoff_for(place, plain)
  proved require named.already_dry
    == @description.customers_where(customer => not @description.has_supply(customer, [], []))
  claim named.close == old named.close and named.already_dry == old named.already_dry
  claim named.leave_open == old named.leave_open
  claim @are_ties_for(result, named.opened())
  claim named.open is some(open)
    and named.back_fed is some(back_fed)
    and @is_opening_for(_leak, named.close, open)
    and @are_customers_for(named.close, open, named.losing_supply, back_fed, named.already_dry)

  found = @layout.find_backfeed(place, plain)
  open = @name_valves(found.open)
  losing_supply = @customers.of_numbers(found.losing_supply)
  back_fed = @customers.of_numbers(found.back_fed)

  proof @picks_valves(found.open, open, valve => valve.state is :closed and open.has(valve.id))
  proof @opening_by_name(place, _leak, plain.close, named.close, found, open)
  proof @back_fed_by_name(
    place, plain.close, named.close, found, open, losing_supply, back_fed, named.already_dry,
  )
  named.open = open
  named.losing_supply = losing_supply
  named.back_fed = back_fed
  found.open
}

// Takes the valves with only a dead end behind them off a shutdown's list to close.
fn Network.leave_dead_ends_open(
  self,
  _place: Size,
  _leak: Str,
  edge: [Size],
  opened: [Size],
  edit named: Shutdown,
) {
  proved require is_pipe_at(@description, _place, _leak), @are_ties_for(opened, named.opened())
  proved require lists(edge, @layout.joints.size, link => @layout.is_edge_valve(_place, link))
  proved require named.close == @description.edge_valves(_leak), @are_same_valves(edge, named.close)
  proved require not @description.is_fed(:pipe(_leak), named.close, named.opened())
  claim named == Shutdown { ..old named, close: named.close, leave_open: named.leave_open }
  claim named.leave_open is some(leave_open)
    and @are_valves_for(_leak, named.close, leave_open, named.opened())
    and @is_as_good_as(_leak, named.close, old named.close, named.opened())

  found = @layout.find_dead_ends(edge, opened)
  close = @name_valves(found.close)
  leave_open = @name_valves(found.leave_open)

  proof @dead_ends_by_name(_place, _leak, edge, opened, named.opened())
  proof @split_by_name(_place, _leak, edge, opened, named.opened(), found, close, leave_open)
  proof @skipping_is_as_good(_place, _leak, edge, opened, named.opened(), found, close)
  named.close = close
  named.leave_open = leave_open
}
