// Plans the shutdown for a leak.
part of network

// Plans the shutdown for a leak in the named pipe. With `backfeed`, it also says which closed
// valves to open, to keep customers in supply. With `skip_dead_ends`, a valve that has only a dead
// end behind it is listed as one that may be left open, and not as one to close.
pub fn Network.plan(self, leak: Str, backfeed: Bool = false, skip_dead_ends: Bool = false) -> Plan
    fails UnknownName {
  // These define the plan. There's one for a leak in any pipe that there is.
  claim succeeds == @description.has_pipe(leak)
  claim if succeeds {
    result.leak == leak
      and result.overridden == @record.overridden_by(@reported)
      and @description.is_segment_of(leak, result.segment)
      and match result.outcome {
        :isolated(shutdown) =>
          @description.is_shutdown_for(leak, backfeed, skip_dead_ends, shutdown)
        :impossible(unstoppable) => @description.is_unstoppable(leak, unstoppable)
      }
  }

  // These three follow from the definition.
  claim if succeeds and result.outcome is :isolated(shutdown) {
    @description.does_no_harm(leak, shutdown)
  }

  // The plan never counts on water passing a valve that the record has shut without saying so, and
  // it raises no false alarm.
  claim if succeeds {
    every i, valve in @record.valves {
      result.overridden.has(valve.id) == (valve.is_shut([], []) and @description.lets_water_by(i))
    }
  }

  // The crew can read back the name of every pipe and valve in it.
  claim if succeeds {
    every name in result.pipes_and_valves() { is_legible(name) }
  }

  claim terminates
  claim never panics

  place = @places.pipe(leak)
  found = @layout.isolate(place)
  proof @segments_agree(place, leak)
  Plan {
    leak,
    overridden: @name_overridden(),
    segment: @name_segment(leak, found.segment),
    outcome: match found.verdict {
      :isolated(shutdown) => {
        close = @name_valves(shutdown.close)
        losing_supply = @customers.of_numbers(shutdown.losing_supply)
        already_dry = @customers.of_numbers(shutdown.already_dry)

        proof @picks_valves(shutdown.close, close, valve => @description.is_edge_valve(leak, valve))
        proof @supply_agrees(shutdown.close, close, [], [])
        proof @closing_is_safe(place, leak, shutdown.close, close)
        proof @customers_by_name(shutdown, close)
        proof @named_if_dry(shutdown, close, losing_supply, already_dry)
        prove every other: List<Text> {
          @description.is_fed(:pipe(leak), other, []) or every customer in @description.customers {
            if @description.loses_supply(customer, close, []) {
              @description.loses_supply(customer, other, [])
            }
          }
        } by {
          @spared_by_name(place, leak, shutdown, close, other)
        }

        var named = Shutdown { close, losing_supply, already_dry }
        opened = if backfeed { @add_backfeed(place, leak, shutdown, edit named) } else { [] }
        if skip_dead_ends {
          @leave_dead_ends_open(place, leak, shutdown.close, opened, edit named)
        }

        :isolated(named)
      }
      :impossible(sources) => {
        proof @unstoppable_by_name(place, leak, sources)
        :impossible(Unstoppable { sources: @sources.of_numbers(sources) })
      }
    },
  }
}

// Compares the plan that skips dead ends with the one that doesn't.
pub proof fn skipping_only_moves_valves(network: Network, leak: Str, backfeed: Bool) {
  require network.description.has_pipe(leak)

  spec plain = network.plan(leak, backfeed, skip_dead_ends: false)
  spec skipping = network.plan(leak, backfeed, skip_dead_ends: true)

  claim skipping.segment == plain.segment and skipping.overridden == plain.overridden
  claim if plain.outcome is :impossible(_) or skipping.outcome is :impossible(_) {
    skipping == plain
  }

  // Each valve that the crew would have closed is on just one list, and no other valve is on
  // either.
  claim if plain.outcome is :isolated(before) and skipping.outcome is :isolated(after) {
    every valve in network.description.valves {
      if before.close.has(valve.id) {
        after.close.has(valve.id) != after.left_open().has(valve.id)
      } else {
        not after.close.has(valve.id) and not after.left_open().has(valve.id)
      }
    }
  }

  // No list of customers changes.
  claim if plain.outcome is :isolated(before) and skipping.outcome is :isolated(after) {
    after.losing_supply == before.losing_supply
      and after.back_fed == before.back_fed
      and after.already_dry == before.already_dry
  }

  // Nor do the valves to open.
  claim if plain.outcome is :isolated(before) and skipping.outcome is :isolated(after) {
    after.open == before.open
  }
}

// Turns a shutdown that opens no valve into one with a back-feed, and returns the links to open.
fn Network.add_backfeed(
  self,
  place: Size,
  _leak: Str,
  plain: isolation.Cutoff,
  edit named: Shutdown,
) -> List<Size> {
  proved require is_pipe_at(@description, place, _leak), @are_same_valves(plain.close, named.close)
  proved require @layout.is_cutoff_for(place, plain)
  proved require named.already_dry
    == @description.customers_where(customer => not @description.has_supply(customer, [], []))
  claim named.close == old named.close and named.already_dry == old named.already_dry
  claim named.leave_open == old named.leave_open
  claim @are_ties_for(result, named.opened())
  claim named.open is some(open)
    and named.back_fed is some(back_fed)
    and @is_opening_for(_leak, named.close, open)
    and @are_customers_for(named.close, open, named.losing_supply, back_fed, named.already_dry)

  found = @layout.find_backfeed(place, plain)
  open = @name_valves(found.open)
  losing_supply = @customers.of_numbers(found.losing_supply)
  back_fed = @customers.of_numbers(found.back_fed)

  proof @picks_valves(found.open, open, valve => valve.state is :closed and open.has(valve.id))
  proof @opening_by_name(place, _leak, plain.close, named.close, found, open)
  proof @back_fed_by_name(
    place, plain.close, named.close, found, open, losing_supply, back_fed, named.already_dry,
  )
  named.open = open
  named.losing_supply = losing_supply
  named.back_fed = back_fed
  found.open
}

// Takes the valves with only a dead end behind them off a shutdown's list to close.
fn Network.leave_dead_ends_open(
  self,
  _place: Size,
  _leak: Str,
  edge: [Size],
  opened: [Size],
  edit named: Shutdown,
) {
  proved require is_pipe_at(@description, _place, _leak), @are_ties_for(opened, named.opened())
  proved require lists(edge, @layout.joints.size, link => @layout.is_edge_valve(_place, link))
  proved require named.close == @description.edge_valves(_leak), @are_same_valves(edge, named.close)
  proved require not @description.is_fed(:pipe(_leak), named.close, named.opened())
  claim named == Shutdown { ..old named, close: named.close, leave_open: named.leave_open }
  claim named.leave_open is some(leave_open)
    and @are_valves_for(_leak, named.close, leave_open, named.opened())
    and @is_as_good_as(_leak, named.close, old named.close, named.opened())

  found = @layout.find_dead_ends(edge, opened)
  close = @name_valves(found.close)
  leave_open = @name_valves(found.leave_open)

  proof @dead_ends_by_name(_place, _leak, edge, opened, named.opened())
  proof @split_by_name(_place, _leak, edge, opened, named.opened(), found, close, leave_open)
  proof @skipping_is_as_good(_place, _leak, edge, opened, named.opened(), found, close)
  named.close = close
  named.leave_open = leave_open
}
