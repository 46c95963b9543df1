// Makes a plan, by asking the layout and naming what it finds.
part of network

// Plans the shutdown for a leak in the named pipe. With `backfeed`, it also says which closed
// valves to open, to keep customers in supply. With `skip_dead_ends`, a valve that has only a dead
// end behind it is listed as one that may be left open, and not as one to close.
pub fn Network.plan(self, leak: Str, backfeed: Bool = false, skip_dead_ends: Bool = false) -> Plan
    fails UnknownName {
  // These define the plan. There's one for a leak in any pipe that there is.
  claim succeeds == @description.has_pipe(leak)
  claim if succeeds {
    result.leak == leak
      and result.overridden == @record.overridden_by(@reported)
      and @description.is_segment_of(leak, result.segment)
      and match result.outcome {
        :isolated(shutdown) =>
          @description.is_shutdown_for(leak, backfeed, skip_dead_ends, shutdown)
        :impossible(unstoppable) => @description.is_unstoppable(leak, unstoppable)
      }
  }

  // The next three follow from that definition. A shutdown harms neither crew nor customers.
  claim if succeeds and result.outcome is :isolated(shutdown) {
    @description.does_no_harm(leak, shutdown)
  } by {
    if succeeds and result.outcome is :isolated(shutdown) {
      @assurances_follow(leak, backfeed, skip_dead_ends, shutdown)
    }
  }

  // The plan never counts on water passing a valve that the record has shut without saying so, and
  // it raises no false alarm.
  claim if succeeds {
    every i, valve in @record.valves {
      result.overridden.has(valve.id) == (valve.is_shut([], []) and @description.lets_water_by(i))
    }
  }

  // The crew can read back the name of every pipe and valve in it.
  claim if succeeds {
    every name in result.pipes_and_valves() { is_legible(name) }
  } by {
    if succeeds { @names_are_legible(result) }
  }

  claim terminates
  claim never panics

  place = @places.pipe(leak)
  found = @layout.isolate(place)
  proof @segments_agree(place, leak)
  Plan {
    leak,
    overridden: @name_overridden(),
    segment: @name_segment(leak, found.segment),
    outcome: match found.verdict {
      :isolated(cutoff) => :isolated(@plan_shutdown(place, leak, cutoff, backfeed, skip_dead_ends))
      :impossible(sources) => {
        proof @unstoppable_by_name(place, leak, sources)
        :impossible(Unstoppable { sources: @sources.of_numbers(sources) })
      }
    },
  }
}

// The back-feed is found first, since a main that it feeds isn't a dead end.
fn Network.plan_shutdown(
  self,
  place: Size,
  _leak: Str,
  cutoff: Cutoff,
  backfeed: Bool,
  skip_dead_ends: Bool,
) -> Shutdown {
  proved require is_pipe_at(@description, place, _leak), @layout.is_cutoff_for(place, cutoff)
  claim @description.is_shutdown_for(_leak, backfeed, skip_dead_ends, result)

  feed = if backfeed { some(@layout.find_backfeed(place, cutoff)) } else { none }
  opened = feed?.open else []
  losing_supply = feed?.losing_supply else cutoff.losing_supply
  split = if skip_dead_ends { some(@layout.find_dead_ends(cutoff.close, opened)) } else { none }
  shutdown = Shutdown {
    close: @name_valves(split?.close else cutoff.close),
    leave_open: split.map(found => @name_valves(found.leave_open)),
    open: feed.map(found => @name_valves(found.open)),
    losing_supply: @customers.of_numbers(losing_supply),
    back_fed: feed.map(found => @customers.of_numbers(found.back_fed)),
    already_dry: @customers.of_numbers(cutoff.already_dry),
  }

  // The rest is proof. What the layout claims with the whole edge closed holds of this shutdown.
  proof @edges_agree(place, _leak)
  proof @safety_by_name(place, _leak, cutoff.close, opened, shutdown.opened())
  prove @description.closes_the_edge(_leak, shutdown) by {
    if split is some(found) {
      @split_by_name(place, _leak, cutoff.close, opened, found, shutdown)
    } else {
      @picks_valves(
        cutoff.close,
        shutdown.close,
        valve => @description.is_edge_valve(_leak, valve)
          and not shutdown.left_open().has(valve.id),
      )
    }
  }

  proof @skipping_is_as_good(_leak, shutdown)
  proof @losses_by_name(_leak, cutoff, opened, losing_supply, shutdown)
  prove @description.opens_what_is_needed(_leak, shutdown)
      and @description.lists_the_customers(shutdown) by {
    if feed is some(found) {
      @opening_by_name(place, _leak, cutoff.close, found, shutdown)
      @back_fed_by_name(place, _leak, cutoff.close, found, shutdown)
    }
  }

  shutdown
}

// Compares the plan that skips dead ends with the one that doesn't.
pub proof fn skipping_only_moves_valves(network: Network, leak: Str, backfeed: Bool) {
  require network.description.has_pipe(leak)

  spec plain = network.plan(leak, backfeed, skip_dead_ends: false)
  spec skipping = network.plan(leak, backfeed, skip_dead_ends: true)

  claim skipping.segment == plain.segment and skipping.overridden == plain.overridden
  claim if plain.outcome is :impossible(_) or skipping.outcome is :impossible(_) {
    skipping == plain
  }

  // Each valve that the crew would have closed is on just one list, and no other valve is on
  // either.
  claim if plain.outcome is :isolated(before) and skipping.outcome is :isolated(after) {
    every valve in network.description.valves {
      if before.close.has(valve.id) {
        after.close.has(valve.id) != after.left_open().has(valve.id)
      } else {
        not after.close.has(valve.id) and not after.left_open().has(valve.id)
      }
    }
  }

  // No list of customers changes.
  claim if plain.outcome is :isolated(before) and skipping.outcome is :isolated(after) {
    after.losing_supply == before.losing_supply
      and after.back_fed == before.back_fed
      and after.already_dry == before.already_dry
  }

  // Nor do the valves to open.
  claim if plain.outcome is :isolated(before) and skipping.outcome is :isolated(after) {
    after.open == before.open
  }
}
