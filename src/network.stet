// The library: checks a description of a network, and plans the shutdown for a leak in it.

import ./description { Customer, Description, Part, Valve, ValveState, covers }
import ./graph { Graph, Link }
import ./isolation { Backfeed, ValveSplit, Joint, Layout }
import ./legibility { first_hidden_char, is_legible }
import ./names { DuplicateName, Kind, Names, UnknownName, is_repeated }
import ./numbers { filters_agree, is_ascending, lists, picks }
import ./plan { Plan, Segment, Shutdown, Unstoppable }

part proofs/network/backfeed
part proofs/network/dead_ends
part proofs/network/numbering
part proofs/network/outcome
part proofs/network/routes

pub type Network {
  // Only claims read these three, so they aren't stored.
  pub readonly record: ProofOnly<Description>,       // what it was built from
  pub readonly reported: ProofOnly<List<Text>>,      // each valve that's been reported stuck since
  pub readonly description: ProofOnly<Description>,  // the record, as the crew has amended it
  layout: Layout,
  places: Places,
  valves: Names,
  sources: Names,
  customers: Names,
  valve_on: List<Size?>,   // for each link
  link_of: List<Size>,     // for each valve
  overridden: List<Size>,  // the valves that were closed or locked when they were reported stuck
}
  // The numbered layout is always the described network.
  claim @places.are_from(@description)
  claim @valves.all == @description.names(:valve)
  claim @sources.all == @description.names(:source)
  claim @customers.all == @description.names(:customer)
  claim @layout.graph.place_count == @description.pipes.size + @description.junctions.size
  claim are_links_of(@description, @layout.graph.links)
  claim @link_of.size == @description.valves.size
  claim are_fitted(@description, @layout.joints, @valve_on, @link_of)
  claim are_sources_of(@description, @layout.sources)
  claim are_customers_of(@description, @layout.customers)
  claim are_overridden(@record, @reported, @description, @overridden)

  // However it was made, it has no pipe or valve whose name a crew can't read back.
  claim @description.has_legible_names()

// A part of the description that doesn't fit with the rest, or whose name a crew can't read back.
pub data BadPart { kind: Kind, name: Text, fault: Fault }

pub type Fault =
  | unknown(UnknownName)
  | not_at_pipe_end
  | pipe_end_taken
  | not_connected
  | empty_name
  | hidden_char(Char)

BadPart is Shown {
  fn text(self) -> Text {
    reason = match @fault {
      :unknown(name) => "{name}"
      :not_at_pipe_end => "its pipe doesn't end at its junction"
      :pipe_end_taken => "that end of its pipe already has a valve, so add a pipe between the two"
      :not_connected => "it isn't connected to any pipe or junction"
      :empty_name => "its name is empty"
      :hidden_char(c) => "its name has U+{Int(c).hex(4).upper_ascii()} where a crew can't see it"
    }

    "{@kind.name} \"{@name}\": {reason}"
  }
}

// A valve can't be kept closed, since it's open or stuck open.
pub data NotClosed { valve: Text }

NotClosed is Shown {
  fn text(self) -> Text { "valve \"{@valve}\": it isn't closed" }
}

// The pipes are the layout's first places, and the junctions follow them.
type Places { pipes: Names, junctions: Names }

fn Places.count(self) -> Size { @pipes.all.size + @junctions.all.size }
fn Places.pipe(self, name: Str) -> Size { @pipes.number_of(name) }
fn Places.junction(self, name: Str) -> Size { @pipes.all.size + @junctions.number_of(name) }

// The links go pipe by pipe, with one for each end.
fn ends_of(pipe: Size) -> List<Size> { [2 * pipe, 2 * pipe + 1] }

pub fn Network.new(description: Description) -> Network fails DuplicateName | BadPart {
  // A description is accepted exactly if it's valid, and a refusal names a part that's at fault.
  claim succeeds == description.is_valid()
  claim if succeeds { result.description == description }
  claim if succeeds { result.record == description and result.reported.is_empty() }
  claim if fails DuplicateName(twice) { is_repeated(description.names(twice.kind), twice.name) }
  claim if fails BadPart(bad) {
    description.has_misfit(bad.kind, bad.name) or description.has_illegible(bad.kind, bad.name)
  }

  claim terminates
  claim never panics

  for pipe in description.pipes { check_legible(:pipe, pipe.id) }
  for valve in description.valves { check_legible(:valve, valve.id) }

  places = Places {
    pipes: Names(:pipe, description.pipes.map(pipe => pipe.id)),
    junctions: Names(:junction, description.junctions),
  }

  valves = Names(:valve, description.valves.map(valve => valve.id))
  sources = Names(:source, description.sources.map(source => source.id))
  customers = Names(:customer, description.customers.map(customer => customer.id))

  links = link_pipes(description, places)
  Fittings { joints, valve_on, link_of } = fit_valves(description, places, links)
  layout = Layout {
    graph: Graph(places.count(), links),
    joints,
    sources: place_sources(description, places),
    customers: connect_customers(description, places),
  }

  Network {
    record: proof_only(description),
    reported: proof_only([]),
    description: proof_only(description),
    layout,
    places,
    valves,
    sources,
    customers,
    valve_on,
    link_of,
    overridden: [],
  }
}

// Records that the crew found the named valve stuck open, for every later plan. The crew is
// believed even if the description says that the valve is closed or locked, and every later plan
// then lists it as overridden.
pub fn Network.report_stuck(edit self, valve: Str) fails UnknownName {
  // A report is taken for any valve that there is, and changes just that valve.
  claim succeeds == (old @description).valves.any(each => each.id == valve)
  claim if succeeds { @description == (old @description).with_stuck([valve]) }
  claim if succeeds {
    @record == old @record and @reported == old @reported + [valve]
  }

  claim if fails { identical(self, old self) }

  // Whatever the leak, its segment loses no pipe.
  claim every leak in @description.pipes {
    every pipe in @description.pipes {
      if (old @description).is_in_segment(leak.id, :pipe(pipe.id)) {
        @description.is_in_segment(leak.id, :pipe(pipe.id))
      }
    }
  } by {
    (old self).pipe_segments_agree()
    @pipe_segments_agree()
  }

  claim terminates
  claim never panics

  number = @valves.number_of(valve)
  link = @link_of[number]
  if @layout.joints[link] is :closed | :locked_closed { @overridden.push(number) }
  @layout.mark_stuck(link)
  @reported = proof_only(@reported + [valve])
  @description = proof_only(@description.with_stuck([valve]))
}

// Locks a closed valve, such as one that won't open, so that no later plan opens it.
pub fn Network.keep_closed(edit self, valve: Str) fails UnknownName | NotClosed {
  // A request is taken for any closed or locked valve, and changes just that valve.
  claim succeeds == (old @description).valves.any(
    each => each.id == valve and each.state is :closed | :locked_closed
  )
  claim if succeeds { @description == (old @description).with_locked([valve]) }
  claim @record == old @record and @reported == old @reported
  claim if fails { identical(self, old self) }

  claim terminates
  claim never panics

  link = @link_of[@valves.number_of(valve)]
  if @layout.joints[link] is not :closed | :locked_closed { fail NotClosed { valve } }
  @layout.mark_locked(link)
  @description = proof_only(@description.with_locked([valve]))
}

// Plans the shutdown for a leak in the named pipe. With `backfeed`, it also says which closed
// valves to open, to keep customers in supply. With `skip_dead_ends`, a valve that has only a dead
// end behind it is listed as one that may be left open, and not as one to close.
pub fn Network.plan(self, leak: Str, backfeed: Bool = false, skip_dead_ends: Bool = false) -> Plan
    fails UnknownName {
  // There's a plan for a leak in any pipe that there is.
  claim succeeds == @description.has_pipe(leak)
  claim if succeeds { result.leak == leak }

  // The crew can read back the name of every pipe and valve in it.
  claim if succeeds {
    every name in result.pipes_and_valves() { is_legible(name) }
  }

  // It names just the valves that are on record as closed and have been reported stuck.
  claim if succeeds { result.overridden == @record.overridden_by(@reported) }

  // It never counts on water passing a valve that the record has shut without saying so, and it
  // raises no false alarm.
  claim if succeeds {
    every i, valve in @record.valves {
      result.overridden.has(valve.id) == (valve.is_shut([], []) and @description.lets_water_by(i))
    }
  }

  // The segment is all that no valve can part from the leak.
  claim if succeeds { @description.is_segment_of(leak, result.segment) }

  // The valves to close are the working ones on its edge, apart from any that may be left open, and
  // they leave no route to the leak.
  claim if succeeds and result.outcome is :isolated(shutdown) {
    shutdown.close == @description.valves_where(
      valve => @description.is_edge_valve(leak, valve) and not shutdown.left_open().has(valve.id)
    )
  }

  claim if succeeds and result.outcome is :isolated(shutdown) {
    not @description.is_fed(:pipe(leak), shutdown.close, [])
  }

  // The crew is never sent to a valve that's stuck or already closed.
  claim if succeeds and result.outcome is :isolated(shutdown) {
    every valve in @description.valves {
      if shutdown.close.has(valve.id) { valve.state is :open }
    }
  }

  // The list has everyone who had supply and then has none, and nobody else.
  claim if succeeds and result.outcome is :isolated(shutdown) {
    shutdown.losing_supply == @description.customers_where(
      customer => @description.loses_supply(customer, shutdown.close, shutdown.opened())
    )
  }

  claim if succeeds and result.outcome is :isolated(shutdown) {
    shutdown.already_dry
      == @description.customers_where(customer => not @description.has_supply(customer, [], []))
  }

  // Nobody is left dry without being named, and nobody who's named still has water.
  claim if succeeds and result.outcome is :isolated(shutdown) {
    every customer in @description.customers {
      @description.has_supply(customer, shutdown.close, shutdown.opened())
        != (shutdown.losing_supply.has(customer.id) or shutdown.already_dry.has(customer.id))
    }
  }

  // No other way of stopping the leak would have spared anyone who loses supply.
  claim if succeeds and result.outcome is :isolated(shutdown) {
    every other: List<Text> {
      @description.is_fed(:pipe(leak), other, []) or every customer in @description.customers {
        if @description.loses_supply(customer, shutdown.close, shutdown.opened()) {
          @description.loses_supply(customer, other, [])
        }
      }
    }
  }

  // A back-feed's two lists are there just if one was asked for.
  claim if succeeds and result.outcome is :isolated(shutdown) {
    (shutdown.open is not none) == backfeed and (shutdown.back_fed is not none) == backfeed
  }

  // With the valves closed and opened, no water gets to the leak or to a main that was dry.
  claim if succeeds and result.outcome is :isolated(shutdown) {
    @description.is_safe(leak, shutdown.close, shutdown.opened())
  }

  // The crew is only sent to open a valve that's closed, isn't locked, and is needed.
  claim if succeeds and result.outcome is :isolated(shutdown) and shutdown.open is some(open) {
    open == @description.valves_where(valve => valve.state is :closed and open.has(valve.id))
      and every valve in open { @description.is_needed(valve, shutdown.close, open) }
  }

  // No other back-feed would have spared anyone who still loses supply.
  claim if succeeds and result.outcome is :isolated(shutdown) and shutdown.open is some(open) {
    @description.spares_the_most(leak, shutdown.close, open)
  }

  // The back-fed are just those who keep their supply because of it.
  claim if succeeds and result.outcome is :isolated(shutdown) and shutdown.back_fed is some(fed) {
    fed == @description.customers_where(
      customer => @description.is_back_fed(customer, shutdown.close, shutdown.opened())
    )
  }

  // Everyone who'd lose supply without the back-feed is on just one list, and nobody else is.
  claim if succeeds and result.outcome is :isolated(shutdown) and shutdown.back_fed is some(fed) {
    every customer in @description.customers {
      if @description.loses_supply(customer, shutdown.close, []) {
        fed.has(customer.id) != shutdown.losing_supply.has(customer.id)
      } else {
        not fed.has(customer.id) and not shutdown.losing_supply.has(customer.id)
      }
    }
  }

  // The valves that may be left open are listed just if that was asked for, and are those with only
  // a dead end behind them.
  claim if succeeds and result.outcome is :isolated(shutdown) {
    (shutdown.leave_open is not none) == skip_dead_ends
  }

  claim if succeeds and result.outcome is :isolated(shutdown) and skip_dead_ends {
    shutdown.left_open() == @description.valves_where(
      valve => @description.has_dead_end(leak, valve, shutdown.opened())
    )
  }

  // Each valve on the edge is on just one of the two lists, and no other valve is on either.
  claim if succeeds and result.outcome is :isolated(shutdown) {
    every valve in @description.valves {
      if @description.is_edge_valve(leak, valve) {
        shutdown.close.has(valve.id) != shutdown.left_open().has(valve.id)
      } else {
        not shutdown.close.has(valve.id) and not shutdown.left_open().has(valve.id)
      }
    }
  }

  // A crew that skips dead ends closes no valve for nothing. Without any one, the leak would run
  // on.
  claim if succeeds and result.outcome is :isolated(shutdown) and skip_dead_ends {
    every valve in shutdown.close {
      @description.holds_back_water(leak, valve, shutdown.close, shutdown.opened())
    }
  }

  // Each customer fares just as if the whole edge were closed, with the back-feed or without it.
  claim if succeeds and result.outcome is :isolated(shutdown) {
    @description.feeds_alike(
      leak,
      shutdown.close,
      @description.edge_valves(leak),
      shutdown.opened(),
    ) and @description.feeds_alike(leak, shutdown.close, @description.edge_valves(leak), [])
  }

  // It only gives up if no choice of valves would do, and it names the sources that are to blame.
  claim if succeeds and result.outcome is :impossible(_) {
    every close: List<Text> { @description.is_fed(:pipe(leak), close, []) }
  }

  claim if succeeds and result.outcome is :impossible(unstoppable) {
    unstoppable.sources == @description.sources_where(
      source => @description.is_in_segment(leak, :junction(source.junction))
    )
  }

  claim terminates
  claim never panics

  place = @places.pipe(leak)
  found = @layout.isolate(place)
  proof @segments_agree(place, leak)
  Plan {
    leak,
    overridden: @name_overridden(),
    segment: @name_segment(leak, found.segment),
    outcome: match found.verdict {
      :isolated(shutdown) => {
        valves = @valves_on(shutdown.close)
        close = @valves.of_numbers(valves)
        losing_supply = @customers.of_numbers(shutdown.losing_supply)
        already_dry = @customers.of_numbers(shutdown.already_dry)

        proof @edge_by_name(place, leak, shutdown.close, valves, close)
        proof @supply_agrees(shutdown.close, close, [], [])
        proof @closing_is_safe(place, leak, shutdown.close, close)
        proof @customers_by_name(shutdown, close)
        proof @named_if_dry(shutdown, close, losing_supply, already_dry)
        prove every other: List<Text> {
          @description.is_fed(:pipe(leak), other, []) or every customer in @description.customers {
            if @description.loses_supply(customer, close, []) {
              @description.loses_supply(customer, other, [])
            }
          }
        } by {
          @spared_by_name(place, leak, shutdown, close, other)
        }

        var named = Shutdown { close, losing_supply, already_dry }
        opened = if backfeed { @add_backfeed(place, leak, shutdown, edit named) } else { [] }
        if skip_dead_ends {
          @leave_dead_ends_open(place, leak, shutdown.close, opened, edit named)
        }

        :isolated(named)
      }
      :impossible(sources) => {
        proof @unstoppable_by_name(place, leak, sources)
        :impossible(Unstoppable { sources: @sources.of_numbers(sources) })
      }
    },
  }
}

// Compares the plan that skips dead ends with the one that doesn't.
pub proof fn skipping_only_moves_valves(network: Network, leak: Str, backfeed: Bool) {
  require network.description.has_pipe(leak)

  spec plain = network.plan(leak, backfeed, skip_dead_ends: false)
  spec skipping = network.plan(leak, backfeed, skip_dead_ends: true)

  claim skipping.segment == plain.segment and skipping.overridden == plain.overridden
  claim if plain.outcome is :impossible(_) or skipping.outcome is :impossible(_) {
    skipping == plain
  }

  // Each valve that the crew would have closed is on just one list, and no other valve is on
  // either.
  claim if plain.outcome is :isolated(before) and skipping.outcome is :isolated(after) {
    every valve in network.description.valves {
      if before.close.has(valve.id) {
        after.close.has(valve.id) != after.left_open().has(valve.id)
      } else {
        not after.close.has(valve.id) and not after.left_open().has(valve.id)
      }
    }
  }

  // No list of customers changes.
  claim if plain.outcome is :isolated(before) and skipping.outcome is :isolated(after) {
    after.losing_supply == before.losing_supply
      and after.back_fed == before.back_fed
      and after.already_dry == before.already_dry
  }

  // Nor do the valves to open.
  claim if plain.outcome is :isolated(before) and skipping.outcome is :isolated(after) {
    after.open == before.open
  }
}

// Turns a shutdown that opens no valve into one with a back-feed, and returns the links to open.
fn Network.add_backfeed(
  self,
  place: Size,
  _leak: Str,
  plain: isolation.Cutoff,
  edit named: Shutdown,
) -> List<Size> {
  proved require is_pipe_at(@description, place, _leak), @are_same_valves(plain.close, named.close)
  proved require @layout.is_cutoff_for(place, plain)
  proved require named.already_dry
    == @description.customers_where(customer => not @description.has_supply(customer, [], []))
  claim named.close == old named.close and named.already_dry == old named.already_dry
  claim named.leave_open == old named.leave_open
  claim @are_ties_for(result, named.opened())
  claim named.open is some(open)
    and named.back_fed is some(back_fed)
    and @is_opening_for(_leak, named.close, open)
    and @are_customers_for(named.close, open, named.losing_supply, back_fed, named.already_dry)

  found = @layout.find_backfeed(place, plain)
  valves = @valves_on(found.open)
  open = @valves.of_numbers(valves)
  losing_supply = @customers.of_numbers(found.losing_supply)
  back_fed = @customers.of_numbers(found.back_fed)

  proof @opened_by_name(found.open, valves, open)
  proof @opening_by_name(place, _leak, plain.close, named.close, found, open)
  proof @back_fed_by_name(
    place, plain.close, named.close, found, open, losing_supply, back_fed, named.already_dry,
  )
  named.open = open
  named.losing_supply = losing_supply
  named.back_fed = back_fed
  found.open
}

// Takes the valves with only a dead end behind them off a shutdown's list to close.
fn Network.leave_dead_ends_open(
  self,
  _place: Size,
  _leak: Str,
  edge: [Size],
  opened: [Size],
  edit named: Shutdown,
) {
  proved require is_pipe_at(@description, _place, _leak), @are_ties_for(opened, named.opened())
  proved require lists(edge, @layout.joints.size, link => @layout.is_edge_valve(_place, link))
  proved require named.close == @description.edge_valves(_leak), @are_same_valves(edge, named.close)
  proved require not @description.is_fed(:pipe(_leak), named.close, named.opened())
  claim named == Shutdown { ..old named, close: named.close, leave_open: named.leave_open }
  claim named.leave_open is some(leave_open)
    and @are_valves_for(_leak, named.close, leave_open, named.opened())
    and @is_as_good_as(_leak, named.close, old named.close, named.opened())

  found = @layout.find_dead_ends(edge, opened)
  to_close = @valves_on(found.close)
  to_leave = @valves_on(found.leave_open)
  close = @valves.of_numbers(to_close)
  leave_open = @valves.of_numbers(to_leave)

  proof @same_valves_by_name(found.close, to_close, close)
  proof @dead_ends_by_name(_place, _leak, edge, opened, named.opened())
  proof @split_by_name(
    _place,
    _leak,
    edge,
    opened,
    named.opened(),
    found,
    to_close,
    to_leave,
    close,
    leave_open,
  )
  proof @skipping_is_as_good(_place, _leak, edge, opened, named.opened(), found, close)
  named.close = close
  named.leave_open = leave_open
}

fn Network.name_overridden(self) -> List<Text> {
  claim result == @record.overridden_by(@reported)
  claim every name in result { is_legible(name) }
  claim every i, valve in @record.valves {
    result.has(valve.id) == (valve.is_shut([], []) and @description.lets_water_by(i))
  }

  valves = @overridden.sorted()
  proof picks(
    @record.valves,
    valves,
    valve => valve.state is :closed | :locked_closed and @reported.has(valve.id),
    valve => valve.id,
    @valves.all,
  )
  @valves.of_numbers(valves)
}

fn Network.name_segment(self, _leak: Str, places: [Size]) -> Segment {
  proved require lists(
    places,
    @layout.graph.place_count,
    place => @description.is_in_segment(_leak, @part_at(place)),
  )
  claim @description.is_segment_of(_leak, result)

  pipe_count = @places.pipes.all.size
  pipes = places.filter(place => place < pipe_count)
  junctions = places.filter(place => place >= pipe_count).map(place => Size(place - pipe_count))
  stuck = @stuck_valves_on(pipes)

  prove every i, valve in @description.valves {
    @part_at(@link_of[i] / 2) == :pipe(valve.pipe)
      and pipes.has(@link_of[i] / 2) == @description.is_in_segment(_leak, :pipe(valve.pipe))
  }

  proof picks(
    @description.pipes,
    pipes,
    pipe => @description.is_in_segment(_leak, :pipe(pipe.id)),
    pipe => pipe.id,
    @places.pipes.all,
  )
  proof picks(
    @description.junctions,
    junctions,
    name => @description.is_in_segment(_leak, :junction(name)),
    name => name,
    @places.junctions.all,
  )
  proof picks(
    @description.valves,
    stuck,
    valve => valve.state is :stuck_open and @description.is_in_segment(_leak, :pipe(valve.pipe)),
    valve => valve.id,
    @valves.all,
  )
  Segment {
    pipes: @places.pipes.of_numbers(pipes),
    junctions: @places.junctions.of_numbers(junctions),
    stuck_valves: @valves.of_numbers(stuck),
  }
}

fn Network.stuck_valves_on(self, pipes: [Size]) -> List<Size> {
  proved require is_ascending(pipes), every pipe in pipes { pipe < @description.pipes.size }
  claim is_ascending(result) and every valve in result { valve < @link_of.size }
  claim every i, valve in @description.valves {
    result.has(i) == (valve.state is :stuck_open and pipes.has(@link_of[i] / 2))
  }

  ends = pipes.flat_map(pipe => ends_of(pipe))
  proof ends_of_pipes(pipes, ends)
  @valves_on(ends.filter(link => @layout.joints[link] is :stuck_open))
}

// Returns the numbers of the valves on these links, in the description's order.
fn Network.valves_on(self, links: [Size]) -> List<Size> {
  proved require is_ascending(links)
  proved require every link in links { link < @valve_on.size and @valve_on[link] is not none }
  claim is_ascending(result) and every valve in result { valve < @link_of.size }
  claim every valve, link in @link_of { result.has(valve) == links.has(link) }

  valves = links.map(link => @valve_on[link] else panic("a plan only names links that have valves"))
  valves.sorted()
}

fn check_legible(kind: Kind, name: Str) {
  claim succeeds == is_legible(name)
  claim if fails BadPart(bad) { bad.kind == kind and bad.name == name }

  if name.is_empty() { fail BadPart { kind, name, fault: :empty_name } }
  if first_hidden_char(name) is some(c) { fail BadPart { kind, name, fault: :hidden_char(c) } }
}

// Looks up a name that a part mentions, and blames that part if there's no such name.
fn in_part(kind: Kind, name: Str, look_up: fn() -> Size fails UnknownName) -> Size {
  look_up() catch unknown { fail BadPart { kind, name, fault: :unknown(unknown) } }
}

fn link_pipes(description: Description, places: Places) -> List<Link> {
  proved require places.are_from(description)
  claim if succeeds { are_links_of(description, result) }
  claim if succeeds {
    every pipe in description.pipes { description.pipe_fits(pipe) }
  }

  claim if fails BadPart(bad) { description.has_misfit(bad.kind, bad.name) }

  var links = List<Link>()
  for number, pipe in description.pipes {
    // Each pipe so far has its two links.
    invariant links.size == 2 * number
    invariant every link in 0..links.size { is_link_of(description, link, links[link]) }

    for end in [pipe.from, pipe.to] {
      links.push(Link { a: number, b: in_part(:pipe, pipe.id, () => places.junction(end)) })
    }
  }

  links
}

// Where the valves are.
type Fittings { joints: List<Joint>, valve_on: List<Size?>, link_of: List<Size> }

fn fit_valves(description: Description, places: Places, links: [Link]) -> Fittings {
  proved require places.are_from(description), are_links_of(description, links)
  claim if succeeds { result.link_of.size == description.valves.size }
  claim if succeeds {
    are_fitted(description, result.joints, result.valve_on, result.link_of)
  }

  claim if succeeds {
    every number in 0..description.valves.size { description.valve_fits(number) }
  }

  claim if fails BadPart(bad) { description.has_misfit(bad.kind, bad.name) }

  var joints = List.filled(links.size, Joint.no_valve)
  var valve_on = List<Size?>.filled(links.size, none), link_of = List<Size>()
  for number, valve in description.valves {
    invariant link_of.size == number and are_fitted(description, joints, valve_on, link_of)
    invariant every earlier in 0..number { description.valve_fits(earlier) }

    proof fits_if_an_end_is_free(description, joints, valve_on, link_of)
    link = free_end_for(valve, places, links, joints)
    joints[link] = joint_for(valve.state)
    valve_on[link] = number
    link_of.push(link)
  }

  Fittings { joints, valve_on, link_of }
}

// A pipe that loops back to its junction has both ends there, and so has room for two valves.
fn free_end_for(valve: Valve, places: Places, links: [Link], joints: [Joint]) -> Size {
  pipe = in_part(:valve, valve.id, () => places.pipe(valve.pipe))
  junction = in_part(:valve, valve.id, () => places.junction(valve.junction))
  ends = ends_of(pipe).filter(link => links[link].b == junction)
  if ends.is_empty() {
    fail BadPart { kind: :valve, name: valve.id, fault: :not_at_pipe_end }
  }

  ends.first_where(link => joints[link] is :no_valve)
    else fail BadPart { kind: :valve, name: valve.id, fault: :pipe_end_taken }
}

table joint_for(state: ValveState) -> Joint {
  :open          => :working
  :closed        => :closed
  :locked_closed => :locked_closed
  :stuck_open    => :stuck_open
}

fn place_sources(description: Description, places: Places) -> List<Size> {
  proved require places.are_from(description)
  claim if succeeds { are_sources_of(description, result) }
  claim if succeeds {
    every source in description.sources { description.source_fits(source) }
  }

  claim if fails BadPart(bad) { description.has_misfit(bad.kind, bad.name) }

  description.sources.map(
    source => in_part(:source, source.id, () => places.junction(source.junction))
  )
}

fn connect_customers(description: Description, places: Places) -> List<List<Size>> {
  proved require places.are_from(description)
  claim if succeeds { are_customers_of(description, result) }
  claim if succeeds {
    every each in description.customers { description.customer_fits(each) }
  }

  claim if fails BadPart(bad) { description.has_misfit(bad.kind, bad.name) }

  description.customers.map(customer => connections_of(customer, places))
}

// A customer with no connection is refused, since no plan could ever warn them.
fn connections_of(customer: Customer, places: Places) -> List<Size> {
  connections = customer.pipes.map(name => in_part(:customer, customer.id, () => places.pipe(name)))
    + customer.junctions.map(name => in_part(:customer, customer.id, () => places.junction(name)))
  if connections.is_empty() {
    fail BadPart { kind: :customer, name: customer.id, fault: :not_connected }
  }

  connections
}
