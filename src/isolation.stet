// Works out a shutdown on a network whose parts have numbers in place of names.

import ./graph { Graph, has_route }
import ./numbers { filter_lists, lists, numbers_where }
import ./ties

part proofs/isolation/backfeeds, proofs/isolation/dead_ends, proofs/isolation/segments

// What there is on a link to stop the water.
pub type Joint = no_valve | working | closed | locked_closed | stuck_open

// Each pipe and each junction is a place in the graph, and each end of a pipe is a link.
pub data Layout {
  graph: Graph,
  joints: List<Joint>,          // one for each link
  sources: List<Size>,          // the place of each source
  customers: List<List<Size>>,  // the places where each customer is connected
}
  where joints.size == graph.links.size,
    sources.all(place => place < graph.place_count),
    customers.all(places => places.all(place => place < graph.place_count))

pub data Isolation {
  segment: List<Size>,  // places
  verdict: Verdict,
}

pub type Verdict =
  | isolated(Cutoff)
  | impossible(sources: List<Size>)  // These sources can't be shut off from the leak.

// What it comes to if the segment's whole edge is closed, and no valve is opened.
pub data Cutoff {
  close: List<Size>,          // links
  losing_supply: List<Size>,  // customers
  already_dry: List<Size>,    // customers who had no supply to lose
}

// What a cutoff comes to once some closed valves are opened.
pub data Backfeed {
  open: List<Size>,           // links
  losing_supply: List<Size>,  // customers
  back_fed: List<Size>,       // customers who'd have lost supply
}

// The valves on the segment's edge, sorted by whether there's water behind them.
pub data ValveSplit {
  close: List<Size>,       // links
  leave_open: List<Size>,  // links with only a dead end behind them
}

// Which links are open once the crew has tried to close some and open others. Only a working valve
// can be closed, and only a closed one that isn't locked can be opened.
pub spec fn Layout.open_after(self, close: [Size], open: [Size]) -> [Bool] {
  range_list(0, @joints.size).map(link => match @joints[link] {
    :no_valve | :stuck_open => true
    :working => not close.any(each => each == link)
    :closed => open.any(each => each == link)
    :locked_closed => false
  })
}

// Which links would be open with every working valve closed.
pub spec fn Layout.always_open(self) -> [Bool] {
  @joints.map(joint => joint is :no_valve | :stuck_open)
}

// A route leads from a source to this place, once the crew has tried to turn these valves.
pub spec fn Layout.is_fed(self, place: Int, close: [Size], open: [Size]) -> Bool {
  has_route(@graph.links, @open_after(close, open), @sources, place)
}

// At least one of this customer's connections is fed.
pub spec fn Layout.has_supply(self, customer: Int, close: [Size], open: [Size]) -> Bool {
  0 <= customer < @customers.size
    and any place in @customers[customer] { @is_fed(place, close, open) }
}

// This place can be reached from the leak without passing a working or a closed valve.
pub spec fn Layout.is_in_segment(self, leak: Size, place: Int) -> Bool {
  has_route(@graph.links, @always_open(), [leak], place)
}

// This link has a working valve, with the segment on just one side of it.
pub spec fn Layout.is_edge_valve(self, leak: Size, link: Int) -> Bool {
  0 <= link < @joints.size
    and @joints[link] is :working
    and @is_in_segment(leak, @graph.links[link].a) != @is_in_segment(leak, @graph.links[link].b)
}

// No water gets to the leak, or to any place that was dry before.
pub spec fn Layout.is_safe(self, leak: Size, close: [Size], open: [Size]) -> Bool {
  not @is_fed(leak, close, open) and every place in 0..@graph.place_count {
    if @is_fed(place, close, open) { @is_fed(place, [], []) }
  }
}

pub spec fn Layout.loses_supply(self, customer: Int, close: [Size], open: [Size]) -> Bool {
  @has_supply(customer, [], []) and not @has_supply(customer, close, open)
}

// What the rest of a plan relies on, of all that `isolate` claims.
pub spec fn Layout.is_cutoff_for(self, leak: Size, cutoff: Cutoff) -> Bool {
  lists(cutoff.close, @joints.size, link => @is_edge_valve(leak, link))
    and not @is_fed(leak, cutoff.close, [])
    and lists(cutoff.losing_supply, @customers.size, i => @loses_supply(i, cutoff.close, []))
    and lists(cutoff.already_dry, @customers.size, i => not @has_supply(i, [], []))
}

// The back-feed keeps every rule, for a cutoff that closes these valves.
pub spec fn Layout.is_backfeed_for(self, leak: Size, close: [Size], backfeed: Backfeed) -> Bool {
  open = backfeed.open
  lists(open, @joints.size, link => @joints[link] is :closed and open.has(link))
    and @is_safe(leak, close, open)
    and (every link in open { @is_needed(link, close, open) })
    and @spares_the_most(leak, close, open)
    and lists(backfeed.losing_supply, @customers.size, i => @loses_supply(i, close, open))
    and lists(
      backfeed.back_fed,
      @customers.size,
      i => @loses_supply(i, close, []) and @has_supply(i, close, open),
    )
}

// Leaving just this valve closed would cut off another customer.
pub spec fn Layout.is_needed(self, link: Size, close: [Size], open: [Size]) -> Bool {
  any customer in 0..@customers.size {
    @has_supply(customer, close, open)
      and not @has_supply(customer, close, open.filter(other => other != link))
  }
}

// No other safe choice of valves to close and to open would supply anyone whom this one doesn't.
pub spec fn Layout.spares_the_most(self, leak: Size, close: [Size], open: [Size]) -> Bool {
  every other_close: List<Size> {
    every other_open: List<Size> {
      if @is_safe(leak, other_close, other_open) {
        every customer in 0..@customers.size {
          if @has_supply(customer, other_close, other_open) { @has_supply(customer, close, open) }
        }
      }
    }
  }
}

// Water gets to one end of this link, or to both.
pub spec fn Layout.has_water_at(self, link: Int, close: [Size], open: [Size]) -> Bool {
  @graph.links.get(link) is some(ends)
    and (@is_fed(ends.a, close, open) or @is_fed(ends.b, close, open))
}

// The valves to close are those of the edge that hold back water, and the rest may be left open.
pub spec fn Layout.is_split_of(self, edge: [Size], open: [Size], split: ValveSplit) -> Bool {
  lists(split.close, @joints.size, link => edge.has(link) and @has_water_at(link, edge, open))
    and lists(
      split.leave_open,
      @joints.size,
      link => edge.has(link) and not @has_water_at(link, edge, open),
    )
}

pub fn Layout.isolate(self, leak: Size) -> Isolation {
  require leak < @graph.place_count

  // The segment is all that no valve can part from the leak.
  claim lists(result.segment, @graph.place_count, place => @is_in_segment(leak, place))

  // The valves to close are the working ones on its edge, and they leave no route to the leak.
  claim if result.verdict is :isolated(cutoff) {
    lists(cutoff.close, @joints.size, link => @is_edge_valve(leak, link))
  }

  claim if result.verdict is :isolated(cutoff) { not @is_fed(leak, cutoff.close, []) }

  // The list has everyone who had supply and then has none, and nobody else.
  claim if result.verdict is :isolated(cutoff) {
    lists(cutoff.losing_supply, @customers.size, i => @loses_supply(i, cutoff.close, []))
  }

  claim if result.verdict is :isolated(cutoff) {
    lists(cutoff.already_dry, @customers.size, customer => not @has_supply(customer, [], []))
  }

  // No other way of stopping the leak would have spared anyone on that list.
  claim if result.verdict is :isolated(cutoff) {
    every other: List<Size> {
      @is_fed(leak, other, [])
        or every customer in cutoff.losing_supply { not @has_supply(customer, other, []) }
    }
  }

  // It only gives up if no choice of valves would do, and it names the sources that are to blame.
  claim if result.verdict is :impossible(_) {
    every close: List<Size> { @is_fed(leak, close, []) }
  }

  claim if result.verdict is :impossible(sources) {
    lists(sources, @sources.size, source => @is_in_segment(leak, @sources[source]))
  }

  claim terminates

  in_segment = @flood_segment(leak)
  segment = numbers_where(in_segment.size, place => in_segment[place])

  sources = numbers_where(@sources.size, source => in_segment[@sources[source]])
  if sources.first() is some(source) {
    prove every close: List<Size> { @is_fed(leak, close, []) } by {
      source_in_segment_feeds_leak(self, leak, @sources[source], close)
    }

    return Isolation { segment, verdict: :impossible(sources) }
  }

  close = numbers_where(@joints.size, link => {
    ends = @graph.links[link]
    @joints[link] is :working and in_segment[ends.a] != in_segment[ends.b]
  })

  // The leak is inside the segment and every source is outside, with no open link between them.
  proof graph.start_has_route(@graph.links, @always_open(), [leak], leak)
  proof graph.routes_stay_inside(
    @graph.links,
    @open_after(close, []),
    @sources,
    in_segment.map(inside => not inside),
  )

  prove every other: List<Size> {
    if not @is_fed(leak, other, []) {
      every place: Size {
        if @is_fed(place, other, []) { @is_fed(place, close, []) }
      }
    }
  } by {
    edge_spares_the_most(self, leak, close, other)
  }

  had_supply = @supplied_through(@links_left_open([]))
  keeps_supply = @supplied_through(@links_left_open(close))
  cutoff = Cutoff {
    close,
    losing_supply: numbers_where(@customers.size, i => had_supply[i] and not keeps_supply[i]),
    already_dry: numbers_where(@customers.size, i => not had_supply[i]),
  }

  Isolation { segment, verdict: :isolated(cutoff) }
}

// Finds the closed valves to open, given the cutoff that `isolate` found for this leak.
pub fn Layout.find_backfeed(self, leak: Size, cutoff: Cutoff) -> Backfeed {
  require leak < @graph.place_count
  proved require @is_cutoff_for(leak, cutoff)
  claim @is_backfeed_for(leak, cutoff.close, result)
  claim terminates

  // Water may go wherever it went before, apart from the segment.
  was_wet = @graph.flood(@links_left_open([]), @sources)
  in_segment = @flood_segment(leak)
  is_tie = List.filled_by(@joints.size, link => {
    ends = @graph.links[link]
    @joints[link] is :closed
      and was_wet[ends.a]
      and not in_segment[ends.a]
      and was_wet[ends.b]
      and not in_segment[ends.b]
  })

  is_open = ties.open_needed(@graph, @links_left_open(cutoff.close), is_tie, @sources, @customers)
  open = numbers_where(@joints.size, link => @joints[link] is :closed and is_open[link])
  has_supply = @supplied_through(is_open)

  prove is_open == @open_after(cutoff.close, open)
  prove are_ties(self, leak, is_tie)
  proof ties_are_safe(self, leak, cutoff.close, open, was_wet, in_segment)
  proof ties_spare_the_most(self, leak, cutoff.close, open, is_tie)
  prove every link in open { @is_needed(link, cutoff.close, open) } by {
    prove is_open.with_item_at(link, false)
      == @open_after(cutoff.close, open.filter(other => other != link))
  }

  proof graph.routes_survive(@graph.links, @open_after(cutoff.close, []), is_open, @sources)
  proof filter_lists(cutoff.losing_supply, @customers.size, i => has_supply.get(i) == false)
  proof filter_lists(cutoff.losing_supply, @customers.size, i => has_supply.get(i) == true)
  prove every customer in 0..@customers.size {
    has_supply[customer] == @has_supply(customer, cutoff.close, open)
      and if @has_supply(customer, cutoff.close, []) { has_supply[customer] }
  }

  Backfeed {
    open,
    losing_supply: cutoff.losing_supply.filter(customer => not has_supply[customer]),
    back_fed: cutoff.losing_supply.filter(customer => has_supply[customer]),
  }
}

// Finds which of a cutoff's valves have only a dead end behind them. Whatever is fed through the
// opened valves isn't one, since that water would go on to the leak.
pub fn Layout.find_dead_ends(self, edge: [Size], open: [Size]) -> ValveSplit {
  proved require lists(edge, @joints.size, link => @joints[link] is :working and edge.has(link))
  proved require every link in open { link < @joints.size and @joints[link] is :closed }
  claim @is_split_of(edge, open, result)
  claim terminates

  var is_open = @links_left_open(edge)
  for link in open { is_open[link] = true }

  // The segment is dry by now, so water at either end of a valve is behind it.
  is_wet = @graph.flood(is_open, @sources)
  holds_water = @graph.links.map(ends => is_wet[ends.a] or is_wet[ends.b])

  prove is_open == @open_after(edge, open)
  prove every link in 0..@joints.size { holds_water[link] == @has_water_at(link, edge, open) }
  proof filter_lists(edge, @joints.size, link => holds_water.get(link) == true)
  proof filter_lists(edge, @joints.size, link => holds_water.get(link) == false)
  ValveSplit {
    close: edge.filter(link => holds_water[link]),
    leave_open: edge.filter(link => not holds_water[link]),
  }
}

pub fn Layout.mark_stuck(edit self, link: Size) {
  require link < @joints.size
  claim identical(self, Layout {
    ..old self,
    joints: (old @joints).with_item_at(link, :stuck_open),
  })

  // Whatever the leak, its segment loses nothing, and has both sides of this valve or neither.
  claim every leak: Size {
    every place: Size {
      if (old self).is_in_segment(leak, place) { @is_in_segment(leak, place) }
    }
  } by {
    graph.routes_survive(@graph.links, (old self).always_open(), @always_open(), [leak])
  }

  claim every leak: Size {
    @is_in_segment(leak, @graph.links[link].a) == @is_in_segment(leak, @graph.links[link].b)
  }

  @joints[link] = :stuck_open
}

pub fn Layout.mark_locked(edit self, link: Size) {
  require link < @joints.size

  @joints[link] = :locked_closed
}

// Returns a flag for each place, which is set if it's in the leak's segment.
fn Layout.flood_segment(self, leak: Size) -> List<Bool> {
  @graph.flood(@joints.map(joint => joint is :no_valve | :stuck_open), [leak])
}

// Returns a flag for each link, which is set if it's open with these valves closed.
fn Layout.links_left_open(self, close: [Size]) -> List<Bool> {
  proved require every link in close { link < @joints.size and @joints[link] is :working }
  claim result == @open_after(close, [])

  var is_open = @joints.map(joint => joint is :no_valve | :working | :stuck_open)
  for link in close { is_open[link] = false }

  is_open
}

// Returns a flag for each customer, which is set if they have supply through these open links.
fn Layout.supplied_through(self, is_open: [Bool]) -> List<Bool> {
  proved require is_open.size == @joints.size
  claim result.size == @customers.size
  claim every customer, places in @customers {
    result[customer] == ties.is_served(@graph.links, is_open, @sources, places)
  }

  is_wet = @graph.flood(is_open, @sources)
  @customers.map(places => places.any(place => is_wet[place]))
}
