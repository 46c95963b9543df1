// Chooses which ties to open, so that water gets to every customer whom it could. A tie is a shut
// link that may be opened.
//
// Open links join the places into zones. The search gives each dry zone one tie to feed it, working
// outward from the sources, and then keeps just the feeds that some customer can't do without.

import ./graph {
  Graph, Link, are_newly_wet, dry_count, has_route, is_sealed, joined_places_agree, route_extends,
  routes_stay_inside, routes_survive, start_has_route,
}

part proofs/ties

// The tie that brings water to a zone. It takes the water from an earlier feed's zone, or from a
// place that's wet with no tie open.
data Feed { tie: Size, upstream: Size? }

data Zones {
  feeds: List<Feed>,
  is_wet: List<Bool>,    // for each place, once every feed is open
  feed_of: List<Size?>,  // for each place that only a feed makes wet
}

// A route leads from a source to at least one of a customer's connections.
pub spec fn is_served(links: [Link], is_open: [Bool], sources: [Size], places: [Size]) -> Bool {
  any place in places { has_route(links, is_open, sources, place) }
}

// Shutting just this link would take some customer's water away.
pub spec fn cuts_off_someone(
  links: [Link],
  is_open: [Bool],
  sources: [Size],
  customers: [List<Size>],
  link: Size,
) -> Bool {
  link < is_open.size and any places in customers {
    is_served(links, is_open, sources, places)
      and not is_served(links, is_open.with_item_at(link, false), sources, places)
  }
}

// Which links would be open with every tie open.
pub spec fn with_every_tie(is_open: [Bool], is_tie: [Bool]) -> [Bool] {
  range_list(0, is_open.size).map(link => is_open[link] or is_tie.get(link) == true)
}

// Returns a flag for each link, which is set if it was open or has to be opened. Each customer is
// given as the places where they're connected.
pub fn open_needed(
  graph: Graph,
  is_open: [Bool],
  is_tie: [Bool],
  sources: [Size],
  customers: [List<Size>],
) -> List<Bool> {
  require is_open.size == graph.links.size, is_tie.size == graph.links.size
  require sources.all(place => place < graph.place_count)
  require customers.all(places => places.all(place => place < graph.place_count))

  // It shuts nothing, and only opens a tie that a customer can't do without.
  claim result.size == is_open.size and every link in 0..is_open.size {
    if is_open[link] { result[link] } else if result[link] { is_tie[link] }
  }

  claim every link in 0..is_open.size {
    if result[link] and not is_open[link] {
      cuts_off_someone(graph.links, result, sources, customers, link)
    }
  }

  // Opening every tie would serve nobody more.
  claim every places in customers {
    if is_served(graph.links, with_every_tie(is_open, is_tie), sources, places) {
      is_served(graph.links, result, sources, places)
    }
  }

  claim terminates

  zones = find_zones(graph, is_open, is_tie, sources)
  choices = customers.map(places => zones.choices_for(places))
  is_needed = needed_feeds(zones.feeds, choices)
  var now_open = copy is_open
  for number, feed in zones.feeds {
    invariant opens_just(zones.feeds[..number], is_needed, is_open, now_open)

    if is_needed[number] { now_open[feed.tie] = true }
  }

  prove every number, feed in zones.feeds {
    if is_needed[number] {
      cuts_off_someone(graph.links, now_open, sources, customers, feed.tie)
    }
  } by {
    zones.feed_is_needed(
      graph, is_open, is_tie, sources, customers, choices, is_needed, now_open, number,
    )
  }

  prove every place in 0..graph.place_count {
    if zones.is_kept(is_needed, place) { has_route(graph.links, now_open, sources, place) }
  } by {
    zones.kept_place_is_fed(graph, is_open, is_tie, sources, is_needed, now_open, place)
  }

  proof routes_stay_inside(graph.links, with_every_tie(is_open, is_tie), sources, zones.is_wet)
  now_open
}

// The search is breadth first, so each zone is fed through as few ties in a row as it can be.
fn find_zones(graph: Graph, is_open: [Bool], is_tie: [Bool], sources: [Size]) -> Zones {
  proved require is_open.size == graph.links.size, is_tie.size == graph.links.size
  proved require every place in sources { place < graph.place_count }
  claim result.are_sound(graph, is_open, is_tie, sources)
  claim is_sealed(graph.links, is_tie, result.is_wet)

  var zones = Zones {
    feeds: [],
    is_wet: List.filled(graph.place_count, false),
    feed_of: List<Size?>.filled(graph.place_count, none),
  }

  var wet_places = graph.spread(is_open, sources, edit zones.is_wet), done = 0
  while done < wet_places.size {
    invariant zones.are_sound(graph, is_open, is_tie, sources) and are_wet(wet_places, zones.is_wet)
    invariant wet_places.size + dry_count(zones.is_wet) == graph.place_count
    invariant 0 <= done <= wet_places.size and every i in 0..done {
      are_ties_wet(graph.links, is_tie, zones.is_wet, graph.links_at[wet_places[i]])
    }

    decreases graph.place_count - done

    here = wet_places[done]
    for at, link in graph.links_at[here] {
      invariant are_ties_wet(graph.links, is_tie, zones.is_wet, graph.links_at[here][..at])

      if is_tie[link] and not zones.is_wet[graph.links[link].other_end(here)] {
        wet_places += zones.add_feed(graph, is_open, is_tie, sources, link, here)
      }
    }

    done += 1
  }

  zones
}

// Feeds the dry zone beyond a tie from the wet place at its other end, and returns the zone's
// places.
fn Zones.add_feed(
  edit self,
  graph: Graph,
  is_open: [Bool],
  _is_tie: [Bool],
  _sources: [Size],
  tie: Size,
  from: Size,
) -> List<Size> {
  proved require @are_sound(graph, is_open, _is_tie, _sources)
  proved require tie < graph.links.size
    and _is_tie[tie]
    and (graph.links[tie].a == from or graph.links[tie].b == from)
  proved require @is_wet[from] and not @is_wet[graph.links[tie].other_end(from)]
  claim @are_sound(graph, is_open, _is_tie, _sources)
  claim are_newly_wet(result, old @is_wet, @is_wet)
    and result.size == dry_count(old @is_wet) - dry_count(@is_wet)
  claim every place in 0..graph.place_count {
    if (old @is_wet)[place] { @is_wet[place] }
  }

  claim @is_wet[graph.links[tie].other_end(from)]

  feed = Feed { tie, upstream: @feed_of[from] }
  outlet = graph.links[tie].other_end(from)
  proof start_has_route(graph.links, is_open, [outlet], outlet)
  places = graph.spread(is_open, [outlet], edit @is_wet)
  for at, place in places {
    invariant @feed_of.size == graph.place_count and every each in 0..graph.place_count {
      if places[..at].has(each) {
        @feed_of[each] == @feeds.size
      } else {
        @feed_of[each] == (old @feed_of)[each]
      }
    }

    @feed_of[place] = @feeds.size
  }

  @feeds.push(feed)
  prove every number in 0..(old @feeds).size {
    @outlet(graph.links, number) == (old self).outlet(graph.links, number)
  }

  prove @outlet(graph.links, (old @feeds).size) == outlet
  places
}

// Any one of these feeds would supply the customer. There are none for a customer who has water
// anyway, or whom no feed reaches.
fn Zones.choices_for(self, connections: [Size]) -> List<Size> {
  claim @are_choices(connections, result)

  if connections.any(place => @is_wet[place] and @feed_of[place] is none) { return [] }
  connections.filter_map(place => @feed_of[place])
}

// Returns a flag for each feed, given the feeds that each customer has to choose from.
//
// It decides the feeds from last to first. A customer can wait until their earliest choice, and
// only needs that one if none of their later choices has been taken.
fn needed_feeds(feeds: [Feed], choices: [List<Size>]) -> List<Bool> {
  proved require are_in_order(feeds)
  proved require every numbers in choices {
    every number in numbers { number < feeds.size }
  }

  claim are_needed(feeds, choices, result, 0)
  claim every numbers in choices { numbers.is_empty() or has_choice(numbers, result) }

  var last_chance_for = List.filled(feeds.size, List<Size>())
  for customer, numbers in choices {
    invariant last_chance_for.size == feeds.size
    invariant every number, waiting in last_chance_for {
      every each in waiting { each < customer and choices[each].min() == number }
    }

    invariant every each in 0..customer {
      if choices[each].min() is some(earliest) { last_chance_for[earliest].has(each) }
    }

    if numbers.min() is some(earliest) { last_chance_for[earliest].push(customer) }
  }

  var is_needed = List.filled(feeds.size, false)
  for number, feed in reverse feeds {
    invariant are_needed(feeds, choices, is_needed, number)
    invariant every numbers in choices {
      if numbers.min() is some(earliest) and earliest >= number { has_choice(numbers, is_needed) }
    }

    if last_chance_for[number].any(customer => not choices[customer].any(each => is_needed[each])) {
      is_needed[number] = true
    }

    if is_needed[number] and feed.upstream is some(upstream) { is_needed[upstream] = true }
  }

  is_needed
}
