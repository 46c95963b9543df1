// Chooses which ties to open, so that water gets to every customer whom it could. A tie is a shut
// link that may be opened.
//
// Open links join the places into zones. The search gives each dry zone one tie to feed it, working
// outward from the sources, and then keeps just the feeds that some customer can't do without.

import ./graph { Graph }

// The tie that brings water to a zone. It takes the water from an earlier feed's zone, or from a
// place that's wet with no tie open.
data Feed { tie: Size, upstream: Size? }

data Zones {
  feeds: List<Feed>,
  is_wet: List<Bool>,    // for each place, once every feed is open
  feed_of: List<Size?>,  // for each place that only a feed makes wet
}

// Returns a flag for each link, which is set if it was open or has to be opened. Each customer is
// given as the places where they're connected.
pub fn open_needed(
  network: Graph,
  is_open: [Bool],
  is_tie: [Bool],
  sources: [Size],
  customers: [List<Size>],
) -> List<Bool> {
  require is_open.size == network.links.size, is_tie.size == network.links.size
  require sources.all(place => place < network.place_count)
  require customers.all(places => places.all(place => place < network.place_count))

  zones = find_zones(network, is_open, is_tie, sources)
  is_needed = needed_feeds(zones.feeds, customers.map(places => zones.choices_for(places)))
  var now_open = copy is_open
  for number, feed in zones.feeds {
    if is_needed[number] { now_open[feed.tie] = true }
  }

  now_open
}

// The search is breadth first, so each zone is fed through as few ties in a row as it can be.
fn find_zones(network: Graph, is_open: [Bool], is_tie: [Bool], sources: [Size]) -> Zones {
  var zones = Zones {
    feeds: [],
    is_wet: List.filled(network.place_count, false),
    feed_of: List<Size?>.filled(network.place_count, none),
  }

  var wet_places = network.spread(is_open, sources, edit zones.is_wet), done = 0
  while done < wet_places.size {
    here = wet_places[done]
    for link in network.links_at[here] {
      if is_tie[link] and not zones.is_wet[network.links[link].other_end(here)] {
        wet_places += zones.add_feed(network, is_open, link, here)
      }
    }

    done += 1
  }

  zones
}

// Feeds the dry zone beyond a tie from the wet place at its other end, and returns the zone's
// places.
fn Zones.add_feed(edit self, network: Graph, is_open: [Bool], tie: Size, from: Size) -> List<Size> {
  feed = Feed { tie, upstream: @feed_of[from] }
  places = network.spread(is_open, [network.links[tie].other_end(from)], edit @is_wet)
  for place in places { @feed_of[place] = @feeds.size }
  @feeds.push(feed)
  places
}

// Any one of these feeds would supply the customer. There are none for a customer who has water
// anyway, or whom no feed reaches.
fn Zones.choices_for(self, connections: [Size]) -> List<Size> {
  if connections.any(place => @is_wet[place] and @feed_of[place] is none) { return [] }
  connections.filter_map(place => @feed_of[place])
}

// Returns a flag for each feed, given the feeds that each customer has to choose from.
//
// It decides the feeds from last to first. A customer can wait until their earliest choice, and
// only needs that one if none of their later choices has been taken.
fn needed_feeds(feeds: [Feed], choices: [List<Size>]) -> List<Bool> {
  var last_chance_for = List.filled(feeds.size, List<Size>())
  for customer, numbers in choices {
    if numbers.min() is some(earliest) { last_chance_for[earliest].push(customer) }
  }

  var is_needed = List.filled(feeds.size, false)
  for number, feed in reverse feeds {
    if last_chance_for[number].any(customer => not choices[customer].any(each => is_needed[each])) {
      is_needed[number] = true
    }

    if is_needed[number] and feed.upstream is some(upstream) { is_needed[upstream] = true }
  }

  is_needed
}
