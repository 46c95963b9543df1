// The search's invariants, and why the feeds that are kept are enough and are all needed.
part of ties

// The end of the feed's tie that's in its own zone.
spec fn Zones.outlet(self, links: [Link], number: Int) -> Size {
  feed = @feeds.get(number) else return 0
  link = links.get(feed.tie) else return 0
  if @feed_of.get(link.a) is some(some(own)) and own == number { link.a } else { link.b }
}

// The feed's tie joins its own zone to the one upstream.
spec fn Zones.is_joined(self, links: [Link], number: Int, feed: Feed) -> Bool {
  links.get(feed.tie) is some(link)
    and @is_wet.get(link.a) == true
    and @is_wet.get(link.b) == true
    and link.a < @feed_of.size
    and link.b < @feed_of.size
    and ((@feed_of[link.a] is some(own) and own == number and @feed_of[link.b] == feed.upstream)
      or (@feed_of[link.b] is some(own) and own == number and @feed_of[link.a] == feed.upstream))
}

spec fn are_in_order(feeds: [Feed]) -> Bool {
  every number, feed in feeds {
    if feed.upstream is some(upstream) { upstream < number }
  }
}

// Each zone is just what open links join to its outlet, and the feeds make a tree of the zones.
spec fn Zones.are_sound(
  self,
  graph: Graph,
  is_open: [Bool],
  is_tie: [Bool],
  sources: [Size],
) -> Bool {
  @is_wet.size == graph.place_count
    and @feed_of.size == graph.place_count
    and is_tie.size == graph.links.size
    and is_sealed(graph.links, is_open, @is_wet)
    and (every i, link in graph.links {
      if is_open[i] { @feed_of[link.a] == @feed_of[link.b] }
    })
    and (every place in sources {
      place < graph.place_count and @is_wet[place] and @feed_of[place] is none
    })
    and (every place in 0..graph.place_count {
      match @feed_of[place] {
        some(number) => number < @feeds.size
          and @is_wet[place]
          and has_route(graph.links, is_open, [@outlet(graph.links, number)], place)
        none => if @is_wet[place] { has_route(graph.links, is_open, sources, place) }
      }
    })
    and are_in_order(@feeds)
    and every number, feed in @feeds { @is_joined(graph.links, number, feed) and is_tie[feed.tie] }
}

// Each tie among these links has water at both ends.
spec fn are_ties_wet(links: [Link], is_tie: [Bool], is_wet: [Bool], numbers: [Size]) -> Bool {
  every number in numbers {
    if is_tie.get(number) == true and links.get(number) is some(link) {
      is_wet.get(link.a) == true and is_wet.get(link.b) == true
    }
  }
}

// The list has just the wet places.
spec fn are_wet(places: [Size], is_wet: [Bool]) -> Bool {
  (every place in places { place < is_wet.size and is_wet[place] })
    and every place in 0..is_wet.size {
      if is_wet[place] { places.has(place) }
    }
}

// A needed feed from this one on has its upstream feed too.
spec fn has_upstreams(feeds: [Feed], is_needed: [Bool], first: Size) -> Bool {
  is_needed.size == feeds.size and every number in first..feeds.size {
    if is_needed[number] and feeds[number].upstream is some(upstream) {
      is_needed.get(upstream) == true
    }
  }
}

spec fn has_choice(numbers: [Size], is_needed: [Bool]) -> Bool {
  any number in numbers { is_needed.get(number) == true }
}

// This is a customer's earliest choice, and none of their others is taken.
spec fn is_only_choice(numbers: [Size], is_needed: [Bool], number: Int) -> Bool {
  (any each in numbers { each == number }) and every other in numbers {
    other == number or (other > number and is_needed.get(other) == false)
  }
}

// The feed is the only one that some customer has, or a needed feed from `first` on draws on it.
spec fn has_reason(
  feeds: [Feed],
  choices: [List<Size>],
  is_needed: [Bool],
  first: Size,
  number: Int,
) -> Bool {
  (number >= first and any numbers in choices { is_only_choice(numbers, is_needed, number) })
    or any later in first..feeds.size {
      is_needed.get(later) == true
        and feeds[later].upstream is some(upstream)
        and upstream == number
    }
}

spec fn are_needed(feeds: [Feed], choices: [List<Size>], is_needed: [Bool], first: Size) -> Bool {
  has_upstreams(feeds, is_needed, first) and every number in 0..feeds.size {
    if is_needed[number] { has_reason(feeds, choices, is_needed, first, number) }
  }
}

// The feed is this other one, or gets its water through it.
spec fn is_behind(feeds: [Feed], number: Size, other: Size) -> Bool {
  decreases number

  number == other
    or (feeds.get(number) is some(feed)
      and feed.upstream is some(upstream)
      and upstream < number
      and is_behind(feeds, upstream, other))
}

proof fn behind_upstream(feeds: [Feed], number: Size, other: Size, upstream: Size) {
  require are_in_order(feeds), other < feeds.size, feeds[other].upstream == upstream
  decreases number
  claim if is_behind(feeds, number, other) { is_behind(feeds, number, upstream) }

  if feeds.get(number) is some(feed) and feed.upstream is some(next) {
    behind_upstream(feeds, next, other, upstream)
  }
}

// The customer has a needed feed, and all of those get their water through this one.
spec fn depends_on(feeds: [Feed], numbers: [Size], is_needed: [Bool], number: Size) -> Bool {
  has_choice(numbers, is_needed) and every each in numbers {
    if is_needed.get(each) == true { is_behind(feeds, each, number) }
  }
}

// Following the reasons downstream ends at a customer.
proof fn someone_depends(feeds: [Feed], choices: [List<Size>], is_needed: [Bool], number: Size) {
  require are_in_order(feeds), are_needed(feeds, choices, is_needed, 0)
  require number < feeds.size, is_needed[number]
  decreases feeds.size - number
  claim any numbers in choices { depends_on(feeds, numbers, is_needed, number) }

  prove every later in 0..feeds.size {
    if is_needed[later] and feeds[later].upstream == number {
      any numbers in choices { depends_on(feeds, numbers, is_needed, number) }
    }
  } by {
    someone_depends(feeds, choices, is_needed, later)
    prove every each: Size {
      if is_behind(feeds, each, later) { is_behind(feeds, each, number) }
    } by {
      behind_upstream(feeds, each, later, number)
    }
  }
}

// Just the links that were open, and the ties of the needed feeds, are open now.
spec fn opens_just(feeds: [Feed], is_needed: [Bool], is_open: [Bool], now_open: [Bool]) -> Bool {
  now_open.size == is_open.size and every link in 0..is_open.size {
    now_open[link]
      == (is_open[link]
        or any number, feed in feeds { is_needed.get(number) == true and feed.tie == link })
  }
}

// The place has water with no tie open, or is in a needed feed's zone.
spec fn Zones.is_kept(self, is_needed: [Bool], place: Int) -> Bool {
  match @feed_of.get(place) {
    some(some(number)) => is_needed.get(number) == true
    else => @is_wet.get(place) == true
  }
}

// Water gets to the zone upstream by induction, and then goes through the tie and on from the
// outlet.
proof fn Zones.kept_place_is_fed(
  self,
  graph: Graph,
  is_open: [Bool],
  is_tie: [Bool],
  sources: [Size],
  is_needed: [Bool],
  now_open: [Bool],
  place: Size,
) {
  require @are_sound(graph, is_open, is_tie, sources), has_upstreams(@feeds, is_needed, 0)
  require opens_just(@feeds, is_needed, is_open, now_open)
  require place < graph.place_count, @is_kept(is_needed, place)
  decreases if @feed_of[place] is some(number) { number + 1 } else { 0 }
  claim has_route(graph.links, now_open, sources, place)

  if @feed_of[place] is some(number) {
    spec outlet = @outlet(graph.links, number)
    spec inlet = graph.links[@feeds[number].tie].other_end(outlet)
    @kept_place_is_fed(graph, is_open, is_tie, sources, is_needed, now_open, inlet)
    route_extends(graph.links, now_open, sources, inlet, outlet)
    joined_places_agree(graph.links, is_open, now_open, sources, outlet, place)
  } else {
    routes_survive(graph.links, is_open, now_open, sources)
  }
}

spec fn Zones.is_kept_without(self, is_needed: [Bool], cut: Size, place: Int) -> Bool {
  @is_kept(is_needed, place)
    and not (@feed_of.get(place) is some(some(number)) and is_behind(@feeds, number, cut))
}

// With one feed's tie shut, no open link leads out of the kept zones that aren't behind it.
proof fn Zones.cut_zones_are_dry(
  self,
  graph: Graph,
  is_open: [Bool],
  is_tie: [Bool],
  sources: [Size],
  is_needed: [Bool],
  now_open: [Bool],
  cut: Size,
) {
  require @are_sound(graph, is_open, is_tie, sources), has_upstreams(@feeds, is_needed, 0)
  require opens_just(@feeds, is_needed, is_open, now_open), cut < @feeds.size
  claim every place in 0..graph.place_count {
    if has_route(graph.links, now_open.with_item_at(@feeds[cut].tie, false), sources, place) {
      @is_kept_without(is_needed, cut, place)
    }
  }

  // Any other tie that's open has both of its zones behind the cut, or neither.
  prove every number, feed in @feeds {
    if is_needed[number] and number != cut {
      @is_kept_without(is_needed, cut, graph.links[feed.tie].a)
        == @is_kept_without(is_needed, cut, graph.links[feed.tie].b)
    }
  }

  routes_stay_inside(
    graph.links,
    now_open.with_item_at(@feeds[cut].tie, false),
    sources,
    range_list(0, graph.place_count).map(place => @is_kept_without(is_needed, cut, place)),
  )
}

// These are the feeds of the customer's connections, unless one of those needs no feed.
spec fn Zones.are_choices(self, connections: [Size], numbers: [Size]) -> Bool {
  if any place in connections {
    @is_wet.get(place) == true and @feed_of.get(place) is some(none)
  } {
    return numbers.is_empty()
  }

  (every number in numbers {
    any place in connections { @feed_of.get(place) is some(some(own)) and own == number }
  })
    and every place in connections {
      if @feed_of.get(place) is some(some(own)) { numbers.has(own) }
    }
}

proof fn Zones.feed_is_needed(
  self,
  graph: Graph,
  is_open: [Bool],
  is_tie: [Bool],
  sources: [Size],
  customers: [List<Size>],
  choices: [List<Size>],
  is_needed: [Bool],
  now_open: [Bool],
  number: Size,
) {
  require @are_sound(graph, is_open, is_tie, sources), are_needed(@feeds, choices, is_needed, 0)
  require opens_just(@feeds, is_needed, is_open, now_open), number < @feeds.size, is_needed[number]
  require every places in customers {
    every place in places { place < graph.place_count }
  }

  require choices.size == customers.size,
    every i, places in customers { @are_choices(places, choices[i]) }
  claim cuts_off_someone(graph.links, now_open, sources, customers, @feeds[number].tie)

  someone_depends(@feeds, choices, is_needed, number)
  @cut_zones_are_dry(graph, is_open, is_tie, sources, is_needed, now_open, number)
  prove every i, places in customers {
    if depends_on(@feeds, choices[i], is_needed, number) {
      is_served(graph.links, now_open, sources, places)
        and not is_served(
          graph.links,
          now_open.with_item_at(@feeds[number].tie, false),
          sources,
          places,
        )
    }
  } by {
    prove every place in places {
      if @is_kept(is_needed, place) { has_route(graph.links, now_open, sources, place) }
    } by {
      @kept_place_is_fed(graph, is_open, is_tie, sources, is_needed, now_open, place)
    }
  }
}
