// Finds everywhere that water can get to from some starting places.
//
// The standard graph package has this search too, but claims nothing about what it finds, and every
// rule about a plan rests on that.

part proofs/graph

// A link joins two places, which are numbered from 0, and carries water both ways.
pub data Link { a: Size, b: Size }

pub fn Link.other_end(self, place: Size) -> Size {
  if @a == place { @b } else { @a }
}

pub type Graph {
  pub readonly place_count: Size,
  pub readonly links: List<Link>,
  pub readonly links_at: List<List<Size>>,
}
  claim every link in @links { link.a < @place_count and link.b < @place_count }
  claim @links_at.size == @place_count and is_index_of(@links_at, @links)

spec fn touches(link: Link, place: Int) -> Bool { link.a == place or link.b == place }

// Each place lists just the links that touch it.
spec fn is_index_of(links_at: [List<Size>], links: [Link]) -> Bool {
  (every place in 0..links_at.size {
    every link in links_at[place] { link < links.size and touches(links[link], place) }
  })
    and every place in 0..links_at.size {
      every link in 0..links.size {
        if touches(links[link], place) { links_at[place].has(link) }
      }
    }
}

pub fn Graph.new(place_count: Size, take links: List<Link>) -> Graph {
  require links.all(link => link.a < place_count and link.b < place_count)
  claim result.place_count == place_count and result.links == old links

  var links_at = List.filled(place_count, List<Size>())
  for number, link in links {
    links_at[link.a].push(number)
    links_at[link.b].push(number)
  }

  Graph { place_count, links, links_at }
}

// An open link joins these two places.
pub spec fn is_step(links: [Link], is_open: [Bool], from: Int, to: Int) -> Bool {
  any i in 0..min(links.size, is_open.size) {
    is_open[i]
      and ((links[i].a == from and links[i].b == to) or (links[i].b == from and links[i].a == to))
  }
}

// A route of at most this many steps leads from one of the starts to the place.
pub spec fn has_route_within(
  links: [Link],
  is_open: [Bool],
  starts: [Size],
  place: Int,
  steps: Int,
) -> Bool {
  decreases max(steps, 0)

  if starts.any(start => start == place) { return true }
  steps > 0 and any before: Size {
    is_step(links, is_open, before, place)
      and has_route_within(links, is_open, starts, before, steps - 1)
  }
}

// Unlike a plain Int in a claim, this count has no limit.
pub spec data Steps { count: Int }

// A route through open links leads from one of the starts to the place.
pub spec fn has_route(links: [Link], is_open: [Bool], starts: [Size], place: Int) -> Bool {
  opaque
  any steps: Steps { has_route_within(links, is_open, starts, place, steps.count) }
}

// No open link leads out of the region.
pub spec fn is_sealed(links: [Link], is_open: [Bool], region: [Bool]) -> Bool {
  is_open.size == links.size and every i in 0..links.size {
    links[i].a < region.size
      and links[i].b < region.size
      and if is_open[i] { region[links[i].a] == region[links[i].b] }
  }
}

pub spec fn dry_count(is_wet: [Bool]) -> Int { is_wet.count(wet => not wet) }

// These are just the places that were dry and are now wet.
pub spec fn are_newly_wet(places: [Size], was_wet: [Bool], is_wet: [Bool]) -> Bool {
  was_wet.size == is_wet.size
    and (every place in places { place < is_wet.size })
    and every place in 0..is_wet.size {
      places.has(place) == (is_wet[place] and not was_wet[place])
    }
}

// Returns a flag for each place, which is set if a route through open links leads there from one of
// the starts.
pub fn Graph.flood(self, is_open: [Bool], starts: [Size]) -> List<Bool> {
  require is_open.size == @links.size, starts.all(start => start < @place_count)
  claim result.size == @place_count and is_sealed(@links, is_open, result)
  claim every place in 0..@place_count {
    result[place] == has_route(@links, is_open, starts, place)
  }

  claim terminates

  var is_wet = List.filled(@place_count, false)
  _ = @spread(is_open, starts, edit is_wet)
  is_wet
}

// Adds to an earlier flood, and returns the places that weren't wet before. It only visits those,
// so many small floods take no longer than one large one.
pub fn Graph.spread(self, is_open: [Bool], starts: [Size], edit is_wet: List<Bool>) -> List<Size> {
  require is_open.size == @links.size, starts.all(start => start < @place_count)
  proved require is_wet.size == @place_count and is_sealed(@links, is_open, is_wet)
  claim is_wet.size == @place_count and is_sealed(@links, is_open, is_wet)
  claim every place in 0..@place_count {
    is_wet[place] == ((old is_wet)[place] or has_route(@links, is_open, starts, place))
  }

  claim are_newly_wet(result, old is_wet, is_wet)
  claim result.size == dry_count(old is_wet) - dry_count(is_wet)
  claim terminates

  // The pending places are wet, but their links haven't been followed yet.
  var reached = List<Size>(), pending = List<Size>()
  for at, start in starts {
    invariant @is_sound(is_open, starts, old is_wet, is_wet, pending, [])
    invariant work_left(is_wet, pending) == dry_count(old is_wet)
    invariant every earlier in starts[..at] { is_wet[earlier] }

    proof start_has_route(@links, is_open, starts, start)
    if not is_wet[start] {
      is_wet[start] = true
      pending.push(start)
    }
  }

  while pending.pop() is some(here) {
    // Nothing is wet without a route, and once nothing is pending, no route leads anywhere dry.
    invariant @is_sound(is_open, starts, old is_wet, is_wet, pending, reached)
    invariant @is_sealed_except(is_open, is_wet, pending, [])
    invariant reached.size + work_left(is_wet, pending) == dry_count(old is_wet)
    decreases work_left(is_wet, pending)

    reached.push(here)
    spec work = work_left(is_wet, pending)
    for at, number in @links_at[here] {
      invariant @is_sound(is_open, starts, old is_wet, is_wet, pending, reached)
      invariant @is_sealed_except(is_open, is_wet, pending, @links_at[here][at..])
      invariant work_left(is_wet, pending) == work

      there = @links[number].other_end(here)
      if is_open[number] and not is_wet[there] {
        proof route_extends(@links, is_open, starts, here, there)
        is_wet[there] = true
        pending.push(there)
      }
    }
  }

  proof routes_stay_inside(@links, is_open, starts, is_wet)
  reached
}
