// The search's invariants, and lemmas about routes.
part of graph

// Only places that have a route are newly wet, and just those are pending or reached.
spec fn Graph.is_sound(
  self,
  is_open: [Bool],
  starts: [Size],
  was_wet: [Bool],
  is_wet: [Bool],
  pending: [Size],
  reached: [Size],
) -> Bool {
  is_wet.size == @place_count
    and was_wet.size == @place_count
    and (every place in pending {
      place < @place_count and is_wet[place] and not was_wet[place]
    })
    and (every place in reached {
      place < @place_count and is_wet[place] and not was_wet[place]
    })
    and every place in 0..@place_count {
      if was_wet[place] {
        is_wet[place]
      } else if is_wet[place] {
        has_route(@links, is_open, starts, place) and (pending.has(place) or reached.has(place))
      }
    }
}

// Each open link from wet to dry has a pending end, or is about to be followed.
spec fn Graph.is_sealed_except(
  self,
  is_open: [Bool],
  is_wet: [Bool],
  pending: [Size],
  next_links: [Size],
) -> Bool {
  every i in 0..@links.size {
    if is_open.get(i) == true and is_wet.get(@links[i].a) != is_wet.get(@links[i].b) {
      pending.has(@links[i].a) or pending.has(@links[i].b) or next_links.has(i)
    }
  }
}

spec fn work_left(is_wet: [Bool], pending: [Size]) -> Int { pending.size + dry_count(is_wet) }

pub proof fn start_has_route(links: [Link], is_open: [Bool], starts: [Size], place: Size) {
  require starts.has(place)
  claim has_route(links, is_open, starts, place)
}

pub proof fn route_extends(links: [Link], is_open: [Bool], starts: [Size], from: Size, to: Size) {
  require has_route(links, is_open, starts, from), is_step(links, is_open, from, to)
  claim has_route(links, is_open, starts, to)

  prove every steps: Steps {
    if has_route_within(links, is_open, starts, from, steps.count) {
      has_route(links, is_open, starts, to)
    }
  } by {
    spec more = Steps { count: max(steps.count, 0) + 1 }
    prove has_route_within(links, is_open, starts, to, more.count)
  }
}

proof fn short_route_stays_inside(
  links: [Link],
  is_open: [Bool],
  starts: [Size],
  region: [Bool],
  steps: Int,
) {
  require is_sealed(links, is_open, region)
  require every start in starts { start < region.size and region[start] }
  decreases max(steps, 0)
  claim every place in 0..region.size {
    if has_route_within(links, is_open, starts, place, steps) { region[place] }
  }

  if steps > 0 {
    short_route_stays_inside(links, is_open, starts, region, steps - 1)
  }
}

// A route that starts in a sealed region ends there.
pub proof fn routes_stay_inside(links: [Link], is_open: [Bool], starts: [Size], region: [Bool]) {
  require is_sealed(links, is_open, region)
  require every start in starts { start < region.size and region[start] }
  claim every place in 0..region.size {
    if has_route(links, is_open, starts, place) { region[place] }
  }

  prove every steps: Steps {
    every place in 0..region.size {
      if has_route_within(links, is_open, starts, place, steps.count) { region[place] }
    }
  } by {
    short_route_stays_inside(links, is_open, starts, region, steps.count)
  }
}

// If some of the open links join two places, then water gets to both or to neither.
pub proof fn joined_places_agree(
  links: [Link],
  joining: [Bool],
  is_open: [Bool],
  starts: [Size],
  from: Size,
  to: Size,
) {
  require joining.size == is_open.size,
    every i in 0..joining.size {
      if joining[i] { is_open[i] }
    }

  require has_route(links, joining, [from], to)
  claim has_route(links, is_open, starts, from) == has_route(links, is_open, starts, to)

  prove every steps: Steps {
    if has_route_within(links, joining, [from], to, steps.count) {
      has_route(links, is_open, starts, from) == has_route(links, is_open, starts, to)
    }
  } by {
    near_places_agree(links, joining, is_open, starts, from, to, steps.count)
  }
}

proof fn near_places_agree(
  links: [Link],
  joining: [Bool],
  is_open: [Bool],
  starts: [Size],
  from: Size,
  to: Size,
  steps: Int,
) {
  require joining.size == is_open.size,
    every i in 0..joining.size {
      if joining[i] { is_open[i] }
    }

  require has_route_within(links, joining, [from], to, steps)
  decreases max(steps, 0)
  claim has_route(links, is_open, starts, from) == has_route(links, is_open, starts, to)

  prove every before: Size {
    if steps > 0
        and is_step(links, joining, before, to)
        and has_route_within(links, joining, [from], before, steps - 1) {
      has_route(links, is_open, starts, from) == has_route(links, is_open, starts, to)
    }
  } by {
    near_places_agree(links, joining, is_open, starts, from, before, steps - 1)
    if has_route(links, is_open, starts, before) {
      route_extends(links, is_open, starts, before, to)
    }
  }
}

// Shutting links that no water got to leaves every route as it was.
pub proof fn routes_survive(links: [Link], was_open: [Bool], is_open: [Bool], starts: [Size]) {
  require keeps_wet_links(links, was_open, is_open, starts)
  claim every place: Size {
    if has_route(links, was_open, starts, place) { has_route(links, is_open, starts, place) }
  }

  prove every steps: Steps {
    every place: Size {
      if has_route_within(links, was_open, starts, place, steps.count) {
        has_route(links, is_open, starts, place)
      }
    }
  } by {
    short_routes_survive(links, was_open, is_open, starts, steps.count)
  }
}

// Each link that was open, with water at both ends, is still open.
pub spec fn keeps_wet_links(
  links: [Link],
  was_open: [Bool],
  is_open: [Bool],
  starts: [Size],
) -> Bool {
  was_open.size == links.size and is_open.size == links.size and every i in 0..links.size {
    if was_open[i]
        and has_route(links, was_open, starts, links[i].a)
        and has_route(links, was_open, starts, links[i].b) {
      is_open[i]
    }
  }
}

proof fn short_routes_survive(
  links: [Link],
  was_open: [Bool],
  is_open: [Bool],
  starts: [Size],
  steps: Int,
) {
  require keeps_wet_links(links, was_open, is_open, starts)
  decreases max(steps, 0)
  claim every place: Size {
    if has_route_within(links, was_open, starts, place, steps) {
      has_route(links, is_open, starts, place)
    }
  }

  if steps > 0 {
    short_routes_survive(links, was_open, is_open, starts, steps - 1)
    prove every before: Size {
      every place: Size {
        if is_step(links, was_open, before, place)
            and has_route_within(links, was_open, starts, before, steps - 1) {
          has_route(links, is_open, starts, place)
        }
      }
    } by {
      route_extends(links, was_open, starts, before, place)
    }
  }
}
