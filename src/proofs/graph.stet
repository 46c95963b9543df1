// Lemmas about routes.
part of graph

proof fn start_has_route(links: [Link], is_open: [Bool], starts: [Size], place: Size) {
  require starts.has(place)
  claim has_route(links, is_open, starts, place)

  spec steps = Steps { count: 0 }
  prove has_route_within(links, is_open, starts, place, steps.count)
}

proof fn route_extends(links: [Link], is_open: [Bool], starts: [Size], from: Size, to: Size) {
  require has_route(links, is_open, starts, from), is_step(links, is_open, from, to)
  claim has_route(links, is_open, starts, to)

  prove every steps: Steps {
    if has_route_within(links, is_open, starts, from, steps.count) {
      has_route(links, is_open, starts, to)
    }
  } by {
    spec more = Steps { count: max(steps.count, 0) + 1 }
    prove has_route_within(links, is_open, starts, to, more.count)
  }
}

proof fn short_route_stays_inside(
  links: [Link],
  is_open: [Bool],
  starts: [Size],
  region: [Bool],
  steps: Int,
) {
  require is_sealed(links, is_open, region)
  require every start in starts { start < region.size and region[start] }
  decreases max(steps, 0)
  claim every place in 0..region.size {
    if has_route_within(links, is_open, starts, place, steps) { region[place] }
  }

  if steps > 0 {
    short_route_stays_inside(links, is_open, starts, region, steps - 1)
  }
}

// A route that starts in a sealed region ends there.
pub proof fn routes_stay_inside(links: [Link], is_open: [Bool], starts: [Size], region: [Bool]) {
  require is_sealed(links, is_open, region)
  require every start in starts { start < region.size and region[start] }
  claim every place in 0..region.size {
    if has_route(links, is_open, starts, place) { region[place] }
  }

  prove every steps: Steps {
    every place in 0..region.size {
      if has_route_within(links, is_open, starts, place, steps.count) { region[place] }
    }
  } by {
    short_route_stays_inside(links, is_open, starts, region, steps.count)
  }
}
