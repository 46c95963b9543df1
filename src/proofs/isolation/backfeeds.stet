// Which closed valves are ties, and why opening ties is safe and spares the most.
part of isolation

// The place had water before, and isn't in the segment.
spec fn may_be_fed(layout: Layout, leak: Size, place: Int) -> Bool {
  layout.is_fed(place, [], []) and not layout.is_in_segment(leak, place)
}

// The link has a closed valve, and both of its ends may be fed.
spec fn may_be_opened(layout: Layout, leak: Size, link: Size) -> Bool {
  link < layout.joints.size
    and layout.joints[link] is :closed
    and may_be_fed(layout, leak, layout.graph.links[link].a)
    and may_be_fed(layout, leak, layout.graph.links[link].b)
}

spec fn are_ties(layout: Layout, leak: Size, is_tie: [Bool]) -> Bool {
  is_tie.size == layout.joints.size
    and every link in 0..is_tie.size { is_tie[link] == may_be_opened(layout, leak, link) }
}

// The places that may be fed have every source, and no link that ends up open leads out of them.
proof fn ties_are_safe(
  layout: Layout,
  leak: Size,
  edge: [Size],
  open: [Size],
  was_wet: [Bool],
  in_segment: [Bool],
) {
  require leak < layout.graph.place_count, not layout.is_fed(leak, edge, [])
  require lists(edge, layout.joints.size, link => layout.is_edge_valve(leak, link))
  require every link in open { may_be_opened(layout, leak, link) }
  require was_wet.size == layout.graph.place_count, in_segment.size == layout.graph.place_count
  require every place in 0..layout.graph.place_count {
    was_wet[place] == layout.is_fed(place, [], [])
      and in_segment[place] == layout.is_in_segment(leak, place)
  }

  require graph.is_sealed(layout.graph.links, layout.open_after([], []), was_wet)
  require graph.is_sealed(layout.graph.links, layout.always_open(), in_segment)
  claim layout.is_safe(leak, edge, open)

  prove every source in layout.sources { may_be_fed(layout, leak, source) } by {
    if layout.is_in_segment(leak, source) {
      source_in_segment_feeds_leak(layout, leak, source, edge)
    }
  }

  graph.start_has_route(layout.graph.links, layout.always_open(), [leak], leak)
  graph.routes_stay_inside(
    layout.graph.links,
    layout.open_after(edge, open),
    layout.sources,
    range_list(0, was_wet.size).map(place => was_wet[place] and not in_segment[place]),
  )
}

// A safe choice of valves only takes water to places that may be fed. So its routes never pass the
// segment's edge, and every closed valve that they pass is a tie.
proof fn ties_spare_the_most(
  layout: Layout,
  leak: Size,
  edge: [Size],
  open: [Size],
  is_tie: [Bool],
) {
  require every link in edge { layout.is_edge_valve(leak, link) }
  require are_ties(layout, leak, is_tie)
  require every places in layout.customers {
    if ties.is_served(
      layout.graph.links,
      ties.with_every_tie(layout.open_after(edge, []), is_tie),
      layout.sources,
      places,
    ) {
      ties.is_served(layout.graph.links, layout.open_after(edge, open), layout.sources, places)
    }
  }

  claim layout.spares_the_most(leak, edge, open)

  prove every other_close: List<Size> {
    every other_open: List<Size> {
      if layout.is_safe(leak, other_close, other_open) {
        every customer in 0..layout.customers.size {
          if layout.has_supply(customer, other_close, other_open) {
            layout.has_supply(customer, edge, open)
          }
        }
      }
    }
  } by {
    segment_is_dry(layout, leak, other_close, other_open)
    graph.routes_survive(
      layout.graph.links,
      layout.open_after(other_close, other_open),
      ties.with_every_tie(layout.open_after(edge, []), is_tie),
      layout.sources,
    )
  }
}
