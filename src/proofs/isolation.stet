// Lemmas about segments.
part of isolation

proof fn source_in_segment_feeds_leak(layout: Layout, leak: Size, source: Size, close: [Size]) {
  require layout.sources.has(source), layout.is_in_segment(leak, source)
  claim layout.is_fed(leak, close, [])

  graph.joined_places_agree(
    layout.graph.links,
    layout.always_open(),
    layout.open_after(close, []),
    layout.sources,
    leak,
    source,
  )
}

// Any choice of valves that stops the leak leaves the whole segment dry.
pub proof fn segment_is_dry(layout: Layout, leak: Size, close: [Size], open: [Size]) {
  require not layout.is_fed(leak, close, open)
  claim every place: Size {
    if layout.is_in_segment(leak, place) { not layout.is_fed(place, close, open) }
  } by {
    graph.joined_places_agree(
      layout.graph.links,
      layout.always_open(),
      layout.open_after(close, open),
      layout.sources,
      leak,
      place,
    )
  }
}

// So water that gets to a place never passes the segment's edge, and closing that doesn't stop it.
proof fn edge_spares_the_most(layout: Layout, leak: Size, edge: [Size], other: [Size]) {
  require every link in edge { layout.is_edge_valve(leak, link) }
  require not layout.is_fed(leak, other, [])
  claim every place: Size {
    if layout.is_fed(place, other, []) { layout.is_fed(place, edge, []) }
  }

  segment_is_dry(layout, leak, other, [])
  graph.routes_survive(
    layout.graph.links,
    layout.open_after(other, []),
    layout.open_after(edge, []),
    layout.sources,
  )
}

// The place had water before, and isn't in the segment.
spec fn may_be_fed(layout: Layout, leak: Size, place: Int) -> Bool {
  layout.is_fed(place, [], []) and not layout.is_in_segment(leak, place)
}

// The link has a closed valve, and both of its ends may be fed.
spec fn may_be_opened(layout: Layout, leak: Size, link: Size) -> Bool {
  link < layout.joints.size
    and layout.joints[link] is :closed
    and may_be_fed(layout, leak, layout.graph.links[link].a)
    and may_be_fed(layout, leak, layout.graph.links[link].b)
}

spec fn are_ties(layout: Layout, leak: Size, is_tie: [Bool]) -> Bool {
  is_tie.size == layout.joints.size
    and every link in 0..is_tie.size { is_tie[link] == may_be_opened(layout, leak, link) }
}

// The places that may be fed have every source, and no link that ends up open leads out of them.
proof fn ties_are_safe(
  layout: Layout,
  leak: Size,
  edge: [Size],
  open: [Size],
  was_wet: [Bool],
  in_segment: [Bool],
) {
  require leak < layout.graph.place_count, not layout.is_fed(leak, edge, [])
  require lists(edge, layout.joints.size, link => layout.is_edge_valve(leak, link))
  require every link in open { may_be_opened(layout, leak, link) }
  require was_wet.size == layout.graph.place_count, in_segment.size == layout.graph.place_count
  require every place in 0..layout.graph.place_count {
    was_wet[place] == layout.is_fed(place, [], [])
      and in_segment[place] == layout.is_in_segment(leak, place)
  }

  require graph.is_sealed(layout.graph.links, layout.open_after([], []), was_wet)
  require graph.is_sealed(layout.graph.links, layout.always_open(), in_segment)
  claim layout.is_safe(leak, edge, open)

  prove every source in layout.sources { may_be_fed(layout, leak, source) } by {
    if layout.is_in_segment(leak, source) {
      source_in_segment_feeds_leak(layout, leak, source, edge)
    }
  }

  graph.start_has_route(layout.graph.links, layout.always_open(), [leak], leak)
  graph.routes_stay_inside(
    layout.graph.links,
    layout.open_after(edge, open),
    layout.sources,
    range_list(0, was_wet.size).map(place => was_wet[place] and not in_segment[place]),
  )
}

// A safe choice of valves only takes water to places that may be fed. So its routes never pass the
// segment's edge, and every closed valve that they pass is a tie.
proof fn ties_spare_the_most(
  layout: Layout,
  leak: Size,
  edge: [Size],
  open: [Size],
  is_tie: [Bool],
) {
  require every link in edge { layout.is_edge_valve(leak, link) }
  require are_ties(layout, leak, is_tie)
  require every places in layout.customers {
    if ties.is_served(
      layout.graph.links,
      ties.with_every_tie(layout.open_after(edge, []), is_tie),
      layout.sources,
      places,
    ) {
      ties.is_served(layout.graph.links, layout.open_after(edge, open), layout.sources, places)
    }
  }

  claim layout.spares_the_most(leak, edge, open)

  prove every other_close: List<Size> {
    every other_open: List<Size> {
      if layout.is_safe(leak, other_close, other_open) {
        every customer in 0..layout.customers.size {
          if layout.has_supply(customer, other_close, other_open) {
            layout.has_supply(customer, edge, open)
          }
        }
      }
    }
  } by {
    segment_is_dry(layout, leak, other_close, other_open)
    graph.routes_survive(
      layout.graph.links,
      layout.open_after(other_close, other_open),
      ties.with_every_tie(layout.open_after(edge, []), is_tie),
      layout.sources,
    )
  }
}

// Water gets to both ends of an open link, or to neither.
proof fn ends_agree(layout: Layout, close: [Size], open: [Size], link: Size) {
  require link < layout.joints.size, layout.open_after(close, open)[link]
  claim layout.is_fed(layout.graph.links[link].a, close, open)
    == layout.is_fed(layout.graph.links[link].b, close, open)

  spec ends = layout.graph.links[link]
  spec is_open = layout.open_after(close, open)
  if layout.is_fed(ends.a, close, open) {
    graph.route_extends(layout.graph.links, is_open, layout.sources, ends.a, ends.b)
  }

  if layout.is_fed(ends.b, close, open) {
    // The link carries water the other way too.
    graph.route_extends(layout.graph.links, is_open, layout.sources, ends.b, ends.a)
  }
}

// No water gets to the valves that are left open, so it goes just where it did. That's still so if
// only some of the valves to open are opened.
pub proof fn dead_ends_stay_dry(
  layout: Layout,
  edge: [Size],
  open: [Size],
  split: ValveSplit,
  fewer: [Size],
) {
  require layout.is_split_of(edge, open, split), every link in fewer { open.has(link) }
  claim every place in 0..layout.graph.place_count {
    layout.is_fed(place, split.close, fewer) == layout.is_fed(place, edge, fewer)
  }

  spec links = layout.graph.links
  spec before = layout.open_after(edge, fewer)
  spec after = layout.open_after(split.close, fewer)
  graph.routes_survive(links, before, layout.open_after(edge, open), layout.sources)
  graph.routes_survive(links, before, after, layout.sources)

  prove every link in 0..links.size {
    if after[link] {
      layout.is_fed(links[link].a, edge, fewer) == layout.is_fed(links[link].b, edge, fewer)
    }
  } by {
    // Any other link that ends up open is one that's left open, and so is dry at both ends.
    if before[link] { ends_agree(layout, edge, fewer, link) }
  }

  // So no open link leads out of the places that were fed, and they have every source.
  prove every source in layout.sources { layout.is_fed(source, edge, fewer) }

  graph.routes_stay_inside(
    links,
    after,
    layout.sources,
    range_list(0, layout.graph.place_count).map(place => layout.is_fed(place, edge, fewer)),
  )
}

// The water behind a valve that's still to be closed would get into the segment, and so to the
// leak.
pub proof fn skipping_more_feeds_leak(
  layout: Layout,
  leak: Size,
  edge: [Size],
  open: [Size],
  split: ValveSplit,
  link: Size,
) {
  require layout.is_split_of(edge, open, split),
    split.close.has(link),
    layout.is_edge_valve(leak, link)
  claim layout.is_fed(leak, split.close.filter(other => other != link), open)

  spec rest = split.close.filter(other => other != link)
  graph.routes_survive(
    layout.graph.links,
    layout.open_after(edge, open),
    layout.open_after(rest, open),
    layout.sources,
  )
  ends_agree(layout, rest, open, link)
  if not layout.is_fed(leak, rest, open) { segment_is_dry(layout, leak, rest, open) }
}
