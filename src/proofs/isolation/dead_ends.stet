// Why the valves on dead ends may be left open, and why no others may.
part of isolation

// These are just the valves on the edge that have water at them, in any order.
pub spec fn Layout.are_wet_valves_of(self, edge: [Size], open: [Size], close: [Size]) -> Bool {
  every link: Size {
    close.has(link) == (edge.has(link) and @has_water_at(link, edge, open))
  }
}

// Water gets to both ends of an open link, or to neither.
proof fn ends_agree(layout: Layout, close: [Size], open: [Size], link: Size) {
  require link < layout.joints.size, layout.open_after(close, open)[link]
  claim layout.is_fed(layout.graph.links[link].a, close, open)
    == layout.is_fed(layout.graph.links[link].b, close, open)

  spec ends = layout.graph.links[link]
  spec is_open = layout.open_after(close, open)
  if layout.is_fed(ends.a, close, open) {
    graph.route_extends(layout.graph.links, is_open, layout.sources, ends.a, ends.b)
  }

  if layout.is_fed(ends.b, close, open) {
    // The link carries water the other way too.
    graph.route_extends(layout.graph.links, is_open, layout.sources, ends.b, ends.a)
  }
}

// No water gets to the valves that are left open, so it goes just where it did. That's still so if
// only some of the valves to open are opened.
pub proof fn dead_ends_stay_dry(
  layout: Layout,
  edge: [Size],
  open: [Size],
  close: [Size],
  fewer: [Size],
) {
  require layout.are_wet_valves_of(edge, open, close), every link in fewer { open.has(link) }
  claim every place in 0..layout.graph.place_count {
    layout.is_fed(place, close, fewer) == layout.is_fed(place, edge, fewer)
  }

  spec links = layout.graph.links
  spec before = layout.open_after(edge, fewer)
  spec after = layout.open_after(close, fewer)
  graph.routes_survive(links, before, layout.open_after(edge, open), layout.sources)
  graph.routes_survive(links, before, after, layout.sources)

  prove every link in 0..links.size {
    if after[link] {
      layout.is_fed(links[link].a, edge, fewer) == layout.is_fed(links[link].b, edge, fewer)
    }
  } by {
    // Any other link that ends up open is one that's left open, and so is dry at both ends.
    if before[link] { ends_agree(layout, edge, fewer, link) }
  }

  // So no open link leads out of the places that were fed, and they have every source.
  prove every source in layout.sources { layout.is_fed(source, edge, fewer) }

  graph.routes_stay_inside(
    links,
    after,
    layout.sources,
    range_list(0, layout.graph.place_count).map(place => layout.is_fed(place, edge, fewer)),
  )
}

// The water behind a valve that's still to be closed would get into the segment, and so to the
// leak.
pub proof fn skipping_more_feeds_leak(
  layout: Layout,
  leak: Size,
  edge: [Size],
  open: [Size],
  close: [Size],
  link: Size,
) {
  require layout.are_wet_valves_of(edge, open, close),
    close.has(link),
    layout.is_edge_valve(leak, link)
  claim layout.is_fed(leak, close.filter(other => other != link), open)

  spec rest = close.filter(other => other != link)
  graph.routes_survive(
    layout.graph.links,
    layout.open_after(edge, open),
    layout.open_after(rest, open),
    layout.sources,
  )
  ends_agree(layout, rest, open, link)
  if not layout.is_fed(leak, rest, open) { segment_is_dry(layout, leak, rest, open) }
}
