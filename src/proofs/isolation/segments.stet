// Lemmas about segments.
part of isolation

proof fn source_in_segment_feeds_leak(layout: Layout, leak: Size, source: Size, close: [Size]) {
  require layout.sources.has(source), layout.is_in_segment(leak, source)
  claim layout.is_fed(leak, close, [])

  graph.joined_places_agree(
    layout.graph.links,
    layout.always_open(),
    layout.open_after(close, []),
    layout.sources,
    leak,
    source,
  )
}

// Any choice of valves that stops the leak leaves the whole segment dry.
pub proof fn segment_is_dry(layout: Layout, leak: Size, close: [Size], open: [Size]) {
  require not layout.is_fed(leak, close, open)
  claim every place: Size {
    if layout.is_in_segment(leak, place) { not layout.is_fed(place, close, open) }
  } by {
    graph.joined_places_agree(
      layout.graph.links,
      layout.always_open(),
      layout.open_after(close, open),
      layout.sources,
      leak,
      place,
    )
  }
}

// So water that gets to a place never passes the segment's edge, and closing that doesn't stop it.
pub proof fn edge_spares_the_most(layout: Layout, leak: Size, edge: [Size], other: [Size]) {
  require every link in edge { layout.is_edge_valve(leak, link) }
  require not layout.is_fed(leak, other, [])
  claim every place: Size {
    if layout.is_fed(place, other, []) { layout.is_fed(place, edge, []) }
  }

  segment_is_dry(layout, leak, other, [])
  graph.routes_survive(
    layout.graph.links,
    layout.open_after(other, []),
    layout.open_after(edge, []),
    layout.sources,
  )
}
