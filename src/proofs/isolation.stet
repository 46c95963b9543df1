// Lemmas about segments.
part of isolation

proof fn source_in_segment_feeds_leak(layout: Layout, leak: Size, source: Size, close: [Size]) {
  require layout.sources.has(source), layout.is_in_segment(leak, source)
  claim layout.is_fed(leak, close)

  graph.start_has_route(layout.graph.links, layout.open_after(close), layout.sources, source)
  graph.joined_places_agree(
    layout.graph.links,
    layout.always_open(),
    layout.open_after(close),
    layout.sources,
    leak,
    source,
  )
}
