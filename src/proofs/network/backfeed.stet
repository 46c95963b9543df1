// Carries what `Layout.find_backfeed` claims over from numbers to names.
part of network

proof fn Network.opening_by_name(
  self,
  place: Size,
  leak: Text,
  edge: [Size],
  found: Backfeed,
  shutdown: Shutdown,
) {
  spec whole = @description.edge_valves(leak)
  spec open = shutdown.opened()

  require @is_edge_of(place, leak, edge), @layout.is_backfeed_for(place, edge, found)
  require @are_valves_on(found.open, open), @is_as_good_as_whole_edge(leak, shutdown)

  claim @description.opens_what_is_needed(leak, shutdown)

  @picks_valves(found.open, open, valve => valve.state is :closed and open.has(valve.id))
  @supply_agrees(edge, whole, found.open, open)
  prove every i, valve in @description.valves {
    if open.has(valve.id) { @description.is_needed(valve.id, whole, open) }
  } by {
    spec link = @link_of[i]
    @one_less_agrees(found.open, open, i)
    @supply_agrees(
      edge,
      whole,
      found.open.filter(other => other != link),
      open.filter(other => other != valve.id),
    )
  }

  prove every name in open {
    any valve in @description.valves { valve.id == name }
  }

  prove every other_close: List<Text> {
    every other_open: List<Text> {
      if @description.is_safe(leak, other_close, other_open) {
        every customer in @description.customers {
          if @description.has_supply(customer, other_close, other_open) {
            @description.has_supply(customer, whole, open)
          }
        }
      }
    }
  } by {
    @safety_agrees(
      place,
      leak,
      @links_under(other_close),
      other_close,
      @links_under(other_open),
      other_open,
    )
    @supply_agrees(@links_under(other_close), other_close, @links_under(other_open), other_open)
  }
}

proof fn Network.back_fed_by_name(
  self,
  place: Size,
  leak: Text,
  edge: [Size],
  found: Backfeed,
  shutdown: Shutdown,
) {
  spec open = shutdown.opened()

  require @is_edge_of(place, leak, edge), @layout.is_backfeed_for(place, edge, found)
  require @are_same_valves(found.open, open), @description.skips_at_no_cost(leak, shutdown)

  claim found.back_fed.map(i => @customers.all[i]) == @description.customers_where(
    customer => @description.is_back_fed(customer, shutdown.close, open)
  )

  @supply_agrees([], [], [], [])
  @supply_agrees(edge, @description.edge_valves(leak), [], [])
  @supply_agrees(edge, @description.edge_valves(leak), found.open, open)
  picks(
    @description.customers,
    found.back_fed,
    customer => @description.is_back_fed(customer, shutdown.close, open),
    customer => customer.id,
    @customers.all,
  )
}
