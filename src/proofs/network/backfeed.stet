// Carries what `Layout.find_backfeed` claims over from numbers to names.
part of network

// What `plan` claims of the valves to open.
spec fn Network.is_opening_for(self, leak: Text, close: [Text], open: [Text]) -> Bool {
  open == @description.valves_where(valve => valve.state is :closed and open.has(valve.id))
    and @description.is_safe(leak, close, open)
    and (every valve in open {
      is_legible(valve) and @description.is_needed(valve, close, open)
    })
    and @description.spares_the_most(leak, close, open)
}

// What `plan` claims of the lists of customers, when it has a back-feed.
spec fn Network.are_customers_for(
  self,
  close: [Text],
  open: [Text],
  losing: [Text],
  back_fed: [Text],
  dry: [Text],
) -> Bool {
  losing
      == @description.customers_where(customer => @description.loses_supply(customer, close, open))
    and back_fed
      == @description.customers_where(customer => @description.is_back_fed(customer, close, open))
    and every customer in @description.customers {
      losing.has(customer.id) == @description.loses_supply(customer, close, open)
        and back_fed.has(customer.id) == @description.is_back_fed(customer, close, open)
        and dry.has(customer.id) == not @description.has_supply(customer, [], [])
        and (if @description.has_supply(customer, close, []) {
          @description.has_supply(customer, close, open)
        })
        and if @description.has_supply(customer, close, open) {
          @description.has_supply(customer, [], [])
        }
    }
}

// Closing valves takes water nowhere new.
proof fn Network.closing_is_safe(self, place: Size, leak: Text, links: [Size], close: [Text]) {
  require is_pipe_at(@description, place, leak), @are_same_valves(links, close)
  require not @layout.is_fed(place, links, [])
  claim @description.is_safe(leak, close, [])

  graph.routes_survive(
    @layout.graph.links,
    @layout.open_after(links, []),
    @layout.open_after([], []),
    @layout.sources,
  )
  @safety_agrees(place, leak, links, close, [], [])
}

proof fn Network.opening_by_name(
  self,
  place: Size,
  leak: Text,
  links: [Size],
  close: [Text],
  found: Backfeed,
  open: [Text],
) {
  require is_pipe_at(@description, place, leak), @layout.is_backfeed_for(place, links, found)
  require @are_same_valves(links, close), @are_same_valves(found.open, open)
  claim @description.is_safe(leak, close, open)
  claim every valve in @description.valves {
    if open.has(valve.id) { @description.is_needed(valve.id, close, open) }
  }

  claim @description.spares_the_most(leak, close, open)

  @safety_agrees(place, leak, links, close, found.open, open)
  @supply_agrees(links, close, found.open, open)
  prove every i, valve in @description.valves {
    if open.has(valve.id) { @description.is_needed(valve.id, close, open) }
  } by {
    spec link = @link_of[i]
    @supply_agrees(
      links,
      close,
      found.open.filter(other => other != link),
      open.filter(other => other != valve.id),
    )
  }

  prove every other_close: List<Text> {
    every other_open: List<Text> {
      if @description.is_safe(leak, other_close, other_open) {
        every customer in @description.customers {
          if @description.has_supply(customer, other_close, other_open) {
            @description.has_supply(customer, close, open)
          }
        }
      }
    }
  } by {
    @safety_agrees(
      place,
      leak,
      @links_under(other_close),
      other_close,
      @links_under(other_open),
      other_open,
    )
    @supply_agrees(@links_under(other_close), other_close, @links_under(other_open), other_open)
  }
}

proof fn Network.back_fed_by_name(
  self,
  place: Size,
  links: [Size],
  close: [Text],
  found: Backfeed,
  open: [Text],
  losing: [Text],
  back_fed: [Text],
  dry: [Text],
) {
  require @layout.is_backfeed_for(place, links, found)
  require @are_same_valves(links, close), @are_same_valves(found.open, open)
  require losing == found.losing_supply.map(i => @customers.all[i])
  require back_fed == found.back_fed.map(i => @customers.all[i])
  require dry
    == @description.customers_where(customer => not @description.has_supply(customer, [], []))
  claim @are_customers_for(close, open, losing, back_fed, dry)

  @supply_agrees([], [], [], [])
  @supply_agrees(links, close, [], [])
  @supply_agrees(links, close, found.open, open)
  graph.routes_survive(
    @layout.graph.links,
    @layout.open_after(links, []),
    @layout.open_after(links, found.open),
    @layout.sources,
  )
  picks(
    @description.customers,
    found.losing_supply,
    customer => @description.loses_supply(customer, close, open),
    customer => customer.id,
    @customers.all,
  )
  picks(
    @description.customers,
    found.back_fed,
    customer => @description.is_back_fed(customer, close, open),
    customer => customer.id,
    @customers.all,
  )

  prove every i, name in @customers.all { found.losing_supply.has(i) == losing.has(name) }
  prove every i, name in @customers.all { found.back_fed.has(i) == back_fed.has(name) }
  prove every customer in @description.customers {
    dry.has(customer.id) == not @description.has_supply(customer, [], [])
  }
}
