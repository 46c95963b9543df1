// Turns the layout's numbers back into the description's names.
part of network

fn Network.name_overridden(self) -> List<Text> {
  claim result == @record.overridden_by(@reported)
  claim every name in result { is_legible(name) }
  claim every i, valve in @record.valves {
    result.has(valve.id) == (valve.is_shut([], []) and @description.lets_water_by(i))
  }

  valves = @overridden.sorted()
  proof picks(
    @record.valves,
    valves,
    valve => valve.state is :closed | :locked_closed and @reported.has(valve.id),
    valve => valve.id,
    @valves.all,
  )
  @valves.of_numbers(valves)
}

fn Network.name_segment(self, _leak: Str, places: [Size]) -> Segment {
  proved require lists(
    places,
    @layout.graph.place_count,
    place => @description.is_in_segment(_leak, @part_at(place)),
  )
  claim @description.is_segment_of(_leak, result)

  pipe_count = @places.pipes.all.size
  pipes = places.filter(place => place < pipe_count)
  junctions = places.filter(place => place >= pipe_count).map(place => Size(place - pipe_count))
  stuck_ends = @stuck_ends_of(pipes)
  stuck_valves = @name_valves(stuck_ends)

  prove every i, valve in @description.valves {
    @part_at(@link_of[i] / 2) == :pipe(valve.pipe)
      and pipes.has(@link_of[i] / 2) == @description.is_in_segment(_leak, :pipe(valve.pipe))
  }

  proof picks(
    @description.pipes,
    pipes,
    pipe => @description.is_in_segment(_leak, :pipe(pipe.id)),
    pipe => pipe.id,
    @places.pipes.all,
  )
  proof picks(
    @description.junctions,
    junctions,
    name => @description.is_in_segment(_leak, :junction(name)),
    name => name,
    @places.junctions.all,
  )
  proof @picks_valves(
    stuck_ends,
    stuck_valves,
    valve => valve.state is :stuck_open and @description.is_in_segment(_leak, :pipe(valve.pipe)),
  )
  Segment {
    pipes: @places.pipes.of_numbers(pipes),
    junctions: @places.junctions.of_numbers(junctions),
    stuck_valves,
  }
}

// Returns the links that have stuck valves, among the ends of these pipes.
fn Network.stuck_ends_of(self, pipes: [Size]) -> List<Size> {
  proved require is_ascending(pipes), every pipe in pipes { pipe < @description.pipes.size }
  claim @have_valves(result)
  claim every i, valve in @description.valves {
    result.has(@link_of[i]) == (valve.state is :stuck_open and pipes.has(@link_of[i] / 2))
  }

  ends = pipes.flat_map(pipe => ends_of(pipe))
  proof ends_of_pipes(pipes, ends)
  ends.filter(link => @layout.joints[link] is :stuck_open)
}

fn Network.name_valves(self, links: [Size]) -> List<Text> {
  proved require @have_valves(links)
  claim @are_valves_on(links, result)

  found = links.map(link => @valve_on[link] else panic("a plan only names links that have valves"))
  valves = found.sorted()
  named = @valves.of_numbers(valves)

  prove every valve, link in @link_of { valves.has(valve) == links.has(link) }
  proof picks(
    @description.valves,
    valves,
    valve => named.has(valve.id),
    valve => valve.id,
    @valves.all,
  )
  named
}
