// Turns the layout's numbers back into the description's names.
part of network

fn Network.name_overridden(self) -> List<Text> {
  claim result == @record.overridden_by(@reported)
  claim every name in result { is_legible(name) }
  claim every i, valve in @record.valves {
    result.has(valve.id) == (valve.is_shut([], []) and @description.lets_water_by(i))
  }

  valves = @overridden.sorted()
  proof picks(
    @record.valves,
    valves,
    valve => valve.state is :closed | :locked_closed and @reported.has(valve.id),
    valve => valve.id,
    @valves.all,
  )
  @valves.of_numbers(valves)
}

fn Network.name_segment(self, _leak: Str, places: [Size]) -> Segment {
  proved require lists(
    places,
    @layout.graph.place_count,
    place => @description.is_in_segment(_leak, @part_at(place)),
  )
  claim @description.is_segment_of(_leak, result)

  pipe_count = @places.pipes.all.size
  pipes = places.filter(place => place < pipe_count)
  junctions = places.filter(place => place >= pipe_count).map(place => Size(place - pipe_count))
  stuck = @stuck_valves_on(pipes)

  prove every i, valve in @description.valves {
    @part_at(@link_of[i] / 2) == :pipe(valve.pipe)
      and pipes.has(@link_of[i] / 2) == @description.is_in_segment(_leak, :pipe(valve.pipe))
  }

  proof picks(
    @description.pipes,
    pipes,
    pipe => @description.is_in_segment(_leak, :pipe(pipe.id)),
    pipe => pipe.id,
    @places.pipes.all,
  )
  proof picks(
    @description.junctions,
    junctions,
    name => @description.is_in_segment(_leak, :junction(name)),
    name => name,
    @places.junctions.all,
  )
  proof picks(
    @description.valves,
    stuck,
    valve => valve.state is :stuck_open and @description.is_in_segment(_leak, :pipe(valve.pipe)),
    valve => valve.id,
    @valves.all,
  )
  Segment {
    pipes: @places.pipes.of_numbers(pipes),
    junctions: @places.junctions.of_numbers(junctions),
    stuck_valves: @valves.of_numbers(stuck),
  }
}

fn Network.stuck_valves_on(self, pipes: [Size]) -> List<Size> {
  proved require is_ascending(pipes), every pipe in pipes { pipe < @description.pipes.size }
  claim is_ascending(result) and every valve in result { valve < @link_of.size }
  claim every i, valve in @description.valves {
    result.has(i) == (valve.state is :stuck_open and pipes.has(@link_of[i] / 2))
  }

  ends = pipes.flat_map(pipe => ends_of(pipe))
  proof ends_of_pipes(pipes, ends)
  @valves_on(ends.filter(link => @layout.joints[link] is :stuck_open))
}

// Returns the numbers of the valves on these links, in the description's order.
fn Network.valves_on(self, links: [Size]) -> List<Size> {
  proved require is_ascending(links)
  proved require every link in links { link < @valve_on.size and @valve_on[link] is not none }
  claim is_ascending(result) and every valve in result { valve < @link_of.size }
  claim every valve, link in @link_of { result.has(valve) == links.has(link) }

  valves = links.map(link => @valve_on[link] else panic("a plan only names links that have valves"))
  valves.sorted()
}
