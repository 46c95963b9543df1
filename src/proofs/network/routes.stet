// A route between two numbered places is a route between the parts that have those numbers.
part of network

spec fn Network.part_at(self, place: Int) -> Part {
  if @description.pipes.get(place) is some(pipe) { return :pipe(pipe.id) }
  :junction(@description.junctions.get(place - @description.pipes.size) else "")
}

// A link is open unless it has a valve that's shut once the crew has tried to turn these.
spec fn Network.are_open_after(self, is_open: [Bool], close: [Text], open: [Text]) -> Bool {
  is_open.size == @valve_on.size and every link in 0..is_open.size {
    is_open[link] != has_chosen(
      @valve_on,
      link,
      i => @description.valves.get(i) is some(valve) and valve.is_shut(close, open),
    )
  }
}

spec fn Network.are_parts_at(self, parts: [Part], places: [Size]) -> Bool {
  parts.size == places.size and every i, place in places {
    place < @layout.graph.place_count and parts[i] == @part_at(place)
  }
}

// A pipe is open to a junction by name if either of its links leads there and is open.
proof fn Network.open_ends_agree(
  self,
  is_open: [Bool],
  close: [Text],
  open: [Text],
  at: Size,
  junction: Text,
) {
  require @are_open_after(is_open, close, open), at < @description.pipes.size
  claim @description.is_open_to(@description.pipes[at], junction, close, open)
    == ((@description.pipes[at].from == junction and is_open[2 * at])
      or (@description.pipes[at].to == junction and is_open[2 * at + 1]))

  if @description.pipes[at].ends_at(junction) {
    // The shut valves cover the pipe's ends by name just if they're on its links there.
    covered_ends(
      @description,
      @layout.joints,
      @valve_on,
      @link_of,
      at,
      junction,
      i => @description.valves.get(i) is some(valve) and valve.is_shut(close, open),
    )
  }
}

// A step between two places is a step between their parts.
proof fn Network.step_by_name(
  self,
  is_open: [Bool],
  close: [Text],
  open: [Text],
  from: Size,
  to: Size,
) {
  require @are_open_after(is_open, close, open),
    graph.is_step(@layout.graph.links, is_open, from, to)
  claim from < @layout.graph.place_count
  claim @description.is_step(@part_at(from), @part_at(to), close, open)

  spec junction = @description.junctions[max(from, to) - @description.pipes.size]
  @open_ends_agree(is_open, close, open, min(from, to), junction)
}

// A step to a place's part comes from the part at some other place, and is a step between the two.
proof fn Network.step_by_number(
  self,
  is_open: [Bool],
  close: [Text],
  open: [Text],
  from: Part,
  to: Size,
) {
  require @are_open_after(is_open, close, open), to < @layout.graph.place_count
  require @description.is_step(from, @part_at(to), close, open)
  claim any place: Size {
    place < @layout.graph.place_count
      and @part_at(place) == from
      and graph.is_step(@layout.graph.links, is_open, place, to)
  }

  prove every at, pipe in @description.pipes {
    every junction: Text {
      if @description.is_open_to(pipe, junction, close, open) {
        any link in 0..is_open.size {
          is_open[link]
            and @layout.graph.links[link].a == at
            and @part_at(@layout.graph.links[link].b) == :junction(junction)
        }
      }
    }
  } by {
    @open_ends_agree(is_open, close, open, at, junction)
  }
}

proof fn Network.short_routes_agree(
  self,
  is_open: [Bool],
  close: [Text],
  open: [Text],
  starts: [Size],
  parts: [Part],
  to: Size,
  steps: Int,
) {
  require @are_open_after(is_open, close, open), @are_parts_at(parts, starts)
  require to < @layout.graph.place_count
  decreases max(steps, 0)
  claim graph.has_route_within(@layout.graph.links, is_open, starts, to, steps)
    == @description.has_route_within(parts, @part_at(to), close, open, steps)

  if steps > 0 {
    prove every before: Size {
      if graph.is_step(@layout.graph.links, is_open, before, to) {
        @description.is_step(@part_at(before), @part_at(to), close, open)
          and graph.has_route_within(@layout.graph.links, is_open, starts, before, steps - 1)
            == @description.has_route_within(parts, @part_at(before), close, open, steps - 1)
      }
    } by {
      // The last step carries over, and the route before it does by induction.
      @step_by_name(is_open, close, open, before, to)
      @short_routes_agree(is_open, close, open, starts, parts, before, steps - 1)
    }

    prove every before: Part {
      if @description.is_step(before, @part_at(to), close, open)
          and @description.has_route_within(parts, before, close, open, steps - 1) {
        graph.has_route_within(@layout.graph.links, is_open, starts, to, steps)
      }
    } by {
      @step_by_number(is_open, close, open, before, to)
    }
  }
}

proof fn Network.routes_agree(
  self,
  is_open: [Bool],
  close: [Text],
  open: [Text],
  starts: [Size],
  parts: [Part],
  to: Size,
) {
  require @are_open_after(is_open, close, open), @are_parts_at(parts, starts)
  require to < @layout.graph.place_count
  claim graph.has_route(@layout.graph.links, is_open, starts, to)
    == @description.has_route(parts, @part_at(to), close, open)

  prove every steps: graph.Steps {
    graph.has_route_within(@layout.graph.links, is_open, starts, to, steps.count)
      == @description.has_route_within(parts, @part_at(to), close, open, steps.count)
  } by {
    @short_routes_agree(is_open, close, open, starts, parts, to, steps.count)
  }
}

proof fn Network.segments_agree(self, leak: Size, name: Text) {
  require is_pipe_at(@description, leak, name)
  claim every place in 0..@layout.graph.place_count {
    @layout.is_in_segment(leak, place) == @description.is_in_segment(name, @part_at(place))
  } by {
    @routes_agree(
      @layout.always_open(),
      @description.names(:valve),
      [],
      [leak],
      [:pipe(name)],
      place,
    )
  }
}

proof fn Network.pipe_segments_agree(self) {
  claim every leak in 0..@description.pipes.size {
    every place in 0..@description.pipes.size {
      @layout.is_in_segment(leak, place) == @description.is_in_segment(
        @description.pipes[leak].id,
        :pipe(@description.pipes[place].id),
      )
    }
  } by {
    @segments_agree(leak, @description.pipes[leak].id)
  }
}
