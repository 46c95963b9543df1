import ./graph { Link }

// A row of places, with these joints between them and a source at place 0.
fn row(joints: [Joint]) -> Layout {
  links = List.filled_by(joints.size, i => Link { a: i, b: i + 1 })
  Layout { graph: Graph(joints.size + 1, links), joints, sources: [0] }
}

fn Isolation.shutdown(self) -> Shutdown {
  :isolated(shutdown) = @outcome else panic("the leak should be isolated")
  shutdown
}

test "the nearest working valve on each side is closed" {
  isolation = row([:working, :working, :no_valve, :working, :working]).isolate(2)
  expect isolation.segment == [2, 3] and isolation.shutdown().close == [1, 3]
}

test "a closed valve ends the segment, and isn't closed again" {
  isolation = row([:working, :closed, :working]).isolate(1)
  expect isolation.segment == [1] and isolation.shutdown().close == [0]
}

test "the segment goes on past a stuck valve" {
  isolation = row([:working, :stuck_open, :working]).isolate(2)
  expect isolation.segment == [1, 2] and isolation.shutdown().close == [0, 2]
}

test "a source inside the segment can't be shut off" {
  expect row([:stuck_open, :no_valve, :working]).isolate(2)
    == Isolation { segment: [0, 1, 2], outcome: :impossible([0]) }
}
