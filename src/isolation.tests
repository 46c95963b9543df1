import ./graph { Link }

// A row of places, with these joints between them, a source at place 0 and a customer at each.
fn row(joints: [Joint]) -> Layout {
  links = List.filled_by(joints.size, i => Link { a: i, b: i + 1 })
  customers = List<List<Size>>.filled_by(joints.size + 1, place => [place])
  Layout { graph: Graph(joints.size + 1, links), joints, sources: [0], customers }
}

fn Isolation.cutoff(self) -> Cutoff {
  :isolated(cutoff) = @verdict else panic("the leak should be isolated")
  cutoff
}

test "the nearest working valve on each side is closed" {
  isolation = row([:working, :working, :no_valve, :working, :working]).isolate(2)
  expect isolation.segment == [2, 3] and isolation.cutoff().close == [1, 3]
}

test "a closed valve ends the segment, and isn't closed again" {
  isolation = row([:working, :closed, :working]).isolate(1)
  expect isolation.segment == [1] and isolation.cutoff().close == [0]
}

test "the segment goes on past a stuck valve" {
  isolation = row([:working, :stuck_open, :working]).isolate(2)
  expect isolation.segment == [1, 2] and isolation.cutoff().close == [0, 2]
}

test "a source inside the segment can't be shut off" {
  expect row([:stuck_open, :no_valve, :working]).isolate(2)
    == Isolation { segment: [0, 1, 2], verdict: :impossible([0]) }
}

test "customers far beyond the segment lose supply if it was their only feed" {
  expect row([:working, :working, :working, :working]).isolate(1).cutoff().losing_supply
    == [1, 2, 3, 4]
}

test "customers who are fed from the other end keep their supply" {
  layout = Layout { ..row([:working, :working, :working]), sources: [0, 3] }
  expect layout.isolate(1).cutoff().losing_supply == [1]
}

test "a source behind a closed valve is no other feed" {
  layout = Layout { ..row([:working, :working, :closed]), sources: [0, 3] }
  expect layout.isolate(1).cutoff().losing_supply == [1, 2]
}

test "a customer with two connections only loses supply if both go dry" {
  layout = Layout { ..row([:working, :working]), customers: [[0, 1], [1, 2]] }
  expect layout.isolate(1).cutoff().losing_supply == [1]
}

test "customers who had no supply are listed apart" {
  expect row([:working, :closed]).isolate(1).cutoff()
    == Cutoff { close: [0], losing_supply: [1], already_dry: [2] }
}

fn Layout.backfeed_for(self, leak: Size) -> Backfeed {
  @find_backfeed(leak, @isolate(leak).cutoff())
}

// The same row, with a source at each end.
fn row_between_sources(joints: [Joint]) -> Layout {
  Layout { ..row(joints), sources: [0, joints.size] }
}

test "a closed valve is opened to feed those beyond the segment" {
  expect row_between_sources([:working, :working, :working, :closed]).backfeed_for(1)
    == Backfeed { open: [3], losing_supply: [1], back_fed: [2, 3] }
}

test "a locked valve stays closed" {
  expect row_between_sources([:working, :working, :locked_closed]).backfeed_for(1)
    == Backfeed { open: [], losing_supply: [1, 2], back_fed: [] }
}

test "a valve on the segment's edge stays closed" {
  expect row_between_sources([:working, :no_valve, :closed]).backfeed_for(1)
    == Backfeed { open: [], losing_supply: [1, 2], back_fed: [] }
}

test "no feed goes through a place that was dry" {
  expect row_between_sources([:working, :working, :closed, :closed]).backfeed_for(1)
    == Backfeed { open: [], losing_supply: [1, 2], back_fed: [] }
}

fn Layout.split_for(self, leak: Size, open: [Size] = []) -> ValveSplit {
  @find_dead_ends(@isolate(leak).cutoff().close, open)
}

test "a valve with no source behind it may be left open" {
  expect row([:working, :working, :working]).split_for(1)
    == ValveSplit { close: [0], leave_open: [1] }
}

test "a valve with a source behind it is closed, however far off that is" {
  expect row_between_sources([:working, :working, :working, :stuck_open]).split_for(1)
    == ValveSplit { close: [0, 1], leave_open: [] }
}

test "a closed or locked valve makes a dead end" {
  expect row_between_sources([:working, :working, each(Joint.closed, Joint.locked_closed)])
      .split_for(1)
    == ValveSplit { close: [0], leave_open: [1] }
}

test "what's fed through an opened valve isn't a dead end" {
  expect row_between_sources([:working, :working, :closed]).split_for(1, open: [2])
    == ValveSplit { close: [0, 1], leave_open: [] }
}
