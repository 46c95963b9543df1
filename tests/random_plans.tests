// Compares the library's plans with the slow model's.

import random
import valve_isolation { Network, Plan }
import ./model/plans { Model }
import ./model/towns { random_town, some_pipe, town_with_ties }

// Picks a valve, if there are any, and tells the model and the network the same thing about it. One
// that's closed or locked is kept closed with the given chance. Otherwise it's reported stuck.
fn amend_both(edit rng: random.Rng, edit model: Model, edit network: Network, lock_chance: F64) {
  if model.town.valves.is_empty() { return }
  edit valve = model.town.valves[rng.below(model.town.valves.size)]
  if valve.state is :closed | :locked_closed and rng.float() < lock_chance {
    valve.state = :locked_closed
    network.keep_closed(valve.id)
  } else {
    valve.state = :stuck_open
    network.report_stuck(valve.id)
  }
}

test "plans match the model, before and after reports of stuck valves" {
  var rng = random.new(1), impossible = 0, with_losses = 0
  for _ in 0..300 {
    town = random_town(edit rng)
    var model = Model(town), network = Network(town)
    for _ in 0..3 {
      for pipe in town.pipes {
        plan = network.plan(pipe.id)
        expect plan == model.plan(pipe.id)
        match plan.outcome {
          :impossible(_) => impossible += 1
          :isolated(shutdown) => if not shutdown.losing_supply.is_empty() { with_losses += 1 }
        }
      }

      amend_both(edit rng, edit model, edit network, lock_chance: 0.0)
    }
  }

  // The towns have to be varied enough for the comparison to mean something.
  expect impossible > 500 and with_losses > 500
}

test "plans match the model in towns of up to 60 pipes" (seed: u64) {
  var rng = random.new(seed)
  town = random_town(edit rng, scale: 5)
  leak = some_pipe(edit rng, town)
  expect Network(town).plan(leak) == Model(town).plan(leak)
}

test "back-feeds keep the rules, before and after valves are stuck or kept closed" {
  var rng = random.new(4), with_one = 0, with_several = 0
  for round in 0..900 {
    town = if round % 3 == 0 { random_town(edit rng) } else { town_with_ties(edit rng) }
    var model = Model(town), network = Network(town)
    for _ in 0..3 {
      for leak in [some_pipe(edit rng, town), "trunk"] {
        if not town.pipes.any(pipe => pipe.id == leak) { continue }
        plan = network.plan(leak, backfeed: true)
        model.check_backfeed(plan)
        if plan.outcome is :isolated(shutdown) and shutdown.open is some(open) {
          if open.size == 1 { with_one += 1 } else if open.size > 2 { with_several += 1 }
        }
      }

      amend_both(edit rng, edit model, edit network, lock_chance: 2.0 / 3.0)
    }
  }

  // The towns have to need back-feeds, and long ones, for the checks to mean something.
  expect with_one > 500 and with_several > 100
}

test "back-feeds keep the rules in towns of up to 60 pipes" (seed: u64) {
  var rng = random.new(seed)
  town = random_town(edit rng, scale: 5)
  leak = some_pipe(edit rng, town)
  Model(town).check_backfeed(Network(town).plan(leak, backfeed: true))
}

fn left_open(plan: Plan) -> List<Text> {
  if plan.outcome is :isolated(shutdown) { shutdown.leave_open else [] } else { [] }
}

test "dead ends match the model, with and without a back-feed" {
  var rng = random.new(5), with_dead_ends = 0, with_one_back_fed = 0
  for round in 0..400 {
    town = if round % 2 == 0 { random_town(edit rng) } else { town_with_ties(edit rng) }
    model = Model(town)
    network = Network(town)
    for pipe in town.pipes {
      alone = network.plan(pipe.id, skip_dead_ends: true)
      model.check_skipping(model.plan(pipe.id), alone)
      both = network.plan(pipe.id, backfeed: true, skip_dead_ends: true)
      model.check_skipping(network.plan(pipe.id, backfeed: true), both)

      if not left_open(alone).is_empty() { with_dead_ends += 1 }
      if left_open(both) != left_open(alone) { with_one_back_fed += 1 }
    }
  }

  // The towns need dead ends, and back-feeds into them, for the checks to mean something.
  expect with_dead_ends > 500 and with_one_back_fed > 100
}

test "dead ends match the model in towns of up to 60 pipes" (seed: u64, backfeed: Bool) {
  var rng = random.new(seed)
  town = random_town(edit rng, scale: 5)
  leak = some_pipe(edit rng, town)
  network = Network(town)
  Model(town).check_skipping(
    network.plan(leak, backfeed),
    network.plan(leak, backfeed, skip_dead_ends: true),
  )
}

test "every kind of plan names the overridden valves, whatever the order of the reports" (
  seed: u64,
  backfeed: Bool,
  skip_dead_ends: Bool,
) {
  var rng = random.new(seed)
  town = town_with_ties(edit rng)
  var model = Model(town), network = Network(town)
  for _ in 0..20 {
    amend_both(edit rng, edit model, edit network, lock_chance: 1.0 / 3.0)
    leak = some_pipe(edit rng, town)
    expect network.plan(leak, backfeed, skip_dead_ends).overridden == model.overridden()
  }
}
