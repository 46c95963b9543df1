// What to do about a leak. Each list holds names, in the order that the description has them.

import json { Json }

pub data Plan {
  leak: Text,
  overridden: List<Text> = [],  // valves on record as closed or locked, and reported stuck open
  segment: Segment,
  outcome: Outcome,
}

// All that can be reached from the leak without passing a working or a closed valve.
pub data Segment { pipes: List<Text>, junctions: List<Text>, stuck_valves: List<Text> }

pub type Outcome = isolated(Shutdown) | impossible(Unstoppable)

// `open` and `back_fed` are none unless a back-feed was asked for, and `leave_open` is none
// unless dead ends are skipped.
pub data Shutdown {
  close: List<Text>,               // valves
  leave_open: List<Text>? = none,  // valves with only a dead end behind them
  open: List<Text>? = none,        // valves
  losing_supply: List<Text>,       // customers
  back_fed: List<Text>? = none,    // customers who'd lose supply if no valve were opened
  already_dry: List<Text>,         // customers who had no supply to lose
}

pub spec fn Shutdown.opened(self) -> [Text] { @open else [] }
pub spec fn Shutdown.left_open(self) -> [Text] { @leave_open else [] }

pub spec fn Shutdown.has_lists_for(self, backfeed: Bool, skip_dead_ends: Bool) -> Bool {
  (@open is not none) == backfeed
    and (@back_fed is not none) == backfeed
    and (@leave_open is not none) == skip_dead_ends
}

// No working valve lies between these sources and the leak.
pub data Unstoppable { sources: List<Text> }

// The names that a crew may have to give back.
pub spec fn Plan.pipes_and_valves(self) -> [Text] {
  valves = match @outcome {
    :isolated(shutdown) => shutdown.close + shutdown.left_open() + shutdown.opened()
    :impossible(_) => []
  }

  [@leak] + @overridden + @segment.pipes + @segment.stuck_valves + valves
}

Plan is Json { omits_defaults = true }
Outcome is Json { tag = :member("status") }
