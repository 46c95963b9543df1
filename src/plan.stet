// What to do about a leak. Each list holds names, in the order that the description has them.

import json { Json }

pub data Plan { leak: Text, segment: Segment, outcome: Outcome }

// All that can be reached from the leak without passing a working or a closed valve.
pub data Segment { pipes: List<Text>, junctions: List<Text>, stuck_valves: List<Text> }

pub type Outcome = isolated(Shutdown) | impossible(Unstoppable)

pub data Shutdown {
  close: List<Text>,          // valves
  losing_supply: List<Text>,  // customers
  already_dry: List<Text>,    // customers who had no supply to lose
}

// No working valve lies between these sources and the leak.
pub data Unstoppable { sources: List<Text> }

// The names that a crew may have to give back.
pub spec fn Plan.pipes_and_valves(self) -> [Text] {
  close = if @outcome is :isolated(shutdown) { shutdown.close } else { [] }
  [@leak] + @segment.pipes + @segment.stuck_valves + close
}

Plan is Json
Outcome is Json { tag = :member("status") }
