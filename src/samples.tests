// Networks that several tests share.

import ./description { Customer, Description, Pipe, Source, Valve }

// A reservoir feeds a ring through the trunk. A lane leads off the ring, and goes on to a farm.
//
//   reservoir
//       A ── trunk ─V1─ B ─V2─ north ─V3─ C ─V7─ lane ── E ─V8─ track ── F
//                       │                 │
//                       V4                │
//                       └─ west ─V5─ D ─V6─ south
pub fn village() -> Description {
  Description {
    junctions: ["A", "B", "C", "D", "E", "F"],
    pipes: [
      Pipe { id: "trunk", from: "A", to: "B" },
      Pipe { id: "north", from: "B", to: "C" },
      Pipe { id: "west", from: "B", to: "D" },
      Pipe { id: "south", from: "D", to: "C" },
      Pipe { id: "lane", from: "C", to: "E" },
      Pipe { id: "track", from: "E", to: "F" },
    ],
    valves: [
      Valve { id: "V1", pipe: "trunk", junction: "B" },
      Valve { id: "V2", pipe: "north", junction: "B" },
      Valve { id: "V3", pipe: "north", junction: "C" },
      Valve { id: "V4", pipe: "west", junction: "B" },
      Valve { id: "V5", pipe: "west", junction: "D" },
      Valve { id: "V6", pipe: "south", junction: "D" },
      Valve { id: "V7", pipe: "lane", junction: "C" },
      Valve { id: "V8", pipe: "track", junction: "E" },
    ],
    sources: [Source { id: "reservoir", junction: "A" }],
    customers: [
      Customer { id: "bakery", pipes: ["north"] },
      Customer { id: "clinic", pipes: ["north", "west"] },
      Customer { id: "school", pipes: ["south"] },
      Customer { id: "farm", junctions: ["F"] },
    ],
  }
}
