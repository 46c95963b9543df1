# Valve isolation planner

A library, with a small command, that takes a water network and a leaking pipe. It finds the leak's
segment, says which valves to close and who loses supply, and works around valves that are stuck
open. If no valves can stop the leak, it says so. Pressure isn't modeled.

## The command

Build it with `stet release -o out/isolate`. Then:

    $ out/isolate examples/village.json north --stuck V3
    The leak in pipe north can be isolated.

    Valves to close (3):
      V2
      V6
      V7

    Customers who lose supply (3):
      bakery
      school
      farm

    Pipes in the segment (2):
      north
      south

    Stuck valves in the segment (1):
      V3

Repeat `--stuck` for each valve that the crew reports, and add `--json` for output that a program
can read. It exits with 0 if the leak can be isolated, 1 if it can't, 2 for bad input, and 3 if the
plan couldn't be printed. Two million pipes take about 3 seconds and 2 GB.

When you plan again in the middle of a job, leave the network as it was when the job began, so that
the list still has the customers who've been cut off so far.

## The network

A network is a JSON object with five lists, as in [examples/village.json](examples/village.json).

| List | An item | |
|-|-|-|
| `junctions` | `"B"` | wherever pipes meet or end |
| `pipes` | `{"id": "north", "from": "B", "to": "C"}` | Water can go either way. |
| `valves` | `{"id": "V2", "pipe": "north", "junction": "B", "state": "closed"}` | It sits at that end of the pipe. The state is `open` (the default), `closed` or `stuck_open`. |
| `sources` | `{"id": "reservoir", "junction": "A"}` | |
| `customers` | `{"id": "clinic", "pipes": ["north", "west"], "junctions": ["F"]}` | They have supply while any connection is fed. Either list may be left out. |

For a valve partway along a main, split the main into two pipes at a junction.

## The library

```stet
var network = Network(description.from_json(village))
network.report_stuck("V3")
match network.plan("north").outcome {
  :isolated(shutdown) => Console.print("close {shutdown.close.join(", ")}")
  :impossible(unstoppable) => Console.print("no valve stops {unstoppable.sources.join(", ")}")
}
```

[src/network.stet](src/network.stet) has those calls. You can also build a
[Description](src/description.stet) in code, and [src/plan.stet](src/plan.stet) has all that a plan
holds. [examples/stuck_valve.stet](examples/stuck_valve.stet) is a whole program.

## What's proved, and what's tested

The planning is done on a copy of the network whose parts are numbered
([src/isolation.stet](src/isolation.stet)). For every such network and leak, it's proved that:

- With the listed valves closed, no route is left from any source to the leak.
- A leak is only called impossible if no choice of valves would isolate it, and the sources that
  are named are exactly those in the segment.
- The segment is exactly what can be reached from the leak without passing a working or a closed
  valve. The valves to close are exactly the working ones on its edge.
- The customers who lose supply are exactly those who had a route from a source and then have none.
  Those who had none to begin with are listed apart.
- No other choice of valves that isolates the leak would spare any of them.
- A report of a stuck valve changes only that valve. No segment shrinks, or has it on its edge.
- Planning always ends.

Turning names into that numbered network, and the answer back into names, is only tested, as is the
list of stuck valves in the segment. The tests compare whole plans with a slow model on 300 random
towns. Refusing a bad description, reading JSON, printing and exit codes are tested by examples, and
a script runs the built program on 200,000 pipes. Indexes are checked at run time where the compiler
can't prove them.
