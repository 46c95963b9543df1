# Valve isolation planner

When a water main leaks, a crew closes valves around it to stop the flow. This library, and the
small command that drives it, tell a utility which valves to close and which customers will lose
supply. If a valve turns out to be stuck open, the plan grows to the next valves beyond it, and if no
valves can stop the leak, it says so. Pressure isn't modeled.

## Planning a shutdown

Build the command with `stet release`, and give it a network and the name of the leaking pipe. In
[examples/village.json](examples/village.json), a reservoir feeds a ring of mains, and a lane leads
off the ring to a farm:

    reservoir
        A ── trunk ─V1─ B ─V2─ north ─V3─ C ─V7─ lane ── E ─V8─ track ── F
                        │                 │
                        V4                │
                        └─ west ─V5─ D ─V6─ south

This plans for a leak in the pipe named north:

    $ out/isolate examples/village.json north
    The leak in pipe north can be isolated.

    Valves to close (2):
      V2
      V3

    Customers who lose supply (1):
      bakery

    Pipes in the segment (1):
      north

The *segment* is all the pipe that can be reached from the leak without passing a working or a closed
valve, and the valves to close are the working ones on its edge. Everyone who loses supply is listed,
however far away they are. Any customers in the network who already had no supply are listed apart.

Add `--json` for output that a program can read. That also has the segment's junctions, which the
printed plan leaves out. The command exits with 0 if the leak can be isolated, 1 if it can't, 2 for
bad input, and 3 if the plan couldn't be printed. Two million pipes take about 3 seconds and 2 GB.

## Describing a network

A network is a JSON object with five lists.

| List | An item | What it means |
|-|-|-|
| `junctions` | `"B"` | A junction is wherever pipes meet or end. |
| `pipes` | `{"id": "north", "from": "B", "to": "C"}` | Water can go either way. |
| `valves` | `{"id": "V2", "pipe": "north", "junction": "B", "state": "closed"}` | It sits at that end of the pipe. The state is `open` (the default), `closed`, `locked_closed` or `stuck_open`. |
| `sources` | `{"id": "reservoir", "junction": "A"}` | Water enters the network here. |
| `customers` | `{"id": "clinic", "pipes": ["north", "west"], "junctions": ["F"]}` | They have supply while any connection is fed. Either list may be left out. |

For a valve partway along a main, split the main into two pipes at a junction. The rules for
[names](#names) and for [the file's text](#damaged-text) are further down.

## Stuck valves

If the crew can't close a valve, plan again with `--stuck`, and repeat it for each such valve:

    $ out/isolate examples/village.json north --stuck V3
    The leak in pipe north can be isolated.

    Valves to close (3):
      V2
      V6
      V7

    Customers who lose supply (3):
      bakery
      school
      farm

    Pipes in the segment (2):
      north
      south

    Stuck valves in the segment (1):
      V3

`--stuck` always means stuck **open**, since the input can't say which way a valve is stuck. The
report overrides a record of `closed` or `locked_closed`, and the plan then counts on water passing
that valve, both before the shutdown and after it. If it's really stuck shut, customers can go dry
who aren't listed. **For a valve that won't open, use [`--keep-closed`](#back-feeds) instead.**

So that the mistake shows, a plan's last list is headed "Valves on record as closed, now taken as
stuck OPEN". It has each valve whose record was overridden, wherever it is, and whether or not the
leak can be isolated. In the JSON, it's `overridden`, beside `leak`. Both forms leave it out when
it's empty.

## Back-feeds

A *back-feed* keeps customers in supply from the other side, by opening valves that are normally
closed. Ask for one with `--backfeed`. [examples/hill.json](examples/hill.json) is the village with a
water tower beyond the farm, behind closed valve T1:

    $ out/isolate examples/hill.json lane --backfeed
    The leak in pipe lane can be isolated.

    Valves to close (2):
      V7
      V8

    Valves to open (1):
      T1

    Customers who lose supply: none

    Customers kept in supply by back-feed (1):
      farm

    Pipes in the segment (1):
      lane

    Close every valve that's listed to close before you open any.
    If you plan again, close any valve you opened that the new plan doesn't list to open.

A printed plan ends with those two warnings whenever it lists a valve to open. The JSON and the
library's plan don't have them, so a program that shows a plan to a crew should add its own.

A back-feed takes no water to the leak, or to any pipe or junction that was dry before the job.
Within those limits, it keeps everyone in supply who could be, and each valve that it opens is
needed by some customer. In the JSON, the outcome gains `open` and `back_fed`. A plan that opens
100,000 valves takes under a second.

A `locked_closed` valve is never opened. If the crew finds that a valve won't open, give it to
`--keep-closed`, which makes it count as locked, and can be repeated. It's refused for a valve
that's open, stuck open, or also given to `--stuck`.

A back-feed has limits:

- Pressure isn't checked, so lock the valves between pressure zones.
- The fewest valves aren't promised. None can be left out, but another choice may be shorter.
- A pipe that's closed at both ends is dry, so it's never used.

## Dead ends

A crew in a hurry may skip a valve that has only a dead end behind it. With `--skip-dead-ends`, such
a valve moves from the valves to close to a list of its own:

    $ out/isolate examples/village.json lane --skip-dead-ends
    The leak in pipe lane can be isolated.

    Valves to close (1):
      V7

    Customers who lose supply (1):
      farm

    Valves that may be left open (1):
      V8

    Pipes in the segment (1):
      lane

**The dead ends will drain into the trench** if their valves are left open.

A dead end is whatever no source can get water to except through the segment. It may be any size,
may hold loops and customers, and may lie behind several valves, which then all move. Nothing else
in the plan changes. In the JSON, the outcome gains `leave_open`. A plan that skips 100,000 valves
takes under a second.

Closed valves count as closed, unless the plan opens them. So with `--backfeed` too, a main that's
back-fed isn't a dead end, and its valve stays on the list to close. On the hill, V8 may be left
open while T1 is closed, but with T1 open it's all that keeps the tower's water from the leak.

## Planning again

A plan is for one leak. It knows only the description and the options that you give it, and nothing
of any earlier plan or any other job.

**For the same leak,** describe that job's own valves as they were when it began, so that the list
still has the customers who've been cut off so far. Then follow the new plan in full:

- **Close every valve that it lists to close before you open any,** even one that an earlier plan let
  you skip.
- **Close again any valve that you opened and that it doesn't list to open,** since that valve could
  feed the leak once the segment has grown.

**For a second job, describe the first job's valves as they now stand:** `closed` if the crew closed
them, `open` if it opened them, and `stuck_open` if it found them stuck open.

On the hill, say that a crew has closed V8 for a leak in `track`. If the description still has V8
open, `south --backfeed` says to open T1, which floods the first crew's trench.
[examples/during.json](examples/during.json) is the hill with V8 `closed`. The plan then knows that
`track` is dry, and takes no water there:

    $ out/isolate examples/during.json south --backfeed
    The leak in pipe south can be isolated.

    Valves to close (3):
      V3
      V6
      V7

    Valves to open: none

    Customers who lose supply (1):
      school

    Customers kept in supply by back-feed: none

    Customers who already had no supply (1):
      farm

    Pipes in the segment (1):
      south

The second plan counts on those valves staying as you described them. So plan it again before the
first crew turns any of them back.

## The library

In your own project, run `stet add DIR water/valve_isolation`, where DIR is this folder. With a copy
of examples/village.json beside it, this program prints `close V2, V6, V7`:

```stet
import water/valve_isolation { Description, Network }

const village: [u8] = embed "village.json"

fn main() {
  var network = Network(Description.from_json(village))
  network.report_stuck("V3")
  match network.plan("north").outcome {
    :isolated(shutdown) => Console.print("close {shutdown.close.join(", ")}")
    :impossible(unstoppable) => Console.print("no valve stops {unstoppable.sources.join(", ")}")
  }
}
```

For a back-feed, call `network.plan("lane", backfeed: true)`. The shutdown's `open` and `back_fed`
are then lists, and otherwise they're none. `network.keep_closed("T1")` locks a closed valve for
every later plan, until it's reported stuck open. Every plan's `overridden` lists the valves that
were described as closed or locked and have been reported stuck, and is empty if there are none.

To skip dead ends, call `network.plan("lane", skip_dead_ends: true)`, with or without `backfeed`.
The shutdown's `leave_open` is then a list, and otherwise it's none.

[valve_isolation.stet](valve_isolation.stet) lists the types that you can import, and
[src/network/](src/network/) has those calls. You can also build a
[Description](src/description.stet) in code, and [src/plan.stet](src/plan.stet) has all that a plan
holds. [examples/stuck_valve.stet](examples/stuck_valve.stet) is another whole program.

## Names

A crew reads the names of pipes and valves off the page, and gives them back. So the command and the
library refuse a description if any pipe's or valve's name, however far from the leak:

- is empty,
- begins or ends with a space (U+0020), or
- has anywhere in it another white space character (Unicode's White_Space), an invisible one
  (Unicode's Default_Ignorable_Code_Point), or one that the printed plan would replace with U+FFFD,
  such as a control character.

The refusal says `its name is empty`, or gives the first character at fault:

    isolate: valve "V8 ": its name has U+0020 where a crew can't see it

Names are never trimmed or corrected, and are matched exactly. The rule has limits:

- It leaves the names of junctions, sources and customers free, so that a stray space in a billing
  record doesn't hold up a shutdown. They still have to be [text](#damaged-text).
- Visible characters that look alike, such as O and 0, are accepted. So are both of Unicode's ways
  to write `ü`, several spaces in a row inside a name, and symbols that print as a gap, such as
  U+2800. Two names that differ only in those ways are still easy to mix up.

To give the command a name that begins with a dash, write `--stuck=-V3`, or put `--` before the
pipe.

## Damaged text

A description has to be text, in UTF-8. If it has half of a surrogate pair, as when an export cuts
a name partway through an emoji, or bytes in another encoding, such as Latin-1, it's refused and
there's no plan. That goes for damage anywhere in the file, so **one damaged customer's name holds
up every shutdown until it's mended.** The refusal says where it is:

    isolate: "customers[3].id": has half of a surrogate pair at line 28, column 18
    isolate: must be JSON in UTF-8, but has a byte that isn't part of a whole character at line 28, column 16

That's the place of the half pair's backslash, or of the first such byte. Lines and columns start
at 1, a column is a character, and a byte-order mark doesn't count. Of several faults, only one is
reported. In the library, `Description.from_json` fails with a `json.Error` that has the same
message, and whose `offset` is that place in bytes.

## What's proved, and what's tested

The claims are about the network as you described it, by name. A few short files give them their
meaning:

- [src/validity.stet](src/validity.stet) says which descriptions are valid.
- [src/legibility.stet](src/legibility.stet) says which names a crew can read back.
- [src/supply.stet](src/supply.stet) says where water gets to. A valve that's reported stuck counts
  as open all along, even where a rule says who or what had water before the job.
- [src/correctness.stet](src/correctness.stet) defines the right outcome for a leak.
- [src/assurances.stet](src/assurances.stet) says what harm a shutdown therefore never does.

**The library.** The rules below are proved for every description, leak, and series of stuck reports
and requests to keep a valve closed.

It accepts and refuses just what it should:

- A description is accepted exactly if it's valid. No two parts of one kind share a name, every name
  that's mentioned exists, each valve has an end of its pipe to itself, each customer has a
  connection, and each pipe's and valve's name meets [the rule for names](#names). A refusal
  names a part that's at fault, or a name that's used twice.
- If a file isn't UTF-8, the `offset` of its refusal is the first byte that isn't part of a whole
  character.
- Any pipe gets a plan, a stuck report is taken for any valve, and any closed or locked valve can be
  kept closed. Other names are refused.
- A report of a stuck valve changes only that valve, and takes no pipe out of any segment. Keeping a
  valve closed locks just that valve. A refused report or request changes nothing.
- `Network.new`, `report_stuck`, `keep_closed` and `plan` always end, and never panic. They can run
  out of memory.

Every plan keeps these rules:

- With the listed valves closed, no route is left from any source to the leak.
- A leak is only called impossible if no choice of valves to close would isolate it. The plan then
  names exactly the sources in the segment, and lists no customers.
- The segment is exactly what can be reached from the leak without passing a working or a closed
  valve, and its stuck valves are exactly those on its pipes.
- The valves to close are exactly the working ones on the segment's edge, apart from any that may be
  left open. So none is stuck or already closed.
- The customers who lose supply are exactly those who had a route from a source and then have none.
  No other choice of valves to close that isolates the leak would spare any of them.
- Those who had no supply to begin with are listed apart. With those who lose supply, that's
  everyone who ends up dry, and nobody who's still fed.
- The overridden valves are exactly those that were described as closed or locked and have been
  reported stuck. So the plan takes no other valve as open that the description has shut.
- Each list is in the description's order, with no repeats, and each pipe's and valve's name in it
  meets the rule for names.

A back-feed keeps these too:

- The plan lists the valves to open and the back-fed exactly when you ask for a back-feed and the
  leak can be isolated.
- With the listed valves closed and opened, no water gets to the leak, or to any pipe or junction
  that was dry before.
- The valves to open are closed and not locked, and leaving any one of them closed would cut off
  another customer.
- No other back-feed would spare anyone who still loses supply, unless it opened a locked valve or
  took water to the leak or to something that was dry.
- The back-fed are exactly those who keep their supply, and would lose it if no valve were opened.
  So everyone who'd lose it then is either back-fed or listed as losing supply, and never both.
- Asking for a back-feed doesn't change the segment, or who already had no supply. It can only
  change the valves to close if you also skip dead ends.

Skipping dead ends keeps these:

- The plan lists the valves that may be left open exactly when you skip dead ends and the leak can
  be isolated.
- They're exactly the valves on the edge that have no water behind them, once the whole edge is
  closed and the listed valves are opened. Leaving any other valve on the edge open as well would
  feed the leak.
- Each valve that you'd close without skipping is listed either to close or as one that may be left
  open, and never both. No other valve is on either list.
- Skipping doesn't change the segment, the valves to open, any list of customers, or the plan for a
  leak that can't be isolated.

**The command.** It's proved that:

- The plan is for the pipe that was named, in the network that the file's JSON stands for, with
  every `--stuck` valve stuck open and every `--keep-closed` valve locked. It asks for a back-feed
  exactly when `--backfeed` was given, and skips dead ends exactly when `--skip-dead-ends` was.
- It only exits with 0 or 1 once it has printed that whole plan, and 0 means that the leak can be
  isolated. The exception is `--help`, which exits with 0.
- It only gives 2 if it couldn't read the command line or make a plan, and 3 if printing failed.
- The printed plan has the verdict, and each list under its own heading with a line for each name,
  whatever the names hold. It ends with the two warnings exactly if it lists a valve to open, and it
  has no other lines. It leaves out the segment's junctions. With `--json`, the output stands for
  exactly the plan.
- Every pipe and valve is printed by its exact name, byte for byte. Only the JSON is sure to have
  the exact names of customers and sources.

The proofs rely on the claims of Stet's own libraries, such as those for JSON.

**What's only tested.**

- Examples show that the command refuses a mistyped valve after `--stuck` or `--keep-closed`, and
  doesn't just plan without it, and that it refuses a valve that's given to both.
- The reason that a description is refused for, and its wording, are compared with a slow model on
  2,500 random towns with careless additions. Other refusals are tested by examples.
- Finding half of a surrogate pair, and the line and column of damaged text, are tried at 2,000
  random places, and compared with the place of a syntax error there.
- The code and the claims both ask Stet's libraries which characters are white space or invisible.
  So every character in Unicode is tried in a name, against lists of the model's own.
- Random untidy names test that what a reader sees of a name is enough to give it back.
- To test that the definitions in the claims mean what the spec does, whole plans are compared with
  a slow model, which shares nothing with them, on random towns of up to 60 pipes. The model checks
  each back-feed against the rules above, and where there are up to six closed valves, tries every
  choice. It finds dead ends by a search of its own from behind each valve.
- Examples cover the JSON's field names and defaults, reading the command line, that the command
  makes a plan for good input, and that another project can use the library.
- Nothing is proved about time or memory. A script runs the built program on 200,000 pipes, once with
  all of them in one segment. Another opens 100,000 valves, side by side and in a row, and a third
  skips 100,000.

Reading a network's JSON, even by the library's `Description.from_json`, and printing a plan aren't
proved free of panics.
