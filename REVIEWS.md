# Reviews

## 2027-01-06, at fe60dea

**No bug found.**

### What I tried

- 15,000 random towns through the built command, against a model of my own, with and without each
  of `--backfeed`, `--skip-dead-ends` and `--json`. They had loops, parallel pipes, several sources
  or none, valves in every state, awkward names, `--stuck` and `--keep-closed`. A third were built
  to need back-feeds, and also checked that a main is fed through the fewest opened valves in a row.
- Files that were empty, cut short, doubled, linked, piped in, or the command's own output. Repeated
  and misspelled fields, nulls, a byte-order mark, UTF-16, Latin-1, deep nesting, and customers
  whose names imitate a heading. Each was read rightly or refused with 2.
- Misspelled, repeated and misplaced options, and a pipe named `-h`. A full or closed output gives
  3, and running out of memory gives 102, so neither passes for a plan.
- Size. 60,000 `--stuck`, 40,000 `--keep-closed`, 200,000 ties in a row with dead ends skipped, and
  customers with 200,000 connections each took under a second. A grid of two million pipes, valves
  and customers took 5 s and 2 GB, or 6 s with both options.
- The library from another project: repeated and refused requests, a copied network, an empty one,
  and plans with different options in turn.

### For the owner to decide

Each of these is as README.md or NOTES.md says, but could hurt a user. The worst is first.

1. **`--stuck` on a valve that's stuck *closed* hides who loses supply.** On examples/hill.json,
   `lane --backfeed` says to open T1. If T1 won't turn, a crew may well call it stuck, and run
   `lane --backfeed --stuck T1`. That prints `Customers who lose supply: none`, exits with 0, and
   mentions T1 nowhere, while the farm is dry. `--keep-closed T1` is the right option, and lists the
   farm. You've settled that a stuck report overrides the record, but that was before plans sent
   crews to open valves. Should the plan say when a report has overridden a record of closed?
2. **The warnings about planning again aren't on the crew's page.** On the hill, open T1 for
   `lane --backfeed`, and then find V8 stuck. `lane --backfeed --stuck V8` says to close only V7,
   while the tower feeds the leak through T1. You've settled that as built. Dead ends add a second
   case: after `lane --skip-dead-ends`, V8 is open, and must be closed before T1 is opened. Only
   README.md warns of either. Should a printed plan that opens valves carry the warnings?
3. **Names that look alike can leave a plan relying on a stuck valve.** In examples/village.json,
   rename V3 to `V3` followed by U+2800, and V4 to `V3`. `north --stuck V3` then marks the wrong
   valve, and still says to close the stuck one. The two ways of writing `ü` do the same. A stuck
   valve outside the segment isn't shown, so nothing says that the report missed. Should the plan
   list such reports?
4. **A tie that's closed at both ends is never used.** On the hill, add a closed valve on link at G.
   `lane --backfeed` then cuts off the farm, with no hint that flushing link and opening its two
   valves would supply it. Should the plan mention such a tie?
