# Reviews

## 2027-01-06, at fe60dea

**No bug found.**

### What I tried

- 15,000 random towns through the built command, against a model of my own, with and without each
  of `--backfeed`, `--skip-dead-ends` and `--json`. They had loops, parallel pipes, several sources
  or none, valves in every state, awkward names, `--stuck` and `--keep-closed`. A third were built
  to need back-feeds, and also checked that a main is fed through the fewest opened valves in a row.
- Files that were empty, cut short, doubled, linked, piped in, or the command's own output. Repeated
  and misspelled fields, nulls, a byte-order mark, UTF-16, Latin-1, deep nesting, and customers
  whose names imitate a heading. Each was read rightly or refused with 2.
- Misspelled, repeated and misplaced options, and a pipe named `-h`. A full or closed output gives
  3, and running out of memory gives 102, so neither passes for a plan.
- Size. 60,000 `--stuck`, 40,000 `--keep-closed`, 200,000 ties in a row with dead ends skipped, and
  customers with 200,000 connections each took under a second. A grid of two million pipes, valves
  and customers took 5 s and 2 GB, or 6 s with both options.
- The library from another project: repeated and refused requests, a copied network, an empty one,
  and plans with different options in turn.

### For the owner to decide

Each of these is as README.md or NOTES.md says, but could hurt a user. The worst is first.

1. **`--stuck` on a valve that's stuck *closed* hides who loses supply.** On examples/hill.json,
   `lane --backfeed` says to open T1. If T1 won't turn, a crew may well call it stuck, and run
   `lane --backfeed --stuck T1`. That prints `Customers who lose supply: none`, exits with 0, and
   mentions T1 nowhere, while the farm is dry. `--keep-closed T1` is the right option, and lists the
   farm. You've settled that a stuck report overrides the record, but that was before plans sent
   crews to open valves. Should the plan say when a report has overridden a record of closed?
2. **The warnings about planning again aren't on the crew's page.** On the hill, open T1 for
   `lane --backfeed`, and then find V8 stuck. `lane --backfeed --stuck V8` says to close only V7,
   while the tower feeds the leak through T1. You've settled that as built. Dead ends add a second
   case: after `lane --skip-dead-ends`, V8 is open, and must be closed before T1 is opened. Only
   README.md warns of either. Should a printed plan that opens valves carry the warnings?
3. **Names that look alike can leave a plan relying on a stuck valve.** In examples/village.json,
   rename V3 to `V3` followed by U+2800, and V4 to `V3`. `north --stuck V3` then marks the wrong
   valve, and still says to close the stuck one. The two ways of writing `ü` do the same. A stuck
   valve outside the segment isn't shown, so nothing says that the report missed. Should the plan
   list such reports?
4. **A tie that's closed at both ends is never used.** On the hill, add a closed valve on link at G.
   `lane --backfeed` then cuts off the farm, with no hint that flushing link and opening its two
   valves would supply it. Should the plan mention such a tie?

## 2027-01-06, at 97816c0

A second look, where the review above didn't. **One small bug, and no wrong plan.**

### Bug

**A customer's name that's cut off partway through an emoji holds up every shutdown, and the refusal
doesn't say whose it is.**

- Input: in examples/village.json, rename customer farm to `"farm \ud83d"`, and ask for `north`.
  That's how an export writes `farm 🐄` once a field has cut it to six UTF-16 units.
- Right answer: the usual plan, which closes V2 and V3 and cuts off the bakery. Rule 9 in NOTES.md
  says "No other name is refused for what it holds, so an untidy billing record never holds up a
  shutdown", and this plan doesn't even mention the farm.
- What it did: it printed no plan, and exited with 2 and
  `isolate: "*": has half of a surrogate pair`. That gives no customer, line or column. It's the
  same for one such name among 200,000 customers, and for a source's name.

Half a pair isn't a character, so you may prefer to refuse it. Then rule 9 should say so, and the
refusal should say where it is. A name in Latin-1 gets no place either, only
`must be JSON in UTF-8`.

### What I tried

- 6,000 whole jobs on random towns, with 14,000 plans. A simulated crew followed README.md, met
  valves that wouldn't close or open, and planned again, changing its options as it went. No opened
  valve fed the leak or a dry main, and the last plan always listed just those left without water.
- 2,000 towns with their lists shuffled and pipes reversed. Only the choice of valves to open changed.
- Every Unicode character in a customer's name, escaped and not. The JSON kept each one, and the
  printed plan kept a line for each customer. Also 23 pipe and valve names that resemble options or
  other syntax, states of the wrong type, and a field that's repeated by way of an escape.
- Options with values, abbreviated or run together, arguments that aren't UTF-8, and a slow pipe.
- Size, with the program from `stet release`. 80,000 `--stuck` with 300,000 customers, 200,000
  sources with 200,000 ties, long names that differ in a few bytes, and a name of 75 MB each took
  2 s at most. A padded file of 4.3 GB was read rightly.
- The library from another project: descriptions and plans to JSON and back, and a plan for each of
  10,000 pipes in one network built in code, against known answers.

### For the owner to decide

These add to the four above. The worst is first.

1. **Two leaks at once can give plans that are wrong together.** A plan is for one leak, and
   README.md says to leave the network as it was when the job began. On the hill, `track` closes
   only V8, and `south --backfeed` opens T1, which sends the tower's water into the first crew's
   trench. In the village, the plans for `north` and `west` list only the bakery between them, but
   together they also cut off the clinic, the school and the farm. In both, the second plan is right
   once the first job's valves are described as closed. Should README.md say to do that?
2. **One stale billing record holds up every shutdown.** A customer who's listed twice, has no
   connection, or is on a pipe that has been removed gets the whole network refused, however far
   from the leak. The refusal does name them. Should there be a way to get the valves anyway?
3. **A customer who loses supply may be unrecognizable on the page.** One with an empty name prints
   as a blank line, and `"flat\t1"` and `"flat\n1"` print alike, so the crew can't tell whom to
   warn. Should such names be shown in quotes, with escapes?
4. **A back-feed can open many valves where one would do.** Give three customers a connection each
   to a main of their own and to one that they share, with a tie to each of the four mains. The plan
   opens the one shared tie if its pipe is listed last, and the other three if it's listed first.
   README.md doesn't promise the fewest. Is that still good enough?
