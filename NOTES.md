# Notes

## Open questions about the spec

None.

## Rules that must always hold

1. Once I've closed and opened the listed valves, no route is left from any source to the leak, or
   to any pipe or junction that was dry before.
2. I'm told that a leak can't be isolated exactly when closing every working valve wouldn't do it.
3. The segment is all the pipe that can be reached from the leak without passing a working or a
   closed valve, and no more.
4. I'm only sent to close valves on the segment's edge, and never one that's stuck or already closed.
5. Everyone who loses supply is on the list, however far away, and nobody who's still fed is.
6. Nobody loses supply whom another choice of valves to close could have spared. If I ask for a
   back-feed, nor does anyone whom a back-feed that keeps rule 1 could have spared.
7. A name that matches nothing, or that two parts of one kind share, is refused and never guessed at.
8. The printed plan shows me every valve, customer, source and pipe that the plan has, each on its
   own line under the right heading.
9. A description is refused if any pipe's or valve's name is empty, begins or ends with a space, or
   has any other white space, an invisible character, or one that the printed plan would replace.
   No other name is refused for what it holds, so long as it's text (rule 19).
10. Every pipe and valve in a printed plan is shown by its exact name, with nothing hidden in it, so
    the name that I copy from the page means that part and no other.
11. I'm only sent to open a valve if I ask for a back-feed, and only one that's closed, isn't locked,
    and is needed: leaving it closed would cut off another customer.
12. Everyone who'd lose supply without the back-feed is listed either as back-fed or as losing
    supply, and nobody else is on either list.
13. Asking for a back-feed doesn't change the segment, the valves to close, the already dry or the
    exit code. If I skip dead ends, that goes for the valves to close and to leave open together,
    and a valve only changes lists if leaving it open would let the back-feed reach the leak.
14. A valve that I've said to keep closed stays locked until it's reported stuck open. A refused
    request changes nothing, and nor does making a plan.
15. If I skip dead ends, each valve that I'd otherwise be told to close is listed either to close or
    as one that may be left open, and no other valve is on either list. It may be left open exactly
    if no source can get water behind it except through the segment, once the listed valves are
    opened.
16. Skipping dead ends never changes the segment, any list of customers, the valves to open or the
    exit code.
17. A plan names exactly the valves that are on record as closed or locked and that it takes as open
    because of my report, wherever they are, and whether or not the leak can be isolated.
18. A printed plan ends with the two warnings about opening valves exactly when it sends me to open
    one.
19. A description is refused if it has half of a surrogate pair or isn't UTF-8, wherever that is,
    even in a customer's name. The refusal says which, and gives the line and column of the half
    pair's backslash, or of the first byte that isn't part of a whole character.

## Other rules

- Unless dead ends are skipped, every working valve on the segment's edge is listed to close, even
  with no source behind it, since a dead end would otherwise drain into the trench.
- A valve with the segment on both sides, such as one with a bypass, isn't listed.
- A source can only be shut off by a valve. So give a pump or a tank's outlet a valve if it can be
  stopped.
- A stuck report overrides a record of closed or locked. The valve then counts as open, both before
  and after the shutdown, so a main that it feeds doesn't count as dry.
- A main that's back-fed gets its water through as few opened valves in a row as it can.
- The command takes every `--stuck` before any `--keep-closed`, and looks up the leak last. Of
  several bad names, it reports the first in that order.
- The rule for names goes no further than rule 9. U+2800, which prints as a gap, and both ways of
  writing `ü` are accepted.
- Water doesn't pass through a customer from one connection to another.
- Two parts of one kind can't share a name, but a pipe and a junction can.
- A description is refused if it has an unknown name or field, a missing list, a customer with no
  connection, or two valves on one end of a pipe. Of several faults, any one may be reported.
- A pipe may loop back to its own junction, and can then have two valves there.
- Customers who already had no supply don't "lose" it, and are listed apart. That list has all of
  those in the network, near the leak or not.
- Every list in a plan is in the description's order.
- The printed plan leaves out the segment's junctions. The library's plan and the JSON have them.
- In the printed plan, a control character, a line separator or a direction mark in a customer's or a
  source's name is shown as U+FFFD. The JSON has exact names.
