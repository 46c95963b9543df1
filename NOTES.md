# Notes

## Rules that must always hold

1. Once I've closed and opened the listed valves, no route is left from any source to the leak, or
   to any pipe or junction that was dry before.
2. I'm told that a leak can't be isolated exactly when closing every working valve wouldn't do it.
3. The segment is all the pipe that can be reached from the leak without passing a working or a
   closed valve, and no more.
4. I'm only sent to close valves on the segment's edge, and never one that's stuck or already closed.
5. I'm only sent to open a valve if I ask for a back-feed, and only one that's closed, isn't locked,
   and is needed: leaving it closed would cut off another customer.
6. Everyone whom the closed valves would cut off is listed, however far away: as back-fed if the
   opened valves keep them in supply, and otherwise as losing it. Nobody else is on either list.
7. Nobody loses supply whom another choice of valves to close could have spared. If I ask for a
   back-feed, nor does anyone whom a back-feed that keeps rule 1 could have spared.
8. An option changes only its own part of the plan. A back-feed opens valves, and moves customers
   from losing supply to back-fed. Skipping dead ends moves a valve from those to close to those
   that may be left open, exactly if no source can get water behind it except through the segment,
   once the listed valves are opened.
9. A valve that I've said to keep closed stays locked until it's reported stuck open. A refused
   request changes nothing, and nor does making a plan.
10. A plan names exactly the valves that are on record as closed or locked and that it takes as open
    because of my report, wherever they are, and whether or not the leak can be isolated.
11. The printed plan shows me every valve, customer, source and pipe that the plan has, each on its
    own line under the right heading. It ends with the two warnings about opening valves exactly
    when it sends me to open one.
12. A name that matches nothing, or that two parts of one kind share, is refused and never guessed at.
13. Every pipe and valve is printed by its exact name, so the name that I copy from the page means
    that part and no other. A description is therefore refused if such a name is empty, begins or
    ends with a space, or has any other white space, an invisible character, or one that the printed
    plan would replace. No other name is refused for what it holds, except by rule 14.
14. A description is refused if it has half of a surrogate pair or isn't UTF-8, wherever that is,
    even in a customer's name. The refusal says which, and gives the line and column of the half
    pair's backslash, or of the first byte that isn't part of a whole character.

## Other rules

- A valve with the segment on both sides, such as one with a bypass, isn't listed.
- A source can only be shut off by a valve. So give a pump or a tank's outlet a valve if it can be
  stopped.
- Water doesn't pass through a customer from one connection to another.
- A pipe may loop back to its own junction, and can then have two valves there.
- A main that's back-fed gets its water through as few opened valves in a row as it can.
- Parts of different kinds, such as a pipe and a junction, can share a name.
- A description is refused if it lacks one of its five lists, or has a field that's unknown,
  repeated or null. It may begin with a byte-order mark, and its lines may end with CR LF.
- The command takes every `--stuck` before any `--keep-closed`, and looks up the leak last. Of
  several bad names, it reports the first in that order.
- In the printed plan, a control character, a line separator or a direction mark in a customer's or a
  source's name is shown as U+FFFD.
