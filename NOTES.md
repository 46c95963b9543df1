# Notes

## Open questions about the spec

- **Should names that a crew can't tell apart on paper be refused?** They're accepted, since the
  spec sets no rule for names. So a valve whose name is empty prints as a blank line, and `V3` with
  a trailing space looks just like `V3`. If a network has both, `--stuck V3` may mark the wrong one,
  and the plan then still relies on the stuck valve. The heading's count and the JSON are exact.
  Refusing such names would stop that, but one untidy record would then hold up every plan. Printing
  them in quotes would refuse nothing, but wouldn't help with letters that look alike.

## Rules that must always hold

1. Once I've closed the listed valves, no route is left from any source to the leak.
2. I'm told that a leak can't be isolated exactly when closing every working valve wouldn't do it.
3. The segment is all the pipe that can be reached from the leak without passing a working or a
   closed valve, and no more.
4. I'm only sent to valves on the segment's edge, and never to one that's stuck or already closed.
5. Everyone who loses supply is on the list, however far away, and nobody who's still fed is.
6. Nobody loses supply whom another choice of valves could have spared.
7. A name that matches nothing, or that two parts of one kind share, is refused and never guessed at.
8. The printed plan shows me every valve, customer, source and pipe that the plan has, each on its
   own line under the right heading.

## Other rules

- Every working valve on the segment's edge is listed, even with no source behind it, since a dead
  end would otherwise drain into the trench.
- A valve with the segment on both sides, such as one with a bypass, isn't listed.
- A closed valve is never opened to bring in another feed, and a source can only be shut off by a
  valve. So give a pump or a tank's outlet a valve if it can be stopped.
- A stuck report overrides a record of closed. The valve then counts as open, both before and after
  the shutdown.
- Water doesn't pass through a customer from one connection to another.
- Names are matched exactly. Two parts of one kind can't share a name, but a pipe and a junction can.
- A description is refused if it has an unknown name or field, a missing list, a customer with no
  connection, or two valves on one end of a pipe. Only the first fault is reported.
- A pipe may loop back to its own junction, and can then have two valves there.
- Customers who already had no supply don't "lose" it, and are listed apart. That list has all of
  those in the network, near the leak or not.
- Every list in a plan is in the description's order.
- The printed plan leaves out the segment's junctions. The library's plan and the JSON have them.
- In the printed plan, a control character, a line separator or a direction mark in a name is shown
  as U+FFFD. The JSON has exact names.
