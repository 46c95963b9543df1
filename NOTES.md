# Notes

## Open questions about the spec

- **Should the rule for names go further?** It lets two things through that a crew can't see. U+2800,
  the blank Braille pattern, prints as a gap, though Unicode counts it as neither white space nor
  invisible. And `ü` can be one character, or `u` and a combining mark, so two valves can both read
  `Mühlweg`. Copying such a name exactly gives the right part, but retyping it may give the other.
  Both are accepted, since every network without a name that rule 9 refuses has to keep its plans.

## Rules that must always hold

1. Once I've closed the listed valves, no route is left from any source to the leak.
2. I'm told that a leak can't be isolated exactly when closing every working valve wouldn't do it.
3. The segment is all the pipe that can be reached from the leak without passing a working or a
   closed valve, and no more.
4. I'm only sent to valves on the segment's edge, and never to one that's stuck or already closed.
5. Everyone who loses supply is on the list, however far away, and nobody who's still fed is.
6. Nobody loses supply whom another choice of valves could have spared.
7. A name that matches nothing, or that two parts of one kind share, is refused and never guessed at.
8. The printed plan shows me every valve, customer, source and pipe that the plan has, each on its
   own line under the right heading.
9. A description is refused if any pipe's or valve's name is empty, begins or ends with a space, or
   has any other white space, an invisible character, or one that the printed plan would replace.
   No other name is refused for what it holds, so an untidy billing record never holds up a shutdown.
10. Every pipe and valve in a printed plan is shown by its exact name, with nothing hidden in it, so
    the name that I copy from the page means that part and no other.

## Other rules

- Every working valve on the segment's edge is listed, even with no source behind it, since a dead
  end would otherwise drain into the trench.
- A valve with the segment on both sides, such as one with a bypass, isn't listed.
- A closed valve is never opened to bring in another feed, and a source can only be shut off by a
  valve. So give a pump or a tank's outlet a valve if it can be stopped.
- A stuck report overrides a record of closed. The valve then counts as open, both before and after
  the shutdown.
- Water doesn't pass through a customer from one connection to another.
- Two parts of one kind can't share a name, but a pipe and a junction can.
- A description is refused if it has an unknown name or field, a missing list, a customer with no
  connection, or two valves on one end of a pipe. Of several faults, any one may be reported.
- A pipe may loop back to its own junction, and can then have two valves there.
- Customers who already had no supply don't "lose" it, and are listed apart. That list has all of
  those in the network, near the leak or not.
- Every list in a plan is in the description's order.
- The printed plan leaves out the segment's junctions. The library's plan and the JSON have them.
- In the printed plan, a control character, a line separator or a direction mark in a customer's or a
  source's name is shown as U+FFFD. The JSON has exact names.
