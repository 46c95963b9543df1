import valve_isolation { Segment, Unstoppable }

test "a shutdown shows each of its lists, and says so if nobody loses supply" {
  plan = Plan {
    leak: "P1",
    segment: Segment { pipes: ["P1", "P2"], junctions: ["J"], stuck_valves: ["V3"] },
    outcome: :isolated(Shutdown { close: ["V1", "V2"], losing_supply: [], already_dry: ["mill"] }),
  }

  expect text(plan) == """
    The leak in pipe P1 can be isolated.

    Valves to close (2):
      V1
      V2

    Customers who lose supply: none

    Customers who already had no supply (1):
      mill

    Pipes in the segment (2):
      P1
      P2

    Stuck valves in the segment (1):
      V3

    """
}

test "a name can't add lines to the report" {
  plan = Plan {
    leak: "P\n1",
    segment: Segment { pipes: ["P\n1"], junctions: [], stuck_valves: [] },
    outcome: :impossible(Unstoppable { sources: ["well"] }),
  }

  expect text(plan) == """
    The leak in pipe P�1 CANNOT be isolated.

    Sources that no working valve shuts off (1):
      well

    Pipes in the segment (1):
      P�1

    """
}

test "a leak that can't be isolated shows its stuck valves" {
  plan = Plan {
    leak: "P1",
    segment: Segment { pipes: ["P1", "P2"], junctions: ["J"], stuck_valves: ["V1", "V3"] },
    outcome: :impossible(Unstoppable { sources: ["well", "tank"] }),
  }

  expect text(plan) == """
    The leak in pipe P1 CANNOT be isolated.

    Sources that no working valve shuts off (2):
      well
      tank

    Pipes in the segment (2):
      P1
      P2

    Stuck valves in the segment (2):
      V1
      V3

    """
}

test "a back-feed's lists come before the already dry, and a name can't add lines to them" {
  plan = Plan {
    leak: "P1",
    segment: Segment { pipes: ["P1"], junctions: [], stuck_valves: [] },
    outcome: :isolated(Shutdown {
      close: [],
      open: some(["Mühlweg 2"]),
      losing_supply: ["inn"],
      back_fed: some(["old\nfarm"]),
      already_dry: ["mill"],
    }),
  }

  expect text(plan) == """
    The leak in pipe P1 can be isolated.

    Valves to close: none

    Valves to open (1):
      Mühlweg 2

    Customers who lose supply (1):
      inn

    Customers kept in supply by back-feed (1):
      old�farm

    Customers who already had no supply (1):
      mill

    Pipes in the segment (1):
      P1

    Close every valve that's listed to close before you open any.
    If you plan again, close any valve you opened that the new plan doesn't list to open.

    """
}

test "the valves that may be left open come after every list of customers" {
  plan = Plan {
    leak: "P1",
    segment: Segment { pipes: ["P1"], junctions: [], stuck_valves: [] },
    outcome: :isolated(Shutdown {
      close: [],
      leave_open: some(["Mühlweg 2", "V1"]),
      open: some([]),
      losing_supply: [],
      back_fed: some([]),
      already_dry: ["mill"],
    }),
  }

  expect text(plan) == """
    The leak in pipe P1 can be isolated.

    Valves to close: none

    Valves to open: none

    Customers who lose supply: none

    Customers kept in supply by back-feed: none

    Customers who already had no supply (1):
      mill

    Valves that may be left open (2):
      Mühlweg 2
      V1

    Pipes in the segment (1):
      P1

    """
}
