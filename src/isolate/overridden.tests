// The list of valves that are on record as closed, and have been reported stuck.

import server/scenarios { CommandResult }
import ./main { hill, replaced, run_on, with_v3_closed }

const overridden_heading = "Valves on record as closed, now taken as stuck OPEN"

test "a plan shows a closed valve that it takes as stuck open" with scenarios {
  stdout = """
    The leak in pipe lane can be isolated.

    Valves to close (2):
      V7
      V8

    Valves to open: none

    Customers who lose supply: none

    Customers kept in supply by back-feed: none

    Pipes in the segment (1):
      lane

    Valves on record as closed, now taken as stuck OPEN (1):
      T1

    """
  as_json = `{"leak":"lane","overridden":["T1"],`
    + `"segment":{"pipes":["lane"],"junctions":["E"],"stuck_valves":[]},`
    + `"outcome":{"status":"isolated","close":["V7","V8"],"open":[],"losing_supply":[],`
    + `"back_fed":[],"already_dry":[]}}`
  expect run_on(hill, "lane --backfeed --stuck T1") == CommandResult { stdout }
  expect run_on(hill, "lane --backfeed --stuck T1 --json")
    == CommandResult { stdout: "{as_json}\n" }
  expect run_on(hill, "lane --stuck T1").stdout.ends_with("\n\n{overridden_heading} (1):\n  T1\n")
}

test "an overridden valve is shown even if the leak can't be isolated" with scenarios {
  stdout = """
    The leak in pipe track CANNOT be isolated.

    Sources that no working valve shuts off (1):
      tower

    Pipes in the segment (2):
      track
      link

    Stuck valves in the segment (1):
      T1

    Valves on record as closed, now taken as stuck OPEN (1):
      T1

    """
  expect run_on(hill, "track --stuck T1") == CommandResult { exit_code: 1, stdout }
}

test "each overridden valve is shown once, in the description's order" with scenarios {
  network = with_v3_closed(replaced(hill, `"closed"`, `"locked_closed"`))
  stdout = """
    The leak in pipe west can be isolated.

    Valves to close (2):
      V4
      V6

    Customers who lose supply: none

    Pipes in the segment (1):
      west

    Stuck valves in the segment (1):
      V5

    Valves on record as closed, now taken as stuck OPEN (2):
      V3
      T1

    """
  expect run_on(network, "west --stuck T1 --stuck V3 --stuck T1 --stuck V5")
    == CommandResult { stdout }
}

test "a report that overrides no record of closed adds no list" with scenarios {
  t1_stuck = replaced(hill, `"closed"`, `"stuck_open"`)
  for format in ["", " --json"] {
    for run in [
      run_on(hill, "north --stuck V3{format}"),
      run_on(hill, "lane --backfeed --keep-closed T1{format}"),
      run_on(t1_stuck, "lane --stuck T1{format}"),
    ] {
      expect run.exit_code == 0
      expect not run.stdout.contains(overridden_heading) and not run.stdout.contains("overridden")
    }
  }
}

test "a leak that can't be isolated has no warnings, and no lists for the options" with scenarios {
  stdout = """
    The leak in pipe lane CANNOT be isolated.

    Sources that no working valve shuts off (2):
      reservoir
      tower

    Pipes in the segment (6):
      trunk
      north
      south
      lane
      track
      link

    Stuck valves in the segment (6):
      V1
      V2
      V3
      V7
      V8
      T1

    Valves on record as closed, now taken as stuck OPEN (1):
      T1

    """
  stuck = "--stuck V1 --stuck V2 --stuck V3 --stuck V7 --stuck V8 --stuck T1"
  expect run_on(hill, "lane --backfeed --skip-dead-ends {stuck}")
    == CommandResult { exit_code: 1, stdout }
}
