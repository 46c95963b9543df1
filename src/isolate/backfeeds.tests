// The command with --backfeed, and the warnings that go with opening a valve.

import server/scenarios { CommandResult }
import ./main { edited, hill, replaced, run_on, summary, with_v3_closed }

test "a back-feed is printed with the plan" with scenarios {
  stdout = """
    The leak in pipe lane can be isolated.

    Valves to close (2):
      V7
      V8

    Valves to open (1):
      T1

    Customers who lose supply: none

    Customers kept in supply by back-feed (1):
      farm

    Pipes in the segment (1):
      lane

    Close every valve that's listed to close before you open any.
    If you plan again, close any valve you opened that the new plan doesn't list to open.

    """
  as_json = `{"leak":"lane","segment":{"pipes":["lane"],"junctions":["E"],"stuck_valves":[]},`
    + `"outcome":{"status":"isolated","close":["V7","V8"],"open":["T1"],"losing_supply":[],`
    + `"back_fed":["farm"],"already_dry":[]}}`
  expect run_on(hill, "lane --backfeed") == CommandResult { stdout }
  expect run_on(hill, "lane --backfeed --json") == CommandResult { stdout: "{as_json}\n" }
}

test "neither of a back-feed's lists appears unless it's asked for" with scenarios {
  stdout = """
    The leak in pipe lane can be isolated.

    Valves to close (2):
      V7
      V8

    Customers who lose supply (1):
      farm

    Pipes in the segment (1):
      lane

    """
  as_json = `{"leak":"lane","segment":{"pipes":["lane"],"junctions":["E"],"stuck_valves":[]},`
    + `"outcome":{"status":"isolated","close":["V7","V8"],"losing_supply":["farm"],`
    + `"already_dry":[]}}`
  expect run_on(hill, "lane") == CommandResult { stdout }
  expect run_on(hill, "lane --json") == CommandResult { stdout: "{as_json}\n" }
}

test "a valve on the segment's edge isn't opened, and the empty lists say none" with scenarios {
  stdout = """
    The leak in pipe lane can be isolated.

    Valves to close (1):
      V7

    Valves to open: none

    Customers who lose supply (1):
      farm

    Customers kept in supply by back-feed: none

    Pipes in the segment (2):
      lane
      track

    Stuck valves in the segment (1):
      V8

    """
  expect run_on(hill, "lane --stuck V8 --backfeed") == CommandResult { stdout }
}

test "a valve that's locked or kept closed isn't opened, unless it's stuck" with scenarios {
  locked = replaced(hill, `"closed"`, `"locked_closed"`)
  expect summary(hill, "lane --keep-closed T1 --backfeed") == "close V7 V8, lose farm"
  expect summary(locked, "lane --backfeed") == "close V7 V8, lose farm"
  expect summary(locked, "lane --keep-closed T1 --backfeed") == "close V7 V8, lose farm"
  expect summary(locked, "lane --stuck T1 --backfeed") == "close V7 V8"
}

test "a tie that's closed at both ends is dry, so isn't used" with scenarios {
  both_ends = edited(hill, [
    (`"closed"}`, `"closed"}, {"id": "T2", "pipe": "link", "junction": "G", "state": "closed"}`),
    (`["F"]}`, `["F"]}, {"id": "barn", "pipes": ["link"]}`),
  ])

  expect summary(both_ends, "lane --backfeed") == "close V7 V8, lose farm, dry barn"
}

test "a feed may take two valves in a row, but only if someone needs both" with scenarios {
  v3_closed = with_v3_closed(hill)
  no_bakery = edited(v3_closed, [
    (`{"id": "bakery", "pipes": ["north"]},`, ""),
    (`["north", "west"]`, `["north", "south"]`),
  ])

  expect summary(v3_closed, "west --stuck V4 --backfeed")
    == "close V1 V2 V5, open V3 T1, back-feed bakery clinic school farm"
  expect summary(v3_closed, "west --stuck V4 --keep-closed V3 --backfeed")
    == "close V1 V2 V5, open T1, lose bakery clinic, back-feed school farm"
  expect summary(no_bakery, "west --stuck V4 --backfeed")
    == "close V1 V2 V5, open T1, back-feed clinic school farm"
}

test "one of two feeds is opened, and the other if that one won't open" with scenarios {
  spur = edited(hill, [
    (`"to": "G"}`, `"to": "G"}, {"id": "spur", "from": "E", "to": "G"}`),
    (`"closed"}`, `"closed"}, {"id": "T2", "pipe": "spur", "junction": "E", "state": "closed"}`),
  ])

  by_t1 = "close V3 V6 V7, open T1, lose school, back-feed farm"
  by_t2 = "close V3 V6 V7, open T2, lose school, back-feed farm"
  expect [by_t1, by_t2].has(summary(spur, "south --backfeed"))
  expect summary(spur, "south --keep-closed T1 --backfeed") == by_t2
  expect summary(spur, "south --keep-closed T2 --backfeed") == by_t1
  expect summary(spur, "south --keep-closed T1 --keep-closed T2 --backfeed")
    == "close V3 V6 V7, lose school farm"
}

test "--backfeed doesn't change a leak that can't be isolated" with scenarios {
  expect run_on(hill, "trunk --backfeed").exit_code == 1
  expect run_on(hill, "trunk --backfeed") == run_on(hill, "trunk")
  expect run_on(hill, "trunk --backfeed --json") == run_on(hill, "trunk --json")
}

const during: [u8] = embed "../../examples/during.json"

test "a second job keeps the first trench dry once its valves are described" with scenarios {
  expect during == replaced(hill, `"state": "open"`, `"state": "closed"`)
  expect summary(hill, "track --backfeed") == "close V8, lose farm"
  expect summary(hill, "south --backfeed") == "close V3 V6 V7, open T1, lose school, back-feed farm"
  expect summary(during, "south --backfeed") == "close V3 V6 V7, lose school, dry farm"
}

const warnings = """
  Close every valve that's listed to close before you open any.
  If you plan again, close any valve you opened that the new plan doesn't list to open.

  """

test "a plan that opens a valve ends with the warnings, after every list" with scenarios {
  v3_closed = with_v3_closed(hill)
  expect run_on(hill, "lane --backfeed --skip-dead-ends").stdout
    .ends_with("\nPipes in the segment (1):\n  lane\n\n{warnings}")
  expect summary(v3_closed, "lane --stuck V3 --backfeed") == "close V7 V8, open T1, back-feed farm"
  expect run_on(v3_closed, "lane --backfeed --stuck V3").stdout
    .ends_with("\nValves on record as closed, now taken as stuck OPEN (1):\n  V3\n\n{warnings}")
}

test "a plan that opens no valve has no warnings, and nor has any JSON" with scenarios {
  for arguments in [
    "lane",
    "lane --skip-dead-ends",
    "lane --backfeed --stuck V8",
    "lane --backfeed --json",
    "lane --backfeed --skip-dead-ends --json",
  ] {
    run = run_on(hill, arguments)
    expect run.exit_code == 0
    for warning in warnings.lines() { expect not run.stdout.contains(warning) }
  }
}
