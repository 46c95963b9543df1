// The command with --skip-dead-ends.

import server/scenarios { CommandResult }
import ./main { edited, hill, replaced, run_on, summary, village }

test "a valve on a dead end moves to its own list, but only if that's asked for" with scenarios {
  skipping = """
    The leak in pipe lane can be isolated.

    Valves to close (1):
      V7

    Customers who lose supply (1):
      farm

    Valves that may be left open (1):
      V8

    Pipes in the segment (1):
      lane

    """
  as_json = `{"leak":"lane","segment":{"pipes":["lane"],"junctions":["E"],"stuck_valves":[]},`
    + `"outcome":{"status":"isolated","close":["V7"],"leave_open":["V8"],`
    + `"losing_supply":["farm"],"already_dry":[]}}`
    + "\n"
  expect run_on(village, "lane --skip-dead-ends") == CommandResult { stdout: skipping }
  expect run_on(village, "lane --skip-dead-ends --json") == CommandResult { stdout: as_json }

  expect run_on(village, "lane").stdout
    == skipping
      .replace("Valves that may be left open (1):\n  V8\n\n", "")
      .replace("(1):\n  V7", "(2):\n  V7\n  V8")
  expect run_on(village, "lane --json").stdout
    == as_json.replace(`["V7"],"leave_open":["V8"]`, `["V7","V8"]`)
}

test "no valve is left open where the ring brings water to both" with scenarios {
  expect summary(village, "north --skip-dead-ends") == "close V2 V3, lose bakery"
  expect run_on(village, "north --skip-dead-ends").stdout
    .contains("\nValves that may be left open: none\n")
  expect run_on(village, "north --skip-dead-ends --json").stdout.contains(`"leave_open":[]`)
}

test "a dead end may lie beyond a stuck valve, or behind several valves" with scenarios {
  expect summary(village, "north --stuck V3 --skip-dead-ends")
    == "close V2 V6, leave V7, lose bakery school farm"
  expect summary(village, "west --stuck V4 --skip-dead-ends")
    == "close V1, leave V2 V5, lose bakery clinic school farm"
}

test "what has a source of its own isn't a dead end" with scenarios {
  well = replaced(village, `"junction": "A"}`, `"junction": "A"}, {"id": "well", "junction": "F"}`)
  expect summary(well, "lane --skip-dead-ends") == "close V7 V8"
  expect summary(well, "west --stuck V4 --skip-dead-ends") == "close V1 V2 V5"
}

test "a main that no source feeds has no valve to close" with scenarios {
  old_main = edited(village, [
    (`"E", "F"]`, `"E", "F", "X", "Y", "Z"]`),
    (`"to": "F"}`, `"to": "F"}, {"id": "old", "from": "X", "to": "Y"}`),
    (`"to": "Y"}`, `"to": "Y"}, {"id": "stub", "from": "Y", "to": "Z"}`),
    (`"open"}`, `"open"}, {"id": "V9", "pipe": "stub", "junction": "Y"}`),
  ])

  expect summary(old_main, "old --skip-dead-ends") == "leave V9"
  expect run_on(old_main, "old --skip-dead-ends").stdout.contains("\nValves to close: none\n")
}

test "--skip-dead-ends doesn't change a leak that can't be isolated" with scenarios {
  for arguments in ["trunk", "trunk --json"] {
    expect run_on(village, "{arguments} --skip-dead-ends").exit_code == 1
    expect run_on(village, "{arguments} --skip-dead-ends") == run_on(village, arguments)
  }
}

test "a valve isn't left open if a back-feed would reach the leak through it" with scenarios {
  expect summary(hill, "lane --skip-dead-ends") == "close V7, leave V8, lose farm"
  expect summary(hill, "lane --backfeed --skip-dead-ends") == "close V7 V8, open T1, back-feed farm"
}

test "a dead end that the back-feed doesn't use is still skipped" with scenarios {
  farm_on_lane = replaced(hill, `"junctions": ["F"]`, `"pipes": ["lane"]`)
  expect summary(hill, "lane --backfeed --keep-closed T1 --skip-dead-ends")
    == "close V7, leave V8, lose farm"
  expect summary(farm_on_lane, "lane --backfeed --skip-dead-ends")
    == "close V7, leave V8, lose farm"
}
