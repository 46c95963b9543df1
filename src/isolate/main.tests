// Runs the command for the tests in this folder, and tests its main job.

import json
import server/scenarios { CommandResult, run_command, start_command }

pub const village: [u8] = embed "../../examples/village.json"
pub const hill: [u8] = embed "../../examples/hill.json"

// Runs the command on a machine of its own, whose one file is this network, named "network".
pub fn run_line(network: [u8], line: Str) -> CommandResult {
  var outcome = CommandResult {}
  scenarios.run(main, autostart: false, files: [("network", network)], () => {
    outcome = run_command(line)
  })

  outcome
}

pub fn run_on(network: [u8], arguments: Str) -> CommandResult {
  run_line(network, "network {arguments}")
}

// Every edit goes through here, since one that matched nothing would leave a test checking nothing.
pub fn replaced(network: [u8], from: [u8], to: [u8]) -> List<u8> {
  expect network.contains(from)
  network.replace(from, to)
}

pub fn edited(network: [u8], changes: [(Str, Str)]) -> List<u8> {
  var changed = copy network
  for (from, to) in changes { changed = replaced(changed, from, to) }
  changed
}

// Changes a name wherever it's mentioned. The new name is written as in JSON.
pub fn renamed(network: [u8], from: Str, to: [u8]) -> List<u8> {
  replaced(network, "\"{from}\"", concat([`"`, to, `"`]))
}

pub fn with_v3_closed(network: [u8]) -> List<u8> {
  replaced(network, `"north", "junction": "C"`, `"north", "junction": "C", "state": "closed"`)
}

// Plans a shutdown, and sums up each of its lists that isn't empty.
pub fn summary(network: [u8], arguments: Str) -> Text {
  run = run_on(network, "--json {arguments}")
  expect run.exit_code == 0
  :isolated(shutdown) = json.decode<Plan>(run.stdout).outcome else panic("it exited with 0")
  expect (shutdown.open is not none) == arguments.contains("--backfeed")
  expect (shutdown.back_fed is not none) == arguments.contains("--backfeed")
  expect (shutdown.leave_open is not none) == arguments.contains("--skip-dead-ends")

  lists: List<(Str, List<Text>)> = [
    ("close", shutdown.close),
    ("leave", shutdown.leave_open else []),
    ("open", shutdown.open else []),
    ("lose", shutdown.losing_supply),
    ("back-feed", shutdown.back_fed else []),
    ("dry", shutdown.already_dry),
  ]

  lists
    .filter(((_, names)) => not names.is_empty())
    .map(((label, names)) => "{label} {names.join(" ")}")
    .join(", ")
}

test "a plan works around a stuck valve" with scenarios {
  stdout = """
    The leak in pipe north can be isolated.

    Valves to close (3):
      V2
      V6
      V7

    Customers who lose supply (3):
      bakery
      school
      farm

    Pipes in the segment (2):
      north
      south

    Stuck valves in the segment (1):
      V3

    """
  expect run_on(village, "north --stuck V3") == CommandResult { stdout }
}

test "a leak that can't be isolated exits with 1" with scenarios {
  stdout = """
    The leak in pipe north CANNOT be isolated.

    Sources that no working valve shuts off (1):
      reservoir

    Pipes in the segment (2):
      trunk
      north

    Stuck valves in the segment (2):
      V1
      V2

    """
  expect run_on(village, "north -s V2 -s V1") == CommandResult { exit_code: 1, stdout }
}

test "either outcome can be printed as JSON" with scenarios {
  isolated = `{"leak":"north","segment":{"pipes":["north"],"junctions":[],"stuck_valves":[]},`
    + `"outcome":{"status":"isolated","close":["V2","V3"],"losing_supply":["bakery"],`
    + `"already_dry":[]}}`
  impossible = `{"leak":"trunk","segment":{"pipes":["trunk"],"junctions":["A"],"stuck_valves":[]},`
    + `"outcome":{"status":"impossible","sources":["reservoir"]}}`
  expect run_on(village, "north --json") == CommandResult { stdout: "{isolated}\n" }
  expect run_on(village, "trunk --json") == CommandResult { exit_code: 1, stdout: "{impossible}\n" }
}

test "one page has every list that a shutdown can have" with scenarios {
  network = edited(with_v3_closed(hill), [
    (`"F", "G"]`, `"F", "G", "X", "Y"]`),
    (`"to": "G"}`, `"to": "G"}, {"id": "spur", "from": "E", "to": "X"}`),
    (`"to": "X"}`, `"to": "X"}, {"id": "old", "from": "X", "to": "Y"}`),
    (`"F", "state": "closed"}`, `"F", "state": "closed"}, {"id": "V9", "pipe": "spur"}`),
    (`"pipe": "spur"}`, `"pipe": "spur", "junction": "E"}, {"id": "V10", "pipe": "old"}`),
    (`"pipe": "old"}`, `"pipe": "old", "junction": "X", "state": "closed"}`),
    (`["F"]}`, `["F"]}, {"id": "inn", "pipes": ["spur"]}, {"id": "mill", "pipes": ["old"]}`),
  ])

  stdout = """
    The leak in pipe lane can be isolated.

    Valves to close (3):
      V2
      V6
      V8

    Valves to open (1):
      T1

    Customers who lose supply (3):
      bakery
      school
      inn

    Customers kept in supply by back-feed (1):
      farm

    Customers who already had no supply (1):
      mill

    Valves that may be left open (1):
      V9

    Pipes in the segment (3):
      north
      south
      lane

    Stuck valves in the segment (2):
      V3
      V7

    Valves on record as closed, now taken as stuck OPEN (1):
      V3

    Close every valve that's listed to close before you open any.
    If you plan again, close any valve you opened that the new plan doesn't list to open.

    """
  expect run_on(network, "lane --stuck V3 --stuck V7 --backfeed --skip-dead-ends")
    == CommandResult { stdout }
}

test "a name that begins with a dash can be given" with scenarios {
  stdout = """
    The leak in pipe -north can be isolated.

    Valves to close (3):
      V2
      V6
      V7

    Customers who lose supply (3):
      bakery
      school
      farm

    Pipes in the segment (2):
      -north
      south

    Stuck valves in the segment (1):
      -V3

    """
  network = renamed(renamed(village, "V3", "-V3"), "north", "-north")
  expect run_on(network, "--stuck=-V3 -- -north") == CommandResult { stdout }
}

test "a byte-order mark and CR LF make no difference" with scenarios {
  network = concat(["\u{feff}", replaced(village, "\n", "\r\n")])
  for arguments in ["north", "north --json"] {
    expect run_on(network, arguments) == CommandResult { stdout: run_on(village, arguments).stdout }
  }
}

test "a line break in a customer's name is replaced in print, and kept in the JSON" with scenarios {
  network = renamed(village, "bakery", `old\nbakery`)
  expect run_on(network, "north").stdout
    .contains("\n\nCustomers who lose supply (1):\n  old\u{fffd}bakery\n\n")
  expect run_on(network, "north --json").stdout.contains(`"losing_supply":["old\nbakery"]`)
}

test "a plan that can't be printed exits with 3" with scenarios {
  scenarios.run(main, autostart: false, files: [("network", village)], () => {
    process = start_command("network north")
    process.close_output()
    expect process.wait_for_exit(1m) == 3
  })
}
