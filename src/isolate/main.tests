import json
import server/scenarios { CommandResult, run_command, start_command }

const village: [u8] = embed "../../examples/village.json"
const hill: [u8] = embed "../../examples/hill.json"

// Runs the command on a machine of its own, whose one file is this network, named "network".
fn run_line(network: [u8], line: Str) -> CommandResult {
  var outcome = CommandResult {}
  scenarios.run(main, autostart: false, files: [("network", network)], () => {
    outcome = run_command(line)
  })

  outcome
}

fn run_on(network: [u8], arguments: Str) -> CommandResult {
  run_line(network, "network {arguments}")
}

// Every edit goes through here, since one that matched nothing would leave a test checking nothing.
fn replaced(network: [u8], from: [u8], to: [u8]) -> List<u8> {
  expect network.contains(from)
  network.replace(from, to)
}

fn edited(network: [u8], changes: [(Str, Str)]) -> List<u8> {
  var changed = copy network
  for (from, to) in changes { changed = replaced(changed, from, to) }
  changed
}

// Changes a name wherever it's mentioned. The new name is written as in JSON.
fn renamed(network: [u8], from: Str, to: [u8]) -> List<u8> {
  replaced(network, "\"{from}\"", concat([`"`, to, `"`]))
}

fn with_v3_closed(network: [u8]) -> List<u8> {
  replaced(network, `"north", "junction": "C"`, `"north", "junction": "C", "state": "closed"`)
}

// Plans a shutdown, and sums up each of its lists that isn't empty.
fn summary(network: [u8], arguments: Str) -> Text {
  run = run_on(network, "--json {arguments}")
  expect run.exit_code == 0
  :isolated(shutdown) = json.decode<Plan>(run.stdout).outcome else panic("it exited with 0")
  expect (shutdown.open is not none) == arguments.contains("--backfeed")
  expect (shutdown.back_fed is not none) == arguments.contains("--backfeed")
  expect (shutdown.leave_open is not none) == arguments.contains("--skip-dead-ends")

  lists: List<(Str, List<Text>)> = [
    ("close", shutdown.close),
    ("leave", shutdown.leave_open else []),
    ("open", shutdown.open else []),
    ("lose", shutdown.losing_supply),
    ("back-feed", shutdown.back_fed else []),
    ("dry", shutdown.already_dry),
  ]

  lists
    .filter(((_, names)) => not names.is_empty())
    .map(((label, names)) => "{label} {names.join(" ")}")
    .join(", ")
}

fn refused(message: Str) -> CommandResult {
  CommandResult { exit_code: 2, stderr: "isolate: {message}\n" }
}

test "a plan works around a stuck valve" with scenarios {
  stdout = """
    The leak in pipe north can be isolated.

    Valves to close (3):
      V2
      V6
      V7

    Customers who lose supply (3):
      bakery
      school
      farm

    Pipes in the segment (2):
      north
      south

    Stuck valves in the segment (1):
      V3

    """
  expect run_on(village, "north --stuck V3") == CommandResult { stdout }
}

test "a leak that can't be isolated exits with 1" with scenarios {
  stdout = """
    The leak in pipe north CANNOT be isolated.

    Sources that no working valve shuts off (1):
      reservoir

    Pipes in the segment (2):
      trunk
      north

    Stuck valves in the segment (2):
      V1
      V2

    """
  expect run_on(village, "north -s V2 -s V1") == CommandResult { exit_code: 1, stdout }
}

test "either outcome can be printed as JSON" with scenarios {
  isolated = `{"leak":"north","segment":{"pipes":["north"],"junctions":[],"stuck_valves":[]},`
    + `"outcome":{"status":"isolated","close":["V2","V3"],"losing_supply":["bakery"],`
    + `"already_dry":[]}}`
  impossible = `{"leak":"trunk","segment":{"pipes":["trunk"],"junctions":["A"],"stuck_valves":[]},`
    + `"outcome":{"status":"impossible","sources":["reservoir"]}}`
  expect run_on(village, "north --json") == CommandResult { stdout: "{isolated}\n" }
  expect run_on(village, "trunk --json") == CommandResult { exit_code: 1, stdout: "{impossible}\n" }
}

test "bad input exits with 2, and prints no plan" with scenarios {
  expect run_on(village, "nroth") == refused(`there's no pipe named "nroth"`)
  expect run_on(village, "north --stuck v3") == refused(`there's no valve named "v3"`)
  expect run_line(village, "town north") == refused(`"town": no such file or folder`)
  expect run_on(village, "").exit_code == 2

  expect run_on(replaced(village, `"to": "F"`, `"to": "G"`), "north")
    == refused(`pipe "track": there's no junction named "G"`)
  expect run_on(replaced(village, "state", "status"), "north")
    == refused(`"valves[7]": line 19: the name at column 52 isn't allowed here`)
}

test "a plan that can't be printed exits with 3" with scenarios {
  scenarios.run(main, autostart: false, files: [("network", village)], () => {
    process = start_command("network north")
    process.close_output()
    expect process.wait_for_exit(1m) == 3
  })
}

test "a valve can't pass for another by a trailing space" with scenarios {
  expect run_on(renamed(village, "V3", "V8 "), "north --stuck V8")
    == refused(`valve "V8 ": its name has U+0020 where a crew can't see it`)
}

test "a valve with an empty name is refused" with scenarios {
  expect run_on(renamed(village, "V3", ""), "north") == refused(`valve "": its name is empty`)
}

test "a hidden character is refused far from the leak, and with --json too" with scenarios {
  expect run_on(renamed(village, "V8", `V\u200b8`), "north --json")
    == refused("valve \"V\u{200b}8\": its name has U+200B where a crew can't see it")
}

test "a pipe's name can't hide a character either" with scenarios {
  expect run_on(renamed(village, "track", `farm\u00a0track`), "north")
    == refused("pipe \"farm\u{a0}track\": its name has U+00A0 where a crew can't see it")
  expect run_on(renamed(village, "track", " track"), "north")
    == refused(`pipe " track": its name has U+0020 where a crew can't see it`)
}

test "a refusal blames the first hidden character" with scenarios {
  expect run_on(renamed(village, "V2", `V\u00072 `), "north")
    == refused(`valve "V\x072 ": its name has U+0007 where a crew can't see it`)
}

test "a name may have accents and inner spaces, and its case matters" with scenarios {
  stdout = """
    The leak in pipe north can be isolated.

    Valves to close (3):
      Mühlweg 2
      V6
      V7

    Customers who lose supply (3):
      bakery
      school
      farm

    Pipes in the segment (2):
      north
      south

    Stuck valves in the segment (1):
      mühlweg 2

    """
  network = renamed(renamed(village, "V2", "Mühlweg 2"), "V3", "mühlweg 2")
  expect run_on(network, `north --stuck "mühlweg 2"`) == CommandResult { stdout }
}

test "an untidy customer, junction or source doesn't hold up a plan" with scenarios {
  plan = `{"leak":"north","segment":{"pipes":["north"],"junctions":[],"stuck_valves":[]},`
    + `"outcome":{"status":"isolated","close":["V2","V3"],"losing_supply":["bakery "],`
    + `"already_dry":[]}}`
  network = renamed(renamed(renamed(village, "bakery", "bakery "), "C", `C\t`), "reservoir", "")
  expect run_on(network, "north --json") == CommandResult { stdout: "{plan}\n" }
}

test "--keep-closed is checked, and by itself changes nothing" with scenarios {
  expect run_on(hill, "lane --keep-closed T1 --keep-closed T1") == run_on(hill, "lane")
  expect run_on(hill, "lane --keep-closed V2") == refused(`valve "V2": it isn't closed`)
  expect run_on(hill, "trunk --keep-closed V2") == refused(`valve "V2": it isn't closed`)
  expect run_on(hill, "lane --keep-closed V9") == refused(`there's no valve named "V9"`)
  for both in ["--keep-closed T1 --stuck T1", "--stuck T1 --keep-closed T1"] {
    expect run_on(hill, "lane {both}") == refused(`valve "T1": it isn't closed`)
  }
}

test "a back-feed is printed with the plan" with scenarios {
  stdout = """
    The leak in pipe lane can be isolated.

    Valves to close (2):
      V7
      V8

    Valves to open (1):
      T1

    Customers who lose supply: none

    Customers kept in supply by back-feed (1):
      farm

    Pipes in the segment (1):
      lane

    Close every valve that's listed to close before you open any.
    If you plan again, close any valve you opened that the new plan doesn't list to open.

    """
  as_json = `{"leak":"lane","segment":{"pipes":["lane"],"junctions":["E"],"stuck_valves":[]},`
    + `"outcome":{"status":"isolated","close":["V7","V8"],"open":["T1"],"losing_supply":[],`
    + `"back_fed":["farm"],"already_dry":[]}}`
  expect run_on(hill, "lane --backfeed") == CommandResult { stdout }
  expect run_on(hill, "lane --backfeed --json") == CommandResult { stdout: "{as_json}\n" }
}

test "neither of a back-feed's lists appears unless it's asked for" with scenarios {
  stdout = """
    The leak in pipe lane can be isolated.

    Valves to close (2):
      V7
      V8

    Customers who lose supply (1):
      farm

    Pipes in the segment (1):
      lane

    """
  as_json = `{"leak":"lane","segment":{"pipes":["lane"],"junctions":["E"],"stuck_valves":[]},`
    + `"outcome":{"status":"isolated","close":["V7","V8"],"losing_supply":["farm"],`
    + `"already_dry":[]}}`
  expect run_on(hill, "lane") == CommandResult { stdout }
  expect run_on(hill, "lane --json") == CommandResult { stdout: "{as_json}\n" }
}

test "a valve on the segment's edge isn't opened, and the empty lists say none" with scenarios {
  stdout = """
    The leak in pipe lane can be isolated.

    Valves to close (1):
      V7

    Valves to open: none

    Customers who lose supply (1):
      farm

    Customers kept in supply by back-feed: none

    Pipes in the segment (2):
      lane
      track

    Stuck valves in the segment (1):
      V8

    """
  expect run_on(hill, "lane --stuck V8 --backfeed") == CommandResult { stdout }
}

test "a valve that's locked or kept closed isn't opened, unless it's stuck" with scenarios {
  locked = replaced(hill, `"closed"`, `"locked_closed"`)
  expect summary(hill, "lane --keep-closed T1 --backfeed") == "close V7 V8, lose farm"
  expect summary(locked, "lane --backfeed") == "close V7 V8, lose farm"
  expect summary(locked, "lane --keep-closed T1 --backfeed") == "close V7 V8, lose farm"
  expect summary(locked, "lane --stuck T1 --backfeed") == "close V7 V8"
}

test "a tie that's closed at both ends is dry, so isn't used" with scenarios {
  both_ends = edited(hill, [
    (`"closed"}`, `"closed"}, {"id": "T2", "pipe": "link", "junction": "G", "state": "closed"}`),
    (`["F"]}`, `["F"]}, {"id": "barn", "pipes": ["link"]}`),
  ])

  expect summary(both_ends, "lane --backfeed") == "close V7 V8, lose farm, dry barn"
}

test "a feed may take two valves in a row, but only if someone needs both" with scenarios {
  v3_closed = with_v3_closed(hill)
  no_bakery = edited(v3_closed, [
    (`{"id": "bakery", "pipes": ["north"]},`, ""),
    (`["north", "west"]`, `["north", "south"]`),
  ])

  expect summary(v3_closed, "west --stuck V4 --backfeed")
    == "close V1 V2 V5, open V3 T1, back-feed bakery clinic school farm"
  expect summary(v3_closed, "west --stuck V4 --keep-closed V3 --backfeed")
    == "close V1 V2 V5, open T1, lose bakery clinic, back-feed school farm"
  expect summary(no_bakery, "west --stuck V4 --backfeed")
    == "close V1 V2 V5, open T1, back-feed clinic school farm"
}

test "one of two feeds is opened, and the other if that one won't open" with scenarios {
  spur = edited(hill, [
    (`"to": "G"}`, `"to": "G"}, {"id": "spur", "from": "E", "to": "G"}`),
    (`"closed"}`, `"closed"}, {"id": "T2", "pipe": "spur", "junction": "E", "state": "closed"}`),
  ])

  by_t1 = "close V3 V6 V7, open T1, lose school, back-feed farm"
  by_t2 = "close V3 V6 V7, open T2, lose school, back-feed farm"
  expect [by_t1, by_t2].has(summary(spur, "south --backfeed"))
  expect summary(spur, "south --keep-closed T1 --backfeed") == by_t2
  expect summary(spur, "south --keep-closed T2 --backfeed") == by_t1
  expect summary(spur, "south --keep-closed T1 --keep-closed T2 --backfeed")
    == "close V3 V6 V7, lose school farm"
}

test "--backfeed doesn't change a refusal, or a leak that can't be isolated" with scenarios {
  expect run_on(hill, "lane --backfeed --keep-closed T1 --stuck T1")
    == refused(`valve "T1": it isn't closed`)
  expect run_on(hill, "lane --backfeed --keep-closed V9") == refused(`there's no valve named "V9"`)
  expect run_on(hill, "trunk --backfeed").exit_code == 1
  expect run_on(hill, "trunk --backfeed") == run_on(hill, "trunk")
  expect run_on(hill, "trunk --backfeed --json") == run_on(hill, "trunk --json")
}

test "a valve on a dead end moves to its own list, but only if that's asked for" with scenarios {
  skipping = """
    The leak in pipe lane can be isolated.

    Valves to close (1):
      V7

    Customers who lose supply (1):
      farm

    Valves that may be left open (1):
      V8

    Pipes in the segment (1):
      lane

    """
  as_json = `{"leak":"lane","segment":{"pipes":["lane"],"junctions":["E"],"stuck_valves":[]},`
    + `"outcome":{"status":"isolated","close":["V7"],"leave_open":["V8"],`
    + `"losing_supply":["farm"],"already_dry":[]}}`
    + "\n"
  expect run_on(village, "lane --skip-dead-ends") == CommandResult { stdout: skipping }
  expect run_on(village, "lane --skip-dead-ends --json") == CommandResult { stdout: as_json }

  expect run_on(village, "lane").stdout
    == skipping
      .replace("Valves that may be left open (1):\n  V8\n\n", "")
      .replace("(1):\n  V7", "(2):\n  V7\n  V8")
  expect run_on(village, "lane --json").stdout
    == as_json.replace(`["V7"],"leave_open":["V8"]`, `["V7","V8"]`)
}

test "no valve is left open where the ring brings water to both" with scenarios {
  expect summary(village, "north --skip-dead-ends") == "close V2 V3, lose bakery"
  expect run_on(village, "north --skip-dead-ends").stdout
    .contains("\nValves that may be left open: none\n")
  expect run_on(village, "north --skip-dead-ends --json").stdout.contains(`"leave_open":[]`)
}

test "a dead end may lie beyond a stuck valve, or behind several valves" with scenarios {
  expect summary(village, "north --stuck V3 --skip-dead-ends")
    == "close V2 V6, leave V7, lose bakery school farm"
  expect summary(village, "west --stuck V4 --skip-dead-ends")
    == "close V1, leave V2 V5, lose bakery clinic school farm"
}

test "what has a source of its own isn't a dead end" with scenarios {
  well = replaced(village, `"junction": "A"}`, `"junction": "A"}, {"id": "well", "junction": "F"}`)
  expect summary(well, "lane --skip-dead-ends") == "close V7 V8"
  expect summary(well, "west --stuck V4 --skip-dead-ends") == "close V1 V2 V5"
}

test "a main that no source feeds has no valve to close" with scenarios {
  old_main = edited(village, [
    (`"E", "F"]`, `"E", "F", "X", "Y", "Z"]`),
    (`"to": "F"}`, `"to": "F"}, {"id": "old", "from": "X", "to": "Y"}`),
    (`"to": "Y"}`, `"to": "Y"}, {"id": "stub", "from": "Y", "to": "Z"}`),
    (`"open"}`, `"open"}, {"id": "V9", "pipe": "stub", "junction": "Y"}`),
  ])

  expect summary(old_main, "old --skip-dead-ends") == "leave V9"
  expect run_on(old_main, "old --skip-dead-ends").stdout.contains("\nValves to close: none\n")
}

test "--skip-dead-ends doesn't change a leak that can't be isolated" with scenarios {
  for arguments in ["trunk", "trunk --json"] {
    expect run_on(village, "{arguments} --skip-dead-ends").exit_code == 1
    expect run_on(village, "{arguments} --skip-dead-ends") == run_on(village, arguments)
  }
}

test "a valve isn't left open if a back-feed would reach the leak through it" with scenarios {
  expect summary(hill, "lane --skip-dead-ends") == "close V7, leave V8, lose farm"
  expect summary(hill, "lane --backfeed --skip-dead-ends") == "close V7 V8, open T1, back-feed farm"
}

test "a dead end that the back-feed doesn't use is still skipped" with scenarios {
  farm_on_lane = replaced(hill, `"junctions": ["F"]`, `"pipes": ["lane"]`)
  expect summary(hill, "lane --backfeed --keep-closed T1 --skip-dead-ends")
    == "close V7, leave V8, lose farm"
  expect summary(farm_on_lane, "lane --backfeed --skip-dead-ends")
    == "close V7, leave V8, lose farm"
}

const overridden_heading = "Valves on record as closed, now taken as stuck OPEN"

test "a plan shows a closed valve that it takes as stuck open" with scenarios {
  stdout = """
    The leak in pipe lane can be isolated.

    Valves to close (2):
      V7
      V8

    Valves to open: none

    Customers who lose supply: none

    Customers kept in supply by back-feed: none

    Pipes in the segment (1):
      lane

    Valves on record as closed, now taken as stuck OPEN (1):
      T1

    """
  as_json = `{"leak":"lane","overridden":["T1"],`
    + `"segment":{"pipes":["lane"],"junctions":["E"],"stuck_valves":[]},`
    + `"outcome":{"status":"isolated","close":["V7","V8"],"open":[],"losing_supply":[],`
    + `"back_fed":[],"already_dry":[]}}`
  expect run_on(hill, "lane --backfeed --stuck T1") == CommandResult { stdout }
  expect run_on(hill, "lane --backfeed --stuck T1 --json")
    == CommandResult { stdout: "{as_json}\n" }
  expect run_on(hill, "lane --stuck T1").stdout.ends_with("\n\n{overridden_heading} (1):\n  T1\n")
}

test "an overridden valve is shown even if the leak can't be isolated" with scenarios {
  stdout = """
    The leak in pipe track CANNOT be isolated.

    Sources that no working valve shuts off (1):
      tower

    Pipes in the segment (2):
      track
      link

    Stuck valves in the segment (1):
      T1

    Valves on record as closed, now taken as stuck OPEN (1):
      T1

    """
  expect run_on(hill, "track --stuck T1") == CommandResult { exit_code: 1, stdout }
}

test "each overridden valve is shown once, in the description's order" with scenarios {
  network = with_v3_closed(replaced(hill, `"closed"`, `"locked_closed"`))
  stdout = """
    The leak in pipe west can be isolated.

    Valves to close (2):
      V4
      V6

    Customers who lose supply: none

    Pipes in the segment (1):
      west

    Stuck valves in the segment (1):
      V5

    Valves on record as closed, now taken as stuck OPEN (2):
      V3
      T1

    """
  expect run_on(network, "west --stuck T1 --stuck V3 --stuck T1 --stuck V5")
    == CommandResult { stdout }
}

test "a report that overrides no record of closed adds no list" with scenarios {
  t1_stuck = replaced(hill, `"closed"`, `"stuck_open"`)
  for format in ["", " --json"] {
    for run in [
      run_on(hill, "north --stuck V3{format}"),
      run_on(hill, "lane --backfeed --keep-closed T1{format}"),
      run_on(t1_stuck, "lane --stuck T1{format}"),
    ] {
      expect run.exit_code == 0
      expect not run.stdout.contains(overridden_heading) and not run.stdout.contains("overridden")
    }
  }
}

const warnings = """
  Close every valve that's listed to close before you open any.
  If you plan again, close any valve you opened that the new plan doesn't list to open.

  """

test "a plan that opens a valve ends with the warnings, after every list" with scenarios {
  v3_closed = with_v3_closed(hill)
  expect run_on(hill, "lane --backfeed --skip-dead-ends").stdout
    .ends_with("\nPipes in the segment (1):\n  lane\n\n{warnings}")
  expect summary(v3_closed, "lane --stuck V3 --backfeed") == "close V7 V8, open T1, back-feed farm"
  expect run_on(v3_closed, "lane --backfeed --stuck V3").stdout
    .ends_with("\n{overridden_heading} (1):\n  V3\n\n{warnings}")
}

test "a plan that opens no valve has no warnings, and nor has any JSON" with scenarios {
  for arguments in [
    "lane",
    "lane --skip-dead-ends",
    "lane --backfeed --stuck V8",
    "lane --backfeed --json",
    "lane --backfeed --skip-dead-ends --json",
  ] {
    run = run_on(hill, arguments)
    expect run.exit_code == 0
    for warning in warnings.lines() { expect not run.stdout.contains(warning) }
  }
}

test "half of a surrogate pair is refused, at its backslash" with scenarios {
  in_farm = `"customers[3].id": has half of a surrogate pair at line 28`
  expect run_on(renamed(village, "farm", `farm \ud83d`), "north") == refused("{in_farm}, column 18")
  expect run_on(renamed(village, "farm", `Mühle \ud83d`), "north")
    == refused("{in_farm}, column 19")
  expect run_on(renamed(village, "reservoir", `\udc04`), "north")
    == refused(`"sources[0].id": has half of a surrogate pair at line 22, column 13`)
}

test "a whole pair is accepted, and so is what only looks like half of one" with scenarios {
  for name in [`farm \ud83d\udc04`, `farm \\ud83d`] {
    expect run_on(renamed(village, "farm", name), "north") == run_on(village, "north")
  }
}

test "text that isn't UTF-8 is refused, at the first byte that's amiss" with scenarios {
  not_utf8 = "must be JSON in UTF-8, but has a byte that isn't part of a whole character at"
  expect run_on(renamed(village, "farm", concat(["caf", [u8(0xe9)]])), "north")
    == refused("{not_utf8} line 28, column 16")
  expect run_on(renamed(village, "farm", concat(["farm ", [u8(0xf0), 0x9f]])), "north")
    == refused("{not_utf8} line 28, column 18")

  utf16 = concat([[u8(0xff), 0xfe], village.flat_map(byte => [byte, 0])])
  expect run_on(utf16, "north") == refused("{not_utf8} line 1, column 1")
}

test "a second job keeps the first trench dry once its valves are described" with scenarios {
  v8_closed = replaced(hill, `"state": "open"`, `"state": "closed"`)
  expect summary(hill, "track --backfeed") == "close V8, lose farm"
  expect summary(hill, "south --backfeed") == "close V3 V6 V7, open T1, lose school, back-feed farm"
  expect summary(v8_closed, "south --backfeed") == "close V3 V6 V7, lose school, dry farm"
}
