// Input that the command refuses, and input that only looks as if it should be.

import server/scenarios { CommandResult }
import ./main { hill, renamed, replaced, run_line, run_on, village }

fn refused(message: Str) -> CommandResult {
  CommandResult { exit_code: 2, stderr: "isolate: {message}\n" }
}

test "bad input exits with 2, and prints no plan" with scenarios {
  expect run_on(village, "nroth") == refused(`there's no pipe named "nroth"`)
  expect run_on(village, "north --stuck v3") == refused(`there's no valve named "v3"`)
  expect run_line(village, "town north") == refused(`"town": no such file or folder`)
  expect run_on(village, "").exit_code == 2

  expect run_on(replaced(village, `"to": "F"`, `"to": "G"`), "north")
    == refused(`pipe "track": there's no junction named "G"`)
  expect run_on(replaced(village, "state", "status"), "north")
    == refused(`"valves[7]": line 19: the name at column 52 isn't allowed here`)
}

test "a file that's empty, or has a repeated or null field, is refused" with scenarios {
  expect run_on("", "north") == refused("must be JSON, but is empty")
  twice = replaced(village, `"state": "open"`, `"state": "open", "state": "closed"`)
  expect run_on(twice, "north") == refused(`"valves[7].state": appears twice`)
  null = replaced(village, `"state": "open"`, `"state": null`)
  expect run_on(null, "north") == refused(`"valves[7].state": is null`)
}

test "of several bad names, --stuck comes first, then --keep-closed, then the leak" with scenarios {
  expect run_on(hill, "nroth --keep-closed V2 --stuck V9") == refused(`there's no valve named "V9"`)
  expect run_on(hill, "nroth --keep-closed V2") == refused(`valve "V2": it isn't closed`)
  expect run_on(hill, "nroth --keep-closed T1") == refused(`there's no pipe named "nroth"`)
}

test "--keep-closed is checked, and by itself changes nothing" with scenarios {
  expect run_on(hill, "lane --keep-closed T1 --keep-closed T1") == run_on(hill, "lane")
  expect run_on(hill, "lane --keep-closed V2") == refused(`valve "V2": it isn't closed`)
  expect run_on(hill, "trunk --keep-closed V2") == refused(`valve "V2": it isn't closed`)
  expect run_on(hill, "lane --keep-closed V9") == refused(`there's no valve named "V9"`)
  for both in ["--keep-closed T1 --stuck T1", "--stuck T1 --keep-closed T1"] {
    expect run_on(hill, "lane {both}") == refused(`valve "T1": it isn't closed`)
  }
}

test "--backfeed doesn't change a refusal" with scenarios {
  expect run_on(hill, "lane --backfeed --keep-closed T1 --stuck T1")
    == refused(`valve "T1": it isn't closed`)
  expect run_on(hill, "lane --backfeed --keep-closed V9") == refused(`there's no valve named "V9"`)
}

test "a valve can't pass for another by a trailing space" with scenarios {
  expect run_on(renamed(village, "V3", "V8 "), "north --stuck V8")
    == refused(`valve "V8 ": its name has U+0020 where a crew can't see it`)
}

test "a valve with an empty name is refused" with scenarios {
  expect run_on(renamed(village, "V3", ""), "north") == refused(`valve "": its name is empty`)
}

test "a hidden character is refused far from the leak, and with --json too" with scenarios {
  expect run_on(renamed(village, "V8", `V\u200b8`), "north --json")
    == refused("valve \"V\u{200b}8\": its name has U+200B where a crew can't see it")
}

test "a pipe's name can't hide a character either" with scenarios {
  expect run_on(renamed(village, "track", `farm\u00a0track`), "north")
    == refused("pipe \"farm\u{a0}track\": its name has U+00A0 where a crew can't see it")
  expect run_on(renamed(village, "track", " track"), "north")
    == refused(`pipe " track": its name has U+0020 where a crew can't see it`)
}

test "a refusal blames the first hidden character" with scenarios {
  expect run_on(renamed(village, "V2", `V\u00072 `), "north")
    == refused(`valve "V\x072 ": its name has U+0007 where a crew can't see it`)
}

test "a name may have accents and inner spaces, and its case matters" with scenarios {
  stdout = """
    The leak in pipe north can be isolated.

    Valves to close (3):
      Mühlweg 2
      V6
      V7

    Customers who lose supply (3):
      bakery
      school
      farm

    Pipes in the segment (2):
      north
      south

    Stuck valves in the segment (1):
      mühlweg 2

    """
  network = renamed(renamed(village, "V2", "Mühlweg 2"), "V3", "mühlweg 2")
  expect run_on(network, `north --stuck "mühlweg 2"`) == CommandResult { stdout }
}

test "an untidy customer, junction or source doesn't hold up a plan" with scenarios {
  plan = `{"leak":"north","segment":{"pipes":["north"],"junctions":[],"stuck_valves":[]},`
    + `"outcome":{"status":"isolated","close":["V2","V3"],"losing_supply":["bakery "],`
    + `"already_dry":[]}}`
  network = renamed(renamed(renamed(village, "bakery", "bakery "), "C", `C\t`), "reservoir", "")
  expect run_on(network, "north --json") == CommandResult { stdout: "{plan}\n" }
}

test "half of a surrogate pair is refused, at its backslash" with scenarios {
  in_farm = `"customers[3].id": has half of a surrogate pair at line 28`
  expect run_on(renamed(village, "farm", `farm \ud83d`), "north") == refused("{in_farm}, column 18")
  expect run_on(renamed(village, "farm", `Mühle \ud83d`), "north")
    == refused("{in_farm}, column 19")
  expect run_on(renamed(village, "reservoir", `\udc04`), "north")
    == refused(`"sources[0].id": has half of a surrogate pair at line 22, column 13`)
}

test "a whole pair is accepted, and so is what only looks like half of one" with scenarios {
  for name in [`farm \ud83d\udc04`, `farm \\ud83d`] {
    expect run_on(renamed(village, "farm", name), "north") == run_on(village, "north")
  }
}

test "text that isn't UTF-8 is refused, at the first byte that's amiss" with scenarios {
  not_utf8 = "must be JSON in UTF-8, but has a byte that isn't part of a whole character at"
  expect run_on(renamed(village, "farm", concat(["caf", [u8(0xe9)]])), "north")
    == refused("{not_utf8} line 28, column 16")
  expect run_on(renamed(village, "farm", concat(["farm ", [u8(0xf0), 0x9f]])), "north")
    == refused("{not_utf8} line 28, column 18")

  utf16 = concat([[u8(0xff), 0xfe], village.flat_map(byte => [byte, 0])])
  expect run_on(utf16, "north") == refused("{not_utf8} line 1, column 1")
}
