import random
import ./samples { village }

const village_json: [u8] = embed "../examples/village.json"

test "the example file describes the village" {
  expect Description.from_json(village_json) == village()
}

test "a valve's state is read" {
  (word, state) = each(
    ("closed", ValveState.closed),
    ("locked_closed", ValveState.locked_closed),
    ("stuck_open", ValveState.stuck_open),
  )
  expect Description.from_json(village_json.replace("open", word)).valves[7].state == state
}

test "a misspelled field or state is refused" {
  (right, wrong) = each(("state", "status"), ("open", "shut"), ("sources", "source"))
  expect Description.from_json(village_json.replace(right, wrong)) fails json.Error { .. }
}

test "no list may be left out" {
  expect Description.from_json(
    `{"junctions": [], "pipes": [], "valves": [], "customers": []}`
  ) fails json.Error { path: "sources", .. }
}

fn refusal_of(source: [u8]) -> json.Error {
  _ = Description.from_json(source) catch e { return e }
  panic("the description should be refused")
}

fn one_of(edit rng: random.Rng, choices: [Str]) -> Text { choices[rng.below(choices.size)] }

// Sound text for a JSON string, with characters of every size and escapes that resemble damage.
fn filler(edit rng: random.Rng) -> Text {
  pieces = [
    "a",
    "ü",
    "e\u{301}",
    "水",
    "🐄",
    "\u{2028}",
    `\\`,
    `\"`,
    `\\ud83d`,
    `\ud83d\udc04`,
    `\u00e9`,
  ]
  List.filled_by(rng.below(4), _ => one_of(edit rng, pieces)).join("")
}

// The village's text, laid out in one of several ways, and cut in two inside any of its strings.
fn cut_village(edit rng: random.Rng) -> (Text, Text) {
  text = village_json.utf8_lossy()
    .replace("\n", one_of(edit rng, ["\n", "\r\n", "\r", "\n\n\t", ""]))
    .replace("bakery", filler(edit rng))
  quotes = List
    .filled_by(text.size, at => at)
    .filter(at => text[at] == '"' and text[at - 1] is '{' | '[' | ' ')
  cut = quotes[rng.below(quotes.size)] + 1
  (text[..cut] + filler(edit rng), filler(edit rng) + text[cut..])
}

// The place that follows this text.
fn end_of(text: Str) -> Text {
  lines = text.split('\n').list()
  "line {lines.size}, column {lines[lines.size - 1].char_count() + 1}"
}

test "a refusal points to the damage, in any string and after any text" {
  half_pairs = [`\ud83d`, `\uD800`, `\udbff\u0041`, `\ud83d\ud83d\udc04`, `\udc04`, `\uDFFF\ud83d`]
  bad_bytes: List<List<u8>> = [
    [0xe9],
    [0x80],
    [0xff],
    [0xe6, 0xb0],
    [0xf0, 0x9f, 0x90],
    [0xc0, 0xaf],
    [0xed, 0xa0, 0xbd],
    [0xf4, 0x90, 0x80, 0x80],
  ]

  var rng = random.new(6)
  for _ in 0..2000 {
    (before, after) = cut_village(edit rng)
    mark = one_of(edit rng, ["", "\u{feff}"])
    place = " at {end_of(before)}"
    for (damage, words) in [
      (one_of(edit rng, half_pairs).into_bytes(), "surrogate pair"),
      (bad_bytes[rng.below(bad_bytes.size)], "UTF-8"),
    ] {
      refusal = refusal_of(concat([mark, before, damage, after]))
      expect "{refusal}".contains(words) and "{refusal}".ends_with(place)
      expect refusal.offset == mark.size + before.size
    }

    // A syntax error there is counted alike, apart from on the first line, where it's given in
    // bytes.
    if before.has('\n') {
      expect "{refusal_of(concat([mark, before, "\t", after]))}"
        == "must be JSON, but has a syntax error{place}"
    }
  }
}

test "a stray byte is found wherever it is, in a string or not" {
  text = village_json.utf8_lossy()
  for at in 0..=text.size {
    expect "{refusal_of(concat([text[..at], [u8(0xe9)], text[at..]]))}".ends_with(
      "whole character at {end_of(text[..at])}"
    )
  }
}

test "half a pair in a field's name is refused with its place" {
  expect "{refusal_of(village_json.replace("sources", `sou\ud83d`))}"
    == "has half of a surrogate pair at line 21, column 7"
  expect "{refusal_of(village_json.replace("state", `st\ud83d`))}"
    == `"valves[7]": has half of a surrogate pair at line 19, column 55`
}

test "a backslash that's out of place is still just a syntax error" {
  expect "{refusal_of(village_json.replace(`"farm"`, each(`\ud83d`, `\x`)))}"
    == "must be JSON, but has a syntax error at line 28, column 12"
}
