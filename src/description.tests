import ./samples { village }

const village_json: [u8] = embed "../examples/village.json"

test "the example file describes the village" {
  expect Description.from_json(village_json) == village()
}

test "a valve's state is read" {
  (word, state) = each(
    ("closed", ValveState.closed),
    ("locked_closed", ValveState.locked_closed),
    ("stuck_open", ValveState.stuck_open),
  )
  expect Description.from_json(village_json.replace("open", word)).valves[7].state == state
}

test "a misspelled field or state is refused" {
  (right, wrong) = each(("state", "status"), ("open", "shut"), ("sources", "source"))
  expect Description.from_json(village_json.replace(right, wrong)) fails json.Error { .. }
}

test "no list may be left out" {
  expect Description.from_json(
    `{"junctions": [], "pipes": [], "valves": [], "customers": []}`
  ) fails json.Error { path: "sources", .. }
}
