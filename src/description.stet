// A network as an engineer writes it down, with a name for each part. It hasn't been checked yet.

import json { Json }
import scan
import ./graph { Steps }
import ./legibility { is_legible }
import ./names { Kind, are_distinct }
import ./plan { Segment, Shutdown, Unstoppable }

part assurances, correctness, supply, validity

pub data Description {
  junctions: List<Text>,  // wherever pipes meet or end
  pipes: List<Pipe>,
  valves: List<Valve>,
  sources: List<Source>,
  customers: List<Customer>,
}

// A pipe runs between two junctions, and water can go either way along it.
pub data Pipe { id: Text, from: Text, to: Text }

// A valve sits at one end of a pipe, between the pipe and the junction there.
pub data Valve { id: Text, pipe: Text, junction: Text, state: ValveState = :open }

// A locked valve counts as closed, and must never be opened.
pub type ValveState = open | closed | locked_closed | stuck_open

pub data Source { id: Text, junction: Text }

// A customer has a connection to each of these, and has supply while any of them is fed.
pub data Customer { id: Text, pipes: List<Text> = [], junctions: List<Text> = [] }

// The same network, with the named valves stuck open.
pub spec fn Description.with_stuck(self, stuck: [Text]) -> Description {
  Description {
    ..self,
    valves: @valves.map(valve => if stuck.has(valve.id) {
      Valve { ..valve, state: :stuck_open }
    } else {
      valve
    }),
  }
}

// The same network, with the named valves locked closed.
pub spec fn Description.with_locked(self, locked: [Text]) -> Description {
  Description {
    ..self,
    valves: @valves.map(valve => if locked.has(valve.id) {
      Valve { ..valve, state: :locked_closed }
    } else {
      valve
    }),
  }
}

// The valves that are described as closed or locked, and are among those reported stuck.
pub spec fn Description.overridden_by(self, stuck: [Text]) -> [Text] {
  @valves_where(valve => valve.state is :closed | :locked_closed and stuck.has(valve.id))
}

Description is Json

// An unknown field is refused, since a misspelled "state" would leave a closed valve open.
pub fn Description.from_json(source: [u8]) -> Description fails json.Error {
  claim if succeeds { json.means_strictly(json.unmarked(source), result) }

  // A refusal of what isn't UTF-8 is for the first byte that isn't part of a whole character.
  claim if fails json.Error(e) and not is_utf8(source) {
    e.offset is some(at)
      and at < source.size
      and is_utf8(source[..at])
      and not utf8_whole(source, at)
  }

  json.decode_strict<Description>(source) catch e { fail point_to_damage(source, e) }
}

// The JSON reader's message doesn't say where text is damaged, so this adds the line and column.
// Any other refusal is left as it is.
fn point_to_damage(source: [u8], take refusal: json.Error) -> json.Error {
  if source.find_invalid_utf8() is some(at) {
    place = place_after(source[..at])
    return json.Error {
      path: "",
      reason: "must be JSON in UTF-8, but has a byte that isn't part of a whole character at {place}",
      cause: :not_json,
      offset: at,
    }
  }

  // Unless the syntax is at fault, the reader only stops at a backslash for half of a pair.
  if refusal.cause is :invalid and refusal.offset is some(at) and source.get(at) == '\\' {
    reason: LogLine = "has half of a surrogate pair at {place_after(source[..at])}"

    // An error's message shows its logged path, which is just "*" unless it's given. The path only
    // has field names and positions, and says which part's name is damaged.
    return json.Error { path: refusal.path, reason, offset: at }.with_logged_path("{refusal.path}")
  }

  refusal
}

// As for a syntax error, a column is a character, and a byte-order mark doesn't count.
fn place_after(before: [u8]) -> LogLine {
  text = (before.utf8() else panic("what comes before the damage is text")).trim_prefix("\u{feff}")
  position = scan.position(text, text.size)
  "line {position.line}, column {position.column}"
}
