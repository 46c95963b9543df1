// A slow model of which descriptions are refused, and in what words. It has its own lists of
// Unicode's characters, since the code and the claims both ask Stet's libraries.

import valve_isolation { Description }

// Every message that could fairly be given for refusing this town.
pub fn faults(town: Description) -> List<Text> {
  pipes = town.pipes.map(pipe => pipe.id)
  var found = repeats("junction", town.junctions)
    + repeats("pipe", pipes)
    + repeats("valve", town.valves.map(valve => valve.id))
    + repeats("source", town.sources.map(source => source.id))
    + repeats("customer", town.customers.map(customer => customer.id))
  for pipe in town.pipes {
    found += illegible("pipe", pipe.id)
    found += unknown("pipe \"{pipe.id}\"", "junction", [pipe.from, pipe.to], town.junctions)
  }

  for valve in town.valves {
    found += illegible("valve", valve.id)
    part = "valve \"{valve.id}\""
    missing = unknown(part, "pipe", [valve.pipe], pipes)
      + unknown(part, "junction", [valve.junction], town.junctions)
    ends = town.pipes
      .filter(pipe => pipe.id == valve.pipe)
      .sum(pipe => [pipe.from, pipe.to].count(end => end == valve.junction))
    here = town.valves.count(other => other.pipe == valve.pipe and other.junction == valve.junction)
    if not missing.is_empty() {
      found += missing
    } else if ends == 0 {
      found.push("{part}: its pipe doesn't end at its junction")
    } else if here > ends {
      found.push("{part}: that end of its pipe already has a valve, so add a pipe between the two")
    }
  }

  for source in town.sources {
    found += unknown("source \"{source.id}\"", "junction", [source.junction], town.junctions)
  }

  for customer in town.customers {
    part = "customer \"{customer.id}\""
    found += unknown(part, "pipe", customer.pipes, pipes)
    found += unknown(part, "junction", customer.junctions, town.junctions)
    if customer.pipes.is_empty() and customer.junctions.is_empty() {
      found.push("{part}: it isn't connected to any pipe or junction")
    }
  }

  found
}

fn repeats(kind: Str, names: [Text]) -> List<Text> {
  names
    .filter(name => names.count(other => other == name) > 1)
    .map(name => "two {kind}s are named \"{name}\"")
}

fn unknown(part: Str, kind: Str, used: [Text], known: [Text]) -> List<Text> {
  used.filter(name => not known.has(name)).map(name => "{part}: there's no {kind} named \"{name}\"")
}

pub fn illegible(kind: Str, name: Str) -> List<Text> {
  part = "{kind} \"{name}\""
  if name == "" { return ["{part}: its name is empty"] }
  codes = name.chars.map(c => Int(c))
  for at, code in codes {
    is_inner_space = code == 0x20 and 0 < at < codes.size - 1
    if (is_white_space(code) and not is_inner_space) or is_invisible(code) or is_replaced(code) {
      return ["{part}: its name has U+{code.hex(4).upper_ascii()} where a crew can't see it"]
    }
  }

  []
}

// Unicode's White_Space.
fn is_white_space(code: Int) -> Bool {
  code is 0x9..=0xd | 0x20 | 0x85 | 0xa0 | 0x1680
    or code is 0x2000..=0x200a | 0x2028 | 0x2029 | 0x202f | 0x205f | 0x3000
}

// Unicode's Default_Ignorable_Code_Point.
fn is_invisible(code: Int) -> Bool {
  code is 0xad | 0x34f | 0x61c | 0x115f | 0x1160 | 0x17b4 | 0x17b5 | 0x180b..=0x180f
    or code is 0x200b..=0x200f | 0x202a..=0x202e | 0x2060..=0x206f | 0x3164
    or code is 0xfe00..=0xfe0f | 0xfeff | 0xffa0 | 0xfff0..=0xfff8
    or code is 0x1bca0..=0x1bca3 | 0x1d173..=0x1d17a | 0xe0000..=0xe0fff
}

// What else the printed plan replaces: controls, and Stet's stand-ins for bytes that aren't UTF-8.
fn is_replaced(code: Int) -> Bool { code is 0..=0x1f | 0x7f..=0x9f | 0x10fe80..=0x10feff }
