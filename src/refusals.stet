// Why a description or a request is refused, apart from the two reasons that names.stet has.

import ./names { Kind, UnknownName }

// A part of the description that doesn't fit with the rest, or whose name a crew can't read back.
pub data BadPart { kind: Kind, name: Text, fault: Fault }

pub type Fault =
  | unknown(UnknownName)
  | not_at_pipe_end
  | pipe_end_taken
  | not_connected
  | empty_name
  | hidden_char(Char)

BadPart is Shown {
  fn text(self) -> Text {
    reason = match @fault {
      :unknown(name) => "{name}"
      :not_at_pipe_end => "its pipe doesn't end at its junction"
      :pipe_end_taken => "that end of its pipe already has a valve, so add a pipe between the two"
      :not_connected => "it isn't connected to any pipe or junction"
      :empty_name => "its name is empty"
      :hidden_char(c) => "its name has U+{Int(c).hex(4).upper_ascii()} where a crew can't see it"
    }

    "{@kind.name} \"{@name}\": {reason}"
  }
}

// A valve can't be kept closed, since it's open or stuck open.
pub data NotClosed { valve: Text }

NotClosed is Shown {
  fn text(self) -> Text { "valve \"{@valve}\": it isn't closed" }
}
