// Says which names a crew can read off the page and give back.

import unicode

pub spec fn is_legible(name: Str) -> Bool {
  chars = name.chars.remaining()
  not name.is_empty() and every at in 0..chars.size { not is_hidden_at(chars, at) }
}

// A space only shows between other characters. The printed plan replaces the unsafe ones.
spec fn is_hidden_at(chars: [Char], at: Int) -> Bool {
  chars.get(at) is some(c)
    and if c == ' ' {
      at == 0 or at == chars.size - 1
    } else {
      c.is_space() or unicode.is_default_ignorable(c) or c.is_unsafe_to_print()
    }
}

pub fn first_hidden_char(name: Str) -> Char? {
  // It finds a character exactly if one is hidden, and none is hidden before it.
  spec chars = name.chars.remaining()
  claim (result is none) == every at in 0..chars.size { not is_hidden_at(chars, at) }
  claim if result is some(c) {
    any at in 0..chars.size {
      chars[at] == c
        and is_hidden_at(chars, at)
        and every before in 0..at { not is_hidden_at(chars, before) }
    }
  }

  var previous: Char? = none
  spec var done = 0
  for c in name.chars {
    invariant 0 <= done <= chars.size and _rest.chars.remaining() == chars[done..]
    invariant previous == chars.get(done - 1)
    invariant every at in 0..done { not is_always_hidden(chars[at]) }
    invariant done == 0 or chars[0] != ' '

    if is_always_hidden(c) or (c == ' ' and previous is none) { return c }
    previous = c
    spec done += 1
  }

  if previous == ' ' { ' ' } else { none }
}

fn is_always_hidden(c: Char) -> Bool {
  c != ' ' and (c.is_space() or unicode.is_default_ignorable(c) or c.is_unsafe_to_print())
}
