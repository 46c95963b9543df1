// Says which names a crew can read off the page and give back.

import unicode

pub spec fn is_legible(name: Str) -> Bool {
  chars = name.chars.remaining()
  not name.is_empty() and every at in 0..chars.size { not is_hidden_at(chars, at) }
}

// A space only shows between other characters. The printed plan replaces the unsafe ones.
spec fn is_hidden_at(chars: [Char], at: Int) -> Bool {
  chars.get(at) is some(c)
    and if c == ' ' {
      at == 0 or at == chars.size - 1
    } else {
      c.is_space() or unicode.is_default_ignorable(c) or c.is_unsafe_to_print()
    }
}
