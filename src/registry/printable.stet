// What case references and descriptions have in common: each is printed as one line of an answer.
pub module

import unicode

internal fn is_printable_line(text: Str) -> Bool {
  not text.is_empty() and text.chars.all(c => not c.is_unsafe_to_print())
}

pub fn is_invisible(text: Str) -> Bool {
  text.chars.all(c => c.is_space() or unicode.is_default_ignorable(c))
}
