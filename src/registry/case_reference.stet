// The name by which the owner's police contact knows a theft. Volunteers get to see it.
pub module

import unicode

pub type CaseReference = distinct Text where is_printable_line(it) and unicode.trim(it) == it

internal fn is_printable_line(text: Str) -> Bool {
  not text.is_empty() and text.chars.all(c => not c.is_unsafe_to_print())
}

pub fn is_invisible(text: Str) -> Bool {
  text.chars.all(c => c.is_space() or unicode.is_default_ignorable(c))
}

pub fn CaseReference.read(written: Str) -> CaseReference? {
  claim every reference: CaseReference {
    if Str(reference) == written { result == reference }
  }

  CaseReference.of(unicode.trim(written))
}

expect CaseReference.read(" MET 27/0041 ") is some(reference) and reference == "MET 27/0041"

test "a reference is one line that's safe to print" {
  expect CaseReference.read(each("", "  ", "A\nexact", "A\u{1b}[2J")) is none
}
