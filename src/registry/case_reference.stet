// The name by which the owner's police contact knows a theft. Volunteers get to see it.
pub module

import unicode
import ./printable { is_printable_line }

pub type CaseReference = distinct Text where is_printable_line(it) and unicode.trim(it) == it

pub fn CaseReference.read(written: Str) -> CaseReference? {
  claim every reference: CaseReference {
    if Str(reference) == written { result == reference }
  }

  CaseReference.of(unicode.trim(written))
}

expect CaseReference.read(" MET 27/0041 ") is some(reference) and reference == "MET 27/0041"

test "a reference is one line that's safe to print" {
  expect CaseReference.read(each("", "  ", "A\nexact", "A\u{1b}[2J")) is none
}
