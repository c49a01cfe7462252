// When a case reference gives a number away, as NOTES.md words it. This is for claims, and is kept
// apart from the code that looks for such references, so that one slip can't change both.
pub module

import /src/matching/spelling { normal_form }
import ./case_reference { CaseReference }

// Whether the reference has these characters in a row, ignoring its case, spaces and dashes.
pub spec fn spells_out(reference: CaseReference, chars: [Char]) -> Bool {
  text = normal_form(Str(reference))
  any at in 0..=text.size - chars.size { text[at..at + chars.size] == chars }
}

pub spec fn gives_away_own(reference: CaseReference, number: [Char]) -> Bool {
  claim if spells_out(reference, number) { result }

  if number.size < 4 { return spells_out(reference, number) }
  any at in 0..=number.size - 4 { spells_out(reference, number[at..at + 4]) }
}

pub spec fn gives_away_other(reference: CaseReference, number: [Char]) -> Bool {
  number.size >= 6 and spells_out(reference, number)
}
