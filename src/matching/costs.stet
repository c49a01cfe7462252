// What each kind of difference between two frame numbers costs.
pub module

import ./frame_number { unreadable }

// The cost of a likely misreading, and of a ? in place of a character.
pub const misreading_cost = 1

// The cost of an ordinary substitution, and of a missing or an extra character.
pub const edit_cost = 4

// Characters that look alike when they're stamped in metal, and then worn, dirty or painted over.
// Each pair is listed in one order only.
table is_listed(a: Char, b: Char) -> Bool {
  '0' | 'O' or 'D' or 'Q' or '8' => true
  '1' | 'I' or 'L' or '7'        => true
  '2' | 'Z'                      => true
  '3' | '8'                      => true
  '4' | 'A'                      => true
  '5' | 'S' or '6'               => true
  '6' | 'G' or '8'               => true
  '7' | 'T'                      => true
  '8' | 'B'                      => true
  'C' | 'G'                      => true
  'E' | 'F'                      => true
  'I' | 'L'                      => true
  'M' | 'N'                      => true
  'O' | 'D' or 'Q'               => true
  'P' | 'R'                      => true
  'U' | 'V'                      => true
  _   | _                        => false
}

pub fn is_likely_misreading(a: Char, b: Char) -> Bool { is_listed(a, b) or is_listed(b, a) }

pub fn substitution_cost(a: Char, b: Char) -> Int {
  claim 0 <= result <= edit_cost
  claim (result == 0) == (a == b)

  if a == b { return 0 }

  // A ? isn't listed as a misreading, because it's no look-alike in a case reference.
  if a == unreadable or b == unreadable { return misreading_cost }
  if is_likely_misreading(a, b) { misreading_cost } else { edit_cost }
}

pub proof fn misreadings_cost_less(a: Char, b: Char, c: Char, d: Char) {
  require is_likely_misreading(a, b)
  require c != d and not is_likely_misreading(c, d) and c != '?' and d != '?'

  claim substitution_cost(a, b) < substitution_cost(c, d)
}

// A ? costs what a likely misreading does, against any other character and in either direction.
pub proof fn unreadable_costs_one(c: Char) {
  require c != '?'

  claim substitution_cost('?', c) == 1 and substitution_cost(c, '?') == 1
  claim not is_likely_misreading('?', c)
}

test "the spec's misreadings are cheap in both directions" {
  (a, b) = each(('0', 'O'), ('8', 'B'), ('1', 'I'))
  expect substitution_cost(a, b) == 1 and substitution_cost(b, a) == 1
}

// 0 looks like 8 and 8 looks like B, but 0 doesn't look like B.
expect substitution_cost('0', 'B') == 4
