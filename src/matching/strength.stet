// How a distance becomes a strength, and what each strength means for the numbers compared.
pub module

import ./costs { edit_cost, is_likely_misreading }
import ./distance { cheapest_edits }

pub table Strength | label: Str | rank: Int | names_case: Bool {
  no_match         | "none"     | 0         | false
  weak             | "weak"     | 1         | false
  strong           | "strong"   | 2         | true
  exact            | "exact"    | 3         | true
}

// Strong ends just short of one ordinary edit, so that the next bicycle off the same production
// line isn't reported to the police.
pub fn Strength.at(distance: Int) -> Strength {
  require distance >= 0

  if distance == 0 { return :exact }
  if distance < edit_cost { return :strong }
  if distance <= 2 * edit_cost { :weak } else { :no_match }
}

pub proof fn nearer_is_never_weaker(near: Int, far: Int) {
  require 0 <= near <= far

  claim Strength.at(near).rank >= Strength.at(far).rank
}

// How many places have a likely misreading, or a ? on one side. It's none if a and b differ in any
// other way.
spec fn misreadings(a: [Char], b: [Char]) -> Int? {
  claim if result is some(count) { count >= 0 and a.size == b.size }

  if a.size != b.size { return none }
  if a.is_empty() { return 0 }
  earlier = try misreadings(a[..a.size - 1], b[..b.size - 1])
  (c, d) = (a[a.size - 1], b[b.size - 1])
  if c == d { return earlier }
  if is_likely_misreading(c, d) or c == '?' or d == '?' { earlier + 1 } else { none }
}

// Up to three such places never hide a stolen bicycle, and no other difference names a case.
pub proof fn only_misreadings_name_a_case(a: [Char], b: [Char], distance: Int) {
  require distance == cheapest_edits(a, b)

  claim Strength.at(distance).names_case == (misreadings(a, b) is some(count) and count <= 3)

  small_distances_count_misreadings(a, b)
}

proof fn small_distances_count_misreadings(a: [Char], b: [Char]) {
  claim if cheapest_edits(a, b) <= 3 { misreadings(a, b) == cheapest_edits(a, b) }
  claim if misreadings(a, b) is some(count) { cheapest_edits(a, b) <= count }
}

test "each strength begins and ends where README.md says" {
  expect [0, 1, 3, 4, 8, 9, 1000].map(distance => Strength.at(distance))
    == [:exact, :strong, :strong, :weak, :weak, :no_match, :no_match]
}
