// How much of a frame number it takes to give it away. A text that does so is *telling*. A *run* is
// some characters in a row, and a *look-alike* is a whole number with each character as it is or as
// a likely misreading.
pub module

// A shorter number turns up by chance, in look-alikes or in another case's text.
pub const shortest_distinctive_number = 6

// A text is telling if it has a run of `run_length` from a number, or all of a shorter number, so
// long as that has `shortest_number` characters. The rule for a text's own case is stricter, since
// it's shown beside that case's matches. Across a large registry, any four digits are in a number.
pub table TellingRule | run_length: Size | shortest_number: Size       | bars_look_alikes: Bool {
  own_case            | 4                | 1                           | true
  other_case          | 8                | shortest_distinctive_number | false
}
