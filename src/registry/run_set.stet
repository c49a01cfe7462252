// The telling runs of many numbers, kept so that a text is searched for all of them at once.

import ./disclosure { has_run, shows_most }

// Less than this turns up in a case reference by chance.
pub const shortest_telling_number = 6
pub const longest_telling_run = 8

pub type RunSet { runs: Set<List<Char>> }

pub fn RunSet.new() -> RunSet { RunSet { runs: Set() } }

pub fn RunSet.add(edit self, number: [Char]) {
  if number.size < shortest_telling_number { return }
  length = min(longest_telling_run, number.size)
  for at in 0..number.size - length + 1 { @runs.add(number[at..at + length]) }
}

pub fn RunSet.has_any_in(self, text: [Char]) -> Bool {
  for length in shortest_telling_number..longest_telling_run + 1 {
    for at in 0..text.size - length + 1 {
      if @runs.has(text[at..at + length]) { return true }
    }
  }

  false
}
