// The telling runs of many numbers, kept so that a text is searched for all of them at once.

import ./disclosure { has_run, shows_most }
import ./sieve { Sieve }

// Less than this turns up in a case reference by chance.
pub const shortest_telling_number = 6
pub const longest_telling_run = 8

pub type RunSet { runs: Set<List<Char>> }

pub fn RunSet.new() -> RunSet { RunSet { runs: Set() } }

// Keeps only the runs that get through the sieve, since the rest are in no text that it was given.
pub fn RunSet.add(edit self, number: [Char], sieve: Sieve) {
  if number.size < shortest_telling_number { return }
  length = min(longest_telling_run, number.size)
  for at in 0..number.size - length + 1 {
    run = number[at..at + length]
    if sieve.lets_through(run) { @runs.add(run) }
  }
}

pub fn RunSet.has_any_in(self, text: [Char]) -> Bool {
  for length in shortest_telling_number..longest_telling_run + 1 {
    for at in 0..text.size - length + 1 {
      if @runs.has(text[at..at + length]) { return true }
    }
  }

  false
}
