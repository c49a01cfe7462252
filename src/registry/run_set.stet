// The telling runs of many numbers, kept so that a text is searched for all of them at once.

import ./disclosure { has_run, shows_most }
import ./sieve { Sieve }

// Less than this turns up in a case reference by chance.
pub const shortest_telling_number = 6
pub const longest_telling_run = 8

pub type RunSet { runs: Set<List<Char>> }
  claim every run in @runs { shortest_telling_number <= run.size <= longest_telling_run }

pub fn RunSet.new() -> RunSet { RunSet { runs: Set() } }

pub spec fn RunSet.meets(self, text: [Char]) -> Bool {
  any run in @runs { has_run(text, run) }
}

// Keeps only the runs that get through the sieve, since the rest are in no text that it was given.
pub fn RunSet.add(edit self, number: [Char], sieve: Sieve) {
  claim every text: [Char] {
    if sieve.covers(text) {
      @meets(text) == ((old self).meets(text) or shows_most(text, number))
    }
  }

  if number.size < shortest_telling_number { return }
  length = min(longest_telling_run, number.size)
  for at in 0..number.size - length + 1 {
    invariant every run in old @runs { @runs.has(run) }
    invariant every run in @runs {
      (old @runs).has(run) or any i in 0..at { run == number[i..i + length] }
    }

    invariant every i in 0..at {
      @runs.has(number[i..i + length]) or not sieve.lets_through(number[i..i + length])
    }

    run = number[at..at + length]
    if sieve.lets_through(run) { @runs.add(run) }
  }
}

pub fn RunSet.has_any_in(self, text: [Char]) -> Bool {
  claim result == @meets(text)

  for length in shortest_telling_number..longest_telling_run + 1 {
    for at in 0..text.size - length + 1 {
      invariant every run in @runs {
        run.size != length or every i in 0..at { text[i..i + run.size] != run }
      }

      if @runs.has(text[at..at + length]) { return true }
    }
  }

  false
}
