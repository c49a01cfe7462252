// Runs from many numbers, kept so that a text is searched for all of them at once.

import ./disclosure { has_run, shares_a_run }
import ./sieve { Sieve }

pub type RunSet { runs: Set<List<Char>>, shortest: Size, longest: Size }
  claim every run in @runs { @shortest <= run.size <= @longest }

pub fn RunSet.new() -> RunSet { RunSet { runs: Set(), shortest: 0, longest: 0 } }

pub spec fn RunSet.meets(self, text: [Char]) -> Bool {
  any run in @runs { has_run(text, run) }
}

// Adds the number's runs of this length. With a sieve, it keeps only those that get through, since
// the rest are in no text that the sieve was given.
pub fn RunSet.add(edit self, number: [Char], length: Size, sieve: Sieve?) {
  claim every text: [Char] {
    if sieve is none or (sieve is some(given) and given.covers(text)) {
      @meets(text) == ((old self).meets(text) or shares_a_run(text, number, length))
    }
  }

  for at in 0..number.size - length + 1 {
    invariant every run in @runs {
      (old @runs).has(run) or any i in 0..at { run == number[i..i + length] }
    }

    run = number[at..at + length]
    if sieve is some(given) and not given.lets_through(run) { continue }
    @add_run(run)
  }
}

fn RunSet.add_run(edit self, run: [Char]) {
  @shortest = if @runs.is_empty() { run.size } else { min(@shortest, run.size) }
  @longest = max(@longest, run.size)
  @runs.add(run)
}

pub fn RunSet.has_any_in(self, text: [Char]) -> Bool {
  claim result == @meets(text)

  if @runs.is_empty() { return false }
  for length in @shortest..@longest + 1 {
    invariant every run in @runs { run.size >= length or not has_run(text, run) }

    for at in 0..text.size - length + 1 {
      invariant every run in @runs {
        run.size != length or every i in 0..at { text[i..i + run.size] != run }
      }

      if @runs.has(text[at..at + length]) { return true }
    }
  }

  false
}
