// Many numbers, kept so that a text is searched for all of them at once.

import ./disclosure { has_run }

pub type NumberSet { pub readonly numbers: Set<List<Char>>, longest: Size }
  claim every number in @numbers { number.size <= @longest }

pub fn NumberSet.new() -> NumberSet { NumberSet { numbers: Set(), longest: 0 } }

pub fn NumberSet.add(edit self, number: [Char]) {
  @longest = max(@longest, number.size)
  @numbers.add(number)
}

// Whether the text has one of the numbers in it, apart from those that are shorter than `shortest`.
pub fn NumberSet.has_any_in(self, text: [Char], shortest: Size) -> Bool {
  claim result == any number in @numbers { number.size >= shortest and has_run(text, number) }

  for length in shortest..min(@longest, text.size) + 1 {
    invariant every number in @numbers {
      if shortest <= number.size < length { not has_run(text, number) }
    }

    for at in 0..text.size - length + 1 {
      if @numbers.has(text[at..at + length]) { return true }
    }
  }

  false
}
