// The telling parts of one case's numbers, kept so that a text is searched for all of them at once.

import ./disclosure { has_run, shows_part }

// Less than this turns up in a case reference by chance.
pub const shortest_telling_part = 4

pub type PartSet { parts: Set<List<Char>> }
  claim every part in @parts { 1 <= part.size <= shortest_telling_part }

pub fn PartSet.new() -> PartSet { PartSet { parts: Set() } }

pub spec fn PartSet.meets(self, text: [Char]) -> Bool {
  any part in @parts { has_run(text, part) }
}

pub fn PartSet.add(edit self, number: [Char]) {
  claim every text: [Char] {
    @meets(text) == ((old self).meets(text) or shows_part(text, number))
  }

  if number.is_empty() { return }
  length = min(shortest_telling_part, number.size)
  for at in 0..number.size - length + 1 {
    invariant every part in old @parts { @parts.has(part) }
    invariant every i in 0..at { @parts.has(number[i..i + length]) }

    @parts.add(number[at..at + length])
  }
}

pub fn PartSet.has_any_in(self, text: [Char]) -> Bool {
  claim result == @meets(text)

  for length in 1..shortest_telling_part + 1 {
    for at in 0..text.size - length + 1 {
      invariant every part in @parts {
        part.size != length or every i in 0..at { text[i..i + part.size] != part }
      }

      if @parts.has(text[at..at + length]) { return true }
    }
  }

  false
}
