// Many numbers, kept so that a text is searched for look-alikes of all of them at once.

import /src/matching/costs { is_likely_misreading }
import ./disclosure { shows_look_alike }
import ./telling_rule { shortest_distinctive_number }

// Characters that a chain of likely misreadings joins are of one family.
table family_of(c: Char) -> Char {
  '3' or '5' or '6' or '8' or 'B' or 'C' or 'D' or 'G' or 'O' or 'Q' or 'S' => '0'
  '7' or 'I' or 'L' or 'T' => '1'
  'Z'                      => '2'
  'A'                      => '4'
  'F'                      => 'E'
  'N'                      => 'M'
  'R'                      => 'P'
  'V'                      => 'U'
  _                        => c
}

// Look-alikes have the same outline. Misreadings don't chain, so others can have it too.
fn outline_of(chars: [Char]) -> List<Char> { chars.map(c => family_of(c)) }

pub type LookAlikeSet { by_outline: Map<List<Char>, List<List<Char>>>, lengths: Set<Size> }
  claim every outline, numbers in @by_outline {
    every number in numbers {
      number.size >= shortest_distinctive_number
        and @lengths.has(number.size)
        and outline == outline_of(number)
    }
  }

pub fn LookAlikeSet.new() -> LookAlikeSet { LookAlikeSet { by_outline: Map(), lengths: Set() } }

pub spec fn LookAlikeSet.meets(self, text: [Char]) -> Bool {
  any _, numbers in @by_outline {
    any number in numbers { shows_look_alike(text, number) }
  }
}

pub fn LookAlikeSet.add(edit self, number: [Char]) {
  claim every text: [Char] {
    @meets(text) == ((old self).meets(text) or shows_look_alike(text, number))
  }

  if number.size < shortest_distinctive_number { return }
  @lengths.add(number.size)
  @by_outline.get_or_insert(outline_of(number), []).push(number)
}

pub fn LookAlikeSet.has_any_in(self, text: [Char]) -> Bool {
  claim result == @meets(text)

  if @lengths.is_empty() { return false }
  outline = outline_of(text)
  @lengths.any(length => @has_any_of_length(length, text, outline))
}

fn LookAlikeSet.has_any_of_length(self, length: Size, text: [Char], outline: [Char]) -> Bool {
  proved require outline == outline_of(text)

  claim result == any _, numbers in @by_outline {
    any number in numbers { number.size == length and shows_look_alike(text, number) }
  }

  for at in 0..text.size - length + 1 {
    invariant every _, numbers in @by_outline {
      every number in numbers {
        number.size != length or every i in 0..at { not is_like_at(text, i, number) }
      }
    }

    prove outline[at..at + length] == outline_of(text[at..at + length])
    prove every number: List<Char> {
      if number.size == length {
        looks_like(text[at..at + length], number) == is_like_at(text, at, number)
      }
    }

    if @has_like(text[at..at + length], outline[at..at + length]) { return true }
  }

  false
}

spec fn is_like_at(text: [Char], at: Int, number: [Char]) -> Bool {
  0 <= at <= text.size - number.size and every i in 0..number.size {
    text[at + i] == number[i] or is_likely_misreading(text[at + i], number[i])
  }
}

fn LookAlikeSet.has_like(self, run: [Char], outline: [Char]) -> Bool {
  proved require outline == outline_of(run)

  claim result == any _, numbers in @by_outline {
    any number in numbers { number.size == run.size and looks_like(run, number) }
  }

  prove every number: List<Char> {
    if number.size == run.size and looks_like(run, number) { outline_of(number) == outline }
  }

  @by_outline.get(outline) is some(numbers) and numbers.any(number => looks_like(run, number))
}

pub fn looks_like(run: [Char], number: [Char]) -> Bool {
  require run.size == number.size

  for at, c in number {
    if run[at] != c and not is_likely_misreading(run[at], c) { return false }
  }

  true
}

test "a run with a number's outline has to look like it too" {
  var numbers = LookAlikeSet()
  for number in ["GX1881", "GX1331", "SN55012"] { numbers.add(number.char_list()) }

  expect numbers.has_any_in(each("6XIBB7", "#GX133L#", "5MSSOIZ").char_list())
  expect not numbers.has_any_in(each("GXIDDI", "GX1D31", "5MSSOI", "").char_list())
}
