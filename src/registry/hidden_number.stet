// A registered frame number. It's sealed, so other modules can compare it but can't print it.
pub module

import unicode
import /src/matching/distance { cheapest_edits, distance }
import /src/matching/frame_number { FrameNumber, normalize }
import /src/matching/spelling { is_normalizing_stable, normal_form }
import ./disclosure {
  gives_away_other, gives_away_own, letters_and_digits, shows_look_alike, shows_most, shows_part,
}
import ./look_alike_set { LookAlikeSet, looks_like }
import ./part_set { PartSet, shortest_telling_part }
import ./run_set { RunSet, longest_telling_run, shortest_telling_number }
import ./sieve { Sieve }

sealed Sealed

pub type HiddenNumber { number: Sealed<FrameNumber> }

pub fn HiddenNumber.new(take number: FrameNumber) -> HiddenNumber {
  claim result.chars() == old number.chars

  HiddenNumber { number: Sealed(number) }
}

fn HiddenNumber.unsealed(self) -> read FrameNumber { reveal @number }

// This is for claims. Code can't call it.
pub spec fn HiddenNumber.chars(self) -> [Char] { @unsealed().chars }

// The only way to get the number out. package.stet lets no module but the storage call it.
pub fn HiddenNumber.expose(self) -> Text {
  claim result.chars.remaining() == @chars()
  claim if is_normalizing_stable() { normal_form(result) == @chars() }

  var text = ""
  for c in @unsealed().chars { text.push_char(c) }
  text
}

pub fn HiddenNumber.equals(self, other: FrameNumber) -> Bool {
  claim result == (@chars() == other.chars)

  @unsealed().chars == other.chars
}

pub fn HiddenNumber.distance_to(self, other: FrameNumber) -> Int {
  claim result == cheapest_edits(@chars(), other.chars)

  distance(@unsealed(), other)
}

pub fn HiddenNumber.is_legible_in(self, written: Str) -> Bool {
  claim result == gives_away_own(written, @chars())

  chars = @unsealed().chars
  text = normalize(written)
  is_legible(text, chars) or is_legible(without_marks(text), without_marks(chars))
}

pub fn HiddenNumber.is_mostly_in(self, written: Str) -> Bool {
  claim result == gives_away_other(written, @chars())

  chars = @unsealed().chars
  text = normalize(written)
  has_most(text, chars) or has_most(without_marks(text), without_marks(chars))
}

// Returns those of the texts that would give any of the numbers away as their own.
pub fn holding_part(numbers: [read HiddenNumber], texts: [Str]) -> Set<Str> {
  claim every written in texts {
    result.has(written) == any number in numbers { gives_away_own(written, number.chars()) }
  }

  // Most cases have one bicycle, and need no index.
  if numbers is [only] {
    return Set.of(texts.filter(written => only.is_legible_in(written)))
  }

  var with_marks = CaseIndex(), without = CaseIndex()
  for at, number in numbers {
    invariant every written in texts {
      text = normal_form(written)
      (with_marks.meets(text) or without.meets(letters_and_digits(text)))
        == any i in 0..at { gives_away_own(written, numbers[i].chars()) }
    }

    with_marks.add(number.unsealed().chars)
    without.add(without_marks(number.unsealed().chars))
  }

  Set.of(texts.filter(written => {
    text = normalize(written)
    with_marks.has_any_in(text) or without.has_any_in(without_marks(text))
  }))
}

type CaseIndex { parts: PartSet, look_alikes: LookAlikeSet }

fn CaseIndex.new() -> CaseIndex { CaseIndex { parts: PartSet(), look_alikes: LookAlikeSet() } }

spec fn CaseIndex.meets(self, text: [Char]) -> Bool {
  @parts.meets(text) or @look_alikes.meets(text)
}

fn CaseIndex.add(edit self, number: [Char]) {
  claim every text: [Char] {
    @meets(text)
      == ((old self).meets(text) or shows_part(text, number) or shows_look_alike(text, number))
  }

  @parts.add(number)
  @look_alikes.add(number)
}

fn CaseIndex.has_any_in(self, text: [Char]) -> Bool {
  @parts.has_any_in(text) or @look_alikes.has_any_in(text)
}

// Returns those of the texts that would give any of the numbers away as another entry's.
pub fn holding_most(numbers: [read HiddenNumber], texts: [Str]) -> Set<Str> {
  claim every written in texts {
    result.has(written) == any number in numbers { gives_away_other(written, number.chars()) }
  }

  // Keeping every run of every number would take several times the registry's own memory.
  sieve = sieve_of(texts)
  var with_marks = RunSet(), without = RunSet()
  for at, number in numbers {
    invariant every written in texts {
      text = normal_form(written)
      (with_marks.meets(text) or without.meets(letters_and_digits(text)))
        == any i in 0..at { gives_away_other(written, numbers[i].chars()) }
    }

    with_marks.add(number.unsealed().chars, sieve)
    without.add(without_marks(number.unsealed().chars), sieve)
  }

  Set.of(texts.filter(written => {
    text = normalize(written)
    with_marks.has_any_in(text) or without.has_any_in(without_marks(text))
  }))
}

fn sieve_of(texts: [Str]) -> Sieve {
  claim every written in texts {
    text = normal_form(written)
    result.covers(text) and result.covers(letters_and_digits(text))
  }

  var sieve = Sieve(texts.size)
  for written in texts {
    text = normalize(written)
    sieve.add(text)
    sieve.add(without_marks(text))
  }

  sieve
}

// A reader sees through marks, so texts are compared both with them and without.
fn without_marks(chars: [Char]) -> List<Char> {
  claim result == letters_and_digits(chars)

  chars.filter(c => unicode.is_letter(c) or unicode.is_digit(c))
}

fn is_legible(text: [Char], number: [Char]) -> Bool {
  has_part(text, number) or has_look_alike(text, number)
}

fn has_part(text: [Char], number: [Char]) -> Bool {
  claim result == shows_part(text, number)

  not number.is_empty() and share_a_run(number, text, min(shortest_telling_part, number.size))
}

fn has_look_alike(text: [Char], number: [Char]) -> Bool {
  claim result == shows_look_alike(text, number)

  if number.size < shortest_telling_number { return false }
  for at in 0..=text.size - number.size {
    if looks_like(text[at..at + number.size], number) { return true }
  }

  false
}

fn has_most(text: [Char], number: [Char]) -> Bool {
  claim result == shows_most(text, number)

  number.size >= shortest_telling_number
    and share_a_run(number, text, min(longest_telling_run, number.size))
}

fn share_a_run(a: [Char], b: [Char], length: Size) -> Bool {
  claim result == any i in 0..=a.size - length {
    any j in 0..=b.size - length { a[i..i + length] == b[j..j + length] }
  }

  for i in 0..=a.size - length {
    for j in 0..=b.size - length {
      if a[i..i + length] == b[j..j + length] { return true }
    }
  }

  false
}
