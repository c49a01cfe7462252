// Searches texts for frame numbers. It's handed the numbers unsealed, and returns only verdicts on
// the texts.

import unicode
import /src/matching/frame_number { normalize }
import /src/matching/spelling { normal_form }
import ./disclosure {
  gives_away_under, letters_and_digits, shares_a_run, shows_look_alike, shows_under,
}
import ./look_alike_set { LookAlikeSet, looks_like }
import ./run_set { RunSet }
import ./sieve { Sieve }
import ./telling_rule { TellingRule, shortest_distinctive_number }

// Up to this size, one text is compared with a number in less time than it takes to index that.
const longest_unindexed_text = 64

// Compares the text with each number in turn.
pub fn holds_any(written: Str, numbers: [[Char]], rule: TellingRule) -> Bool {
  claim result == any number in numbers { gives_away_under(rule, written, number) }

  text = normalize(written)
  bare_text = without_marks(text)
  numbers.any(number => {
    has_number(text, number, rule) or has_number(bare_text, without_marks(number), rule)
  })
}

// Returns those of the texts that `holds_any` would accept. With many texts and many numbers,
// comparing each pair would take too long, so the numbers are indexed.
pub fn texts_holding_any(texts: [Str], numbers: [[Char]], rule: TellingRule) -> Set<Str> {
  claim every written in texts {
    result.has(written) == any number in numbers { gives_away_under(rule, written, number) }
  }

  // Most cases have one bicycle, or one short text to show, and need no index.
  is_one_short_text = texts is [only] and only.size <= longest_unindexed_text
  if rule is :own_case and (numbers.size == 1 or is_one_short_text) {
    return Set.of(texts.filter(written => holds_any(written, numbers, rule)))
  }

  // Keeping every run of every registered number would take several times the registry's memory.
  sieve = if rule is :other_case { sieve_of(texts) } else { none }
  var index = NumberIndex(rule), bare_index = NumberIndex(rule)
  for at, number in numbers {
    invariant every written in texts {
      text = normal_form(written)
      (index.meets(text) or bare_index.meets(letters_and_digits(text)))
        == any i in 0..at { gives_away_under(rule, written, numbers[i]) }
    }

    index.add(number, sieve)
    bare_index.add(without_marks(number), sieve)
  }

  Set.of(texts.filter(written => {
    text = normalize(written)
    index.has_any_in(text) or bare_index.has_any_in(without_marks(text))
  }))
}

// A reader sees through marks, so texts and numbers are compared both with them and bare.
fn without_marks(chars: [Char]) -> List<Char> {
  claim result == letters_and_digits(chars)

  // This allocates once, where `filter` would grow its list.
  var bare = copy chars
  bare.retain(c => unicode.is_letter(c) or unicode.is_digit(c))
  bare
}

fn has_number(text: [Char], number: [Char], rule: TellingRule) -> Bool {
  claim result == shows_under(rule, text, number)

  if number.size < rule.shortest_number { return false }
  has_run_of(text, number, min(rule.run_length, number.size))
    or (rule.bars_look_alikes and has_look_alike(text, number))
}

fn has_run_of(text: [Char], number: [Char], length: Size) -> Bool {
  claim result == shares_a_run(text, number, length)

  for i in 0..=number.size - length {
    for j in 0..=text.size - length {
      if number[i..i + length] == text[j..j + length] { return true }
    }
  }

  false
}

fn has_look_alike(text: [Char], number: [Char]) -> Bool {
  claim result == shows_look_alike(text, number)

  if number.size < shortest_distinctive_number { return false }
  for at in 0..=text.size - number.size {
    if looks_like(text[at..at + number.size], number) { return true }
  }

  false
}

// Does what `has_number` does, for many numbers at once.
type NumberIndex { rule: TellingRule, runs: RunSet, look_alikes: LookAlikeSet }

fn NumberIndex.new(rule: TellingRule) -> NumberIndex {
  NumberIndex { rule, runs: RunSet(), look_alikes: LookAlikeSet() }
}

spec fn NumberIndex.meets(self, text: [Char]) -> Bool {
  @runs.meets(text) or @look_alikes.meets(text)
}

fn NumberIndex.add(edit self, number: [Char], sieve: Sieve?) {
  claim @rule == old @rule
  claim every text: [Char] {
    if sieve is none or (sieve is some(given) and given.covers(text)) {
      @meets(text) == ((old self).meets(text) or shows_under(@rule, text, number))
    }
  }

  if number.size < @rule.shortest_number { return }
  @runs.add(number, min(@rule.run_length, number.size), sieve)
  if @rule.bars_look_alikes { @look_alikes.add(number) }
}

fn NumberIndex.has_any_in(self, text: [Char]) -> Bool {
  claim result == @meets(text)

  @runs.has_any_in(text) or @look_alikes.has_any_in(text)
}

fn sieve_of(texts: [Str]) -> Sieve {
  claim every written in texts {
    text = normal_form(written)
    result.covers(text) and result.covers(letters_and_digits(text))
  }

  var sieve = Sieve(texts.size)
  for written in texts {
    text = normalize(written)
    sieve.add(text)
    sieve.add(without_marks(text))
  }

  sieve
}
