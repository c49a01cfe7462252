// When a text that's shown gives a number away, as README.md words it. This is for claims, and is
// kept apart from the code that looks for such texts, so that one slip can't change both.
pub module

import unicode
import /src/matching/costs { is_likely_misreading }
import /src/matching/spelling { normal_form }
import ./case_reference { CaseReference }
import ./registry { Bicycle, Entry, Registry }
import ./telling_rule { TellingRule }

// Whether the text has these characters in a row.
pub spec fn has_run(text: [Char], run: [Char]) -> Bool {
  any at in 0..=text.size - run.size { text[at..at + run.size] == run }
}

pub spec fn shares_a_run(text: [Char], number: [Char], length: Int) -> Bool {
  length >= 0 and any at in 0..=number.size - length { has_run(text, number[at..at + length]) }
}

// Whether the text has these characters in a row, ignoring its case, spaces and dashes.
pub spec fn spells_out(written: Str, chars: [Char]) -> Bool { has_run(normal_form(written), chars) }

// What's left to read of a number or a text when its marks, such as / and ., are passed over.
pub spec fn letters_and_digits(chars: [Char]) -> [Char] {
  chars.filter(c => unicode.is_letter(c) or unicode.is_digit(c))
}

// Whether a reader finds these characters in the text, however it's punctuated.
pub spec fn can_be_read_in(written: Str, chars: [Char]) -> Bool {
  has_run(letters_and_digits(normal_form(written)), chars)
}

// Whether the number, wherever it's laid along the text, meets a character that's plainly wrong.
// Here a ? is a mark like any other, though it costs little in a distance.
pub spec fn differs_everywhere(text: [Char], number: [Char]) -> Bool {
  every at in 0..=text.size - number.size {
    any i in 0..number.size {
      text[at + i] != number[i] and not is_likely_misreading(text[at + i], number[i])
    }
  }
}

// Four characters in a row of the number, or all of a shorter one.
spec fn shows_four(text: [Char], number: [Char]) -> Bool {
  claim if not number.is_empty() and has_run(text, number) { result }

  if number.size < 4 { return not number.is_empty() and has_run(text, number) }
  any at in 0..=number.size - 4 { has_run(text, number[at..at + 4]) }
}

// Eight characters in a row of the number, or all of one that has six or seven.
spec fn shows_eight(text: [Char], number: [Char]) -> Bool {
  claim if number.size >= 6 and has_run(text, number) { result }
  claim if result { shows_four(text, number) }

  if number.size < 8 { return number.size >= 6 and has_run(text, number) }
  any at in 0..=number.size - 8 { has_run(text, number[at..at + 8]) }
}

// All of a number of six characters or more, with each as it is or as a likely misreading.
pub spec fn shows_look_alike(text: [Char], number: [Char]) -> Bool {
  claim result or number.size < 6 or differs_everywhere(text, number)

  number.size >= 6 and any at in 0..=text.size - number.size {
    every i in 0..number.size {
      text[at + i] == number[i] or is_likely_misreading(text[at + i], number[i])
    }
  }
}

pub spec fn shows_under(rule: TellingRule, text: [Char], number: [Char]) -> Bool {
  match rule {
    :own_case => shows_four(text, number) or shows_look_alike(text, number)
    :other_case => shows_eight(text, number)
  }
}

// The two are compared with their marks, and then by letters and digits alone.
pub spec fn gives_away_under(rule: TellingRule, written: Str, number: [Char]) -> Bool {
  text = normal_form(written)
  shows_under(rule, text, number)
    or shows_under(rule, letters_and_digits(text), letters_and_digits(number))
}

pub proof fn own_case_is_stricter(written: Str, number: [Char]) {
  require gives_away_under(:other_case, written, number)

  claim gives_away_under(:own_case, written, number)
}

// Whether a text that's shown under this case gives the entry's number away.
pub spec fn gives_away(text: Str, case: Str, entry: Entry) -> Bool {
  if Str(entry.reference) == case {
    gives_away_under(:own_case, text, entry.number.chars())
  } else {
    gives_away_under(:other_case, text, entry.number.chars())
  }
}

pub spec fn reference_gives_away(reference: CaseReference, entry: Entry) -> Bool {
  gives_away(Str(reference), Str(reference), entry)
}

// Whether it gives any registered number away.
pub spec fn is_telling(text: Str, case: Str, registry: Registry) -> Bool {
  any entry in registry.entries { gives_away(text, case, entry) }
}

pub spec fn is_reference_telling(reference: CaseReference, registry: Registry) -> Bool {
  is_telling(Str(reference), Str(reference), registry)
}

pub spec fn is_description_telling(bicycle: Bicycle, registry: Registry) -> Bool {
  is_telling(Str(bicycle.description), Str(bicycle.reference), registry)
}
