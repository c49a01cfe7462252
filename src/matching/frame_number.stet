// A frame number in its normal form: upper case, with no spaces or dashes.
pub module

import unicode
import ./spelling {
  capital, is_normal, is_normalizing_stable, is_plainly_written, is_space_or_dash, normal_form,
}

// What's typed in place of one character that can't be read.
pub const unreadable = '?'

const minus_sign = '\u{2212}'

pub type FrameNumber { pub readonly chars: List<Char> }
  claim not @chars.is_empty()
  claim if is_normalizing_stable() { is_normal(@chars) }

// Returns none if there's nothing but spaces and dashes.
pub fn FrameNumber.read(written: Str) -> FrameNumber? {
  claim (result is none) == normal_form(written).is_empty()
  claim if result is some(number) { number.chars == normal_form(written) }

  chars = normalize(written)
  if chars.is_empty() { none } else { FrameNumber { chars } }
}

pub fn FrameNumber.is_whole(self) -> Bool { not @chars.has(unreadable) }

pub fn FrameNumber.is_plain(self) -> Bool {
  claim result == is_plainly_written(@chars)

  @chars.all(c => c is 'A'..='Z' | '0'..='9' or c == unreadable)
}

pub fn normalize(written: Str) -> List<Char> {
  claim result == normal_form(written)

  var chars = written.char_list()
  chars.retain(c => not is_separator(c))
  chars.map(c => upper_case(c))
}

// Folding first brings together the letters that have two capitals, such as K and the kelvin sign.
fn upper_case(c: Char) -> Char {
  claim result == capital(c)

  unicode.upper_char(unicode.fold_char(c))
}

// A number that's pasted from a report often has typographic spaces and dashes. It may also have
// invisible characters, such as marks of direction, which are taken for spaces of no width.
fn is_separator(c: Char) -> Bool {
  claim result == is_space_or_dash(c)

  c.is_space()
    or unicode.category(c) is :dash_punctuation
    or c == minus_sign
    or unicode.is_default_ignorable(c)
}
