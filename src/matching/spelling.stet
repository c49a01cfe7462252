// What it means for two texts to be the same frame number. This is for claims, and is kept apart
// from the code that normalizes, so that one slip can't change both.
pub module

import unicode

// An invisible character is a space of no width.
pub spec fn is_space_or_dash(c: Char) -> Bool {
  c.is_space()
    or unicode.category(c) is :dash_punctuation
    or c == '\u{2212}'
    or unicode.is_default_ignorable(c)
}

pub spec fn capital(c: Char) -> Char { unicode.upper_char(unicode.fold_char(c)) }

// On an ordinary keyboard, only the space, the hyphen and the keys from tab to return are ignored,
// and only a letter's two cases are taken for each other.
pub proof fn ascii_is_read_plainly(c: Char) {
  require Int(c) < 128

  claim is_space_or_dash(c) == (c is ' ' | '-' | '\t'..='\r')
  claim capital(c) == c.upper_ascii()
}

pub spec fn normal_form(written: Str) -> [Char] { normal_chars(written.chars.remaining()) }

pub spec fn normal_chars(chars: [Char]) -> [Char] {
  chars.filter(c => not is_space_or_dash(c)).map(c => capital(c))
}

// Whether a number's normal form has only what's stamped on frames, or typed for what can't be
// read.
pub spec fn is_plainly_written(chars: [Char]) -> Bool {
  every c in chars { 'A' <= c <= 'Z' or '0' <= c <= '9' or c == '?' }
}

// This is true, but the prover can't follow Unicode's tables that far. So the claims that need it
// have it as their condition, and frame_number.tests tries it on every character.
pub spec fn is_normalizing_stable() -> Bool {
  every c: Char {
    is_space_or_dash(c) or (capital(capital(c)) == capital(c) and not is_space_or_dash(capital(c)))
  }
}

pub spec fn is_normal(chars: [Char]) -> Bool {
  claim if result { normal_chars(chars) == chars }

  every c in chars { capital(c) == c and not is_space_or_dash(c) }
}

// Whether a and b differ in nothing but case, spaces and dashes.
pub spec fn is_respelling(a: Str, b: Str) -> Bool {
  is_respelled(a.chars.remaining(), b.chars.remaining())
}

spec fn is_respelled(a: [Char], b: [Char]) -> Bool {
  decreases a.size + b.size

  if a.last() is some(c) and is_space_or_dash(c) { return is_respelled(a[..a.size - 1], b) }
  if b.last() is some(c) and is_space_or_dash(c) { return is_respelled(a, b[..b.size - 1]) }
  if a.is_empty() or b.is_empty() { return a.is_empty() and b.is_empty() }
  capital(a[a.size - 1]) == capital(b[b.size - 1])
    and is_respelled(a[..a.size - 1], b[..b.size - 1])
}

pub proof fn only_respellings_are_equal(a: Str, b: Str) {
  claim (normal_form(a) == normal_form(b)) == is_respelling(a, b)

  only_respelled_chars_are_equal(a.chars.remaining(), b.chars.remaining())
}

proof fn only_respelled_chars_are_equal(a: [Char], b: [Char]) {
  claim (normal_chars(a) == normal_chars(b)) == is_respelled(a, b)
}
