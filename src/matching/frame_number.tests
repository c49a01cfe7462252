fn reads_as(written: Str, normal: Str) -> Bool {
  FrameNumber.read(written) is some(number) and number.chars == normal.char_list()
}

fn all_chars() -> List<Char> {
  var chars = List<Char>()
  for code in 0..=0x10ffff { chars.push(Char.of(u32(code)) else continue) }
  chars
}

fn is_invisible(c: Char) -> Bool {
  match Int(c) {
    0x34f | 0x61c | 0x115f | 0x1160 | 0x17b4 | 0x17b5 | 0x180b..=0x180f | 0x200b..=0x200f => true
    0x202a..=0x202e | 0x2060..=0x206f | 0x3164 | 0xfe00..=0xfe0f | 0xffa0 | 0xfff0..=0xfff8 => true
    0x1bca0..=0x1bca3 | 0x1d173..=0x1d17a | 0xe0000..=0xe0fff => true
    else => false
  }
}

test "case, spaces and dashes are normalized" {
  expect reads_as(" wtu 123-456c\t", "WTU123456C")
  expect reads_as("хвз 0412", "ХВЗ0412")
}

test "typographic spaces and dashes are dropped too" {
  separator = each("\u{a0}", "\u{2009}", "\u{200b}", "\u{ad}", "\u{2011}", "–", "—", "−")
  expect reads_as("AB{separator}12", "AB12")
}

test "every other character counts" { expect reads_as("a/0.o_?", "A/0.O_?") }

test "spaces and dashes alone aren't a number" {
  expect FrameNumber.read(each("", " ", "- -")) is none
}

// The registry saves the normal form, and normalizes it again when it's loaded. The proof that it
// loads as it was saved rests on this test, through `is_normalizing_stable`.
test "no character changes when it's normalized a second time" {
  for c in all_chars() {
    if is_separator(c) { continue }
    normal = upper_case(c)
    expect upper_case(normal) == normal and not is_separator(normal)
  }
}

// The proofs take Unicode's tables as they come, so the tests below go through those.
test "just these characters are ignored" {
  spaces = "\t\n\u{b}\u{c}\r \u{85}\u{a0}\u{1680}\u{2028}\u{2029}\u{202f}\u{205f}\u{3000}\u{feff}"
  dashes = "-\u{ad}\u{58a}\u{5be}\u{1400}\u{1806}\u{2212}\u{2e17}\u{2e1a}\u{2e3a}\u{2e3b}\u{2e40}"
    + "\u{2e5d}\u{301c}\u{3030}\u{30a0}\u{fe31}\u{fe32}\u{fe58}\u{fe63}\u{ff0d}\u{10d6e}\u{10ead}"
  listed = Set.of(spaces.char_list() + dashes.char_list())
  for c in all_chars() {
    is_typographic = c is '\u{2000}'..='\u{200b}' | '\u{2010}'..='\u{2015}'
    expect is_separator(c) == (is_typographic or listed.has(c) or is_invisible(c))
  }
}

test "every letter is read alike in each of its cases, but for the dotted capital I" {
  expect all_chars().filter(c => {
    upper_case(unicode.lower_char(c)) != upper_case(c)
      or upper_case(unicode.upper_char(c)) != upper_case(c)
  }) == ['İ']
}

test "no character is read as a different letter, but for the dotless i" {
  expect all_chars().filter(c => unicode.fold_char(upper_case(c)) != unicode.fold_char(c)) == ['ı']
}

test "only the plain question mark is read as unreadable" {
  expect all_chars().filter(c => upper_case(c) == unreadable) == ['?']
}

expect reads_as("ıİßẞ", "Iİßß")
