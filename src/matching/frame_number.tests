fn reads_as(written: Str, normal: Str) -> Bool {
  FrameNumber.read(written) is some(number) and number.chars == normal.char_list()
}

test "case, spaces and dashes are normalized" {
  expect reads_as(" wtu 123-456c\t", "WTU123456C")
  expect reads_as("хвз 0412", "ХВЗ0412")
}

test "typographic spaces and dashes are dropped too" {
  separator = each("\u{a0}", "\u{2009}", "\u{200b}", "\u{ad}", "\u{2011}", "–", "—", "−")
  expect reads_as("AB{separator}12", "AB12")
}

test "every other character counts" { expect reads_as("a/0.o_?", "A/0.O_?") }

test "spaces and dashes alone aren't a number" {
  expect FrameNumber.read(each("", " ", "- -")) is none
}

// The registry saves the normal form, and normalizes it again when it's loaded.
test "no character changes when it's normalized a second time" {
  for code in 0..=0x10ffff {
    c = Char.of(u32(code)) else continue
    if is_separator(c) { continue }
    normal = upper_case(c)
    expect upper_case(normal) == normal and not is_separator(normal)
  }
}
