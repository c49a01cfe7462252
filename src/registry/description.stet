// What a stolen bicycle looks like. Volunteers get to see it.
pub module

import unicode
import ./printable { is_invisible, is_printable_line }

pub type Description = distinct Text
  where is_printable_line(it) and not is_invisible(it) and unicode.trim(it) == it

pub fn Description.read(written: Str) -> Description? {
  claim every description: Description {
    if Str(description) == written { result == description }
  }

  Description.of(unicode.trim(written))
}

expect Description.read("\u{a0} red  Trek 🚲\n") is some(text) and text == "red  Trek 🚲"

test "a description has something visible in it" {
  expect Description.read(each("", "  ", "\u{200b}", "\u{2060} \u{ad}")) is none
}

test "a description is one printable line" {
  written = each("red\ncase: ESX-3", "red\u{2028}Trek", "red\tTrek", "red\u{1b}[2J", "\u{202e}red")
  expect Description.read(written) is none
}
