test "no character that can't be seen ever counts in a number" {
  is_added = each(false, true)
  for code in 0..=0x10ffff {
    c = Char.of(u32(code)) else continue
    written = "A{c}1"
    number = (if is_added {
      read_number_to_add(written)
    } else {
      read_number_to_check(written)
    }) catch _ {
      continue
    }

    is_visible = unicode.is_printable(c) and not unicode.is_default_ignorable(c)
    expect is_visible or number.chars == ['A', '1']
  }
}

test "any character that can be seen is looked up, and just the plain ones are registered" {
  // The last three are other cases of I, S and K.
  plain = "ABCDEFGHIJKLMNOPQRSTUVWXYZabcdefghijklmnopqrstuvwxyz0123456789ıſ\u{212a}".char_list()
  for code in 0..=0x10ffff {
    c = Char.of(u32(code)) else continue
    if not unicode.is_printable(c) { continue }
    expect read_number_to_check("ABC{c}123") succeeds
    if plain.has(c) or FrameNumber.read("{c}") is none {
      expect read_number_to_add("A{c}1") succeeds
    } else if c != '?' {
      expect read_number_to_add("A{c}1") fails :not_plain
    }
  }
}
