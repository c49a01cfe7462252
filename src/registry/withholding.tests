import ./samples { number_of, reference_of }

// Says whether this description of WTU108552C, in the case MET-41, is withheld.
fn is_withheld(written: Str, others: [(Str, Str, Description?)] = []) -> Bool {
  description = Description.read(written) else panic("a test's description is invalid")
  var registry = Registry()
  registry.add(number_of("WTU108552C"), "MET-41", description)
  for (number, reference, other) in others {
    registry.add(number_of(number), reference_of(reference), other)
  }

  Caption.of_description(description, "MET-41").is_withheld(registry)
}

test "a description gives its own number away as a reference would" {
  expect is_withheld(each("red, frame WTU108552C", "ends 5.5.2-c", "red w7u1o8ss2c"))
  expect not is_withheld(each("red Trek", "Trek 552", "w7u1o8ss2"))
}

test "a description gives another entry's number away as a reference would" {
  reference = each("MET-41", "KENT-7")
  expect is_withheld("taken with gx 409/17", [("GX40917", reference, none)])
  expect is_withheld("like 55012399", [("SN55012399", reference, none)])
  expect not is_withheld("like 5501239", [("SN55012399", "KENT-7", none)])
}

test "a description is its own for every number in its case, and for no other" {
  (written, number) = each(
    ("Trek 7300", "GX730017"),
    ("like 5501239", "SN55012399"),
    ("with 48/213", "48213"),
    ("size 77", "77"),
    ("with 5n55o1", "SN5501"),
  )
  description = each(none, Description.read("blue"), Description.read(written))
  expect is_withheld(written, [(number, "MET-41", description)])
  expect not is_withheld(written, [(number, each("KENT-7", "met-41"), description)])
}

test "a text is judged alike whether or not it's long enough for its case to be indexed" {
  padding = "x".repeat(each(0, 100))
  others = [("SN5501", "MET-41", Description.read("blue"))]
  expect is_withheld("{padding}{each("5.5.2-c", "5n55o1")}", others)
  expect not is_withheld("{padding}{each("552", "5n55o")}", others)
}
