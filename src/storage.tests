import ./registry/samples { number_of, reference_of }

fn reloads(rows: [(Text, Text, Text)]) -> Bool {
  registry = Registry(rows.filter_map(((number, reference, description)) => {
    Entry(
      try FrameNumber.read(number),
      try CaseReference.read(reference),
      Description.read(description),
    )
  }))

  rows_of(decode(encode(registry))) == rows_of(registry)
}

fn rows_of(registry: Registry) -> List<(Text, CaseReference, Description?)> {
  registry.entries.map(
    entry => (entry.number.expose(), copy entry.reference, copy entry.description)
  )
}

test "any entries load as they were saved" (rows: List<(Text, Text, Text)>) { expect reloads(rows) }

test "characters that JSON escapes, and those that fold oddly, load as they were saved" {
  number = each("A\"\\1", "A\u{0}\u{7f}", "ıİßẞǅ\u{212a}", "\u{10428}\u{10ffff}")
  registry = Registry([Entry(number_of(number), reference_of("\"27\\41\" 🚲"))])
  expect decode(encode(registry)).has(number_of(number), reference_of("\"27\\41\" 🚲"))
}

test "a description is saved beside its entry, and an entry without one has no such field" {
  described = `{"number":"GX77","reference":"MET-9","description":"red 26\" Trek"}`
  plain = `{"number":"GX78","reference":"MET-9"}`
  saved = "\{\"entries\":[{described},{plain}]}"
  expect encode(decode(saved)) == saved.bytes
}
