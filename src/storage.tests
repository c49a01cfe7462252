import ./registry/samples { number_of, reference_of }

fn reloads(pairs: [(Text, Text)]) -> Bool {
  registry = Registry(pairs.filter_map(((number, reference)) => {
    Entry(try FrameNumber.read(number), try CaseReference.read(reference))
  }))

  loaded = decode(encode(registry))
  loaded.entries.map(entry => (entry.number.expose(), copy entry.reference))
    == registry.entries.map(entry => (entry.number.expose(), copy entry.reference))
}

test "any entries load as they were saved" (pairs: List<(Text, Text)>) { expect reloads(pairs) }

test "characters that JSON escapes, and those that fold oddly, load as they were saved" {
  number = each("A\"\\1", "A\u{0}\u{7f}", "ıİßẞǅ\u{212a}", "\u{10428}\u{10ffff}")
  registry = Registry([Entry(number_of(number), reference_of("\"27\\41\" 🚲"))])
  expect decode(encode(registry)).has(number_of(number), reference_of("\"27\\41\" 🚲"))
}
