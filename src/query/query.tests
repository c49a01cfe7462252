import /src/registry/samples { number_of, registry_of }

fn ask(pairs: [(Str, Str)], typed: Str) -> Text {
  look_up(registry_of(pairs), number_of(typed)).report()
}

fn ask_one_entry(typed: Str) -> Text { ask([("WTU108552C", "MET-41")], typed) }

expect ask_one_entry("wtu 108-552 c") == "exact\ncase: MET-41\n"
expect ask_one_entry("WTU1O8552C") == "strong\ncase: MET-41\n"
expect ask_one_entry("WTUIOB552C") == "strong\ncase: MET-41\n"
expect ask_one_entry("WTUIOBS52C") == "weak\n"
expect ask_one_entry("WTU108553C") == "weak\n"
expect ask_one_entry("WTU10855") == "weak\n"
expect ask_one_entry("WTU1O855") == "none\n"
expect ask([], "WTU108552C") == "none\n"

test "only the nearest entry is named, wherever it is in the registry" {
  near = ("AB100", "NEAR")
  far = ("A8IO0", "FAR")
  expect ask(each([near, far], [far, near]), "AB10O") == "strong\ncase: NEAR\n"
}

test "a tie names each case once, in the order they were added" {
  pairs = [("XY0", "MET-2"), ("XYO", "MET-1"), ("XYQ", "MET-2")]
  expect ask(pairs, "XYD") == "strong\ncase: MET-2\ncase: MET-1\n"
}
