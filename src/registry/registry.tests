import ./samples { number_of, reference_of, registry_of }

test "adding an entry again, however it's spelled, changes nothing" {
  expect registry_of([("WTU123456", "MET-1"), ("wtu 123-456", "MET-1")]).entries.size == 1
}

test "retiring leaves the number's other cases, and the case's other bicycles" {
  var registry = registry_of([("WTU123456", "MET-1"), ("WTU123456", "MET-2"), ("GX77", "MET-1")])
  registry.retire(number_of("wtu-123456"), reference_of("MET-1"))

  expect not registry.has(number_of("WTU123456"), reference_of("MET-1"))
  expect registry.has(number_of("WTU123456"), reference_of("MET-2"))
  expect registry.has(number_of("GX77"), reference_of("MET-1"))
}

test "a near miss retires nothing" {
  var registry = registry_of([("WTU103456", "MET-1")])
  (number, reference) = each(("WTU1O3456", "MET-1"), ("WTU103456", "MET-2"))

  expect registry.retire(number_of(number), reference_of(reference)) fails :not_registered
  expect registry.entries.size == 1
}
