import ./samples { number_of, reference_of, registry_of }

test "adding an entry again, however it's spelled, changes nothing" {
  expect registry_of([("WTU123456", "MET-1"), ("wtu 123-456", "MET-1")]).entries.size == 1
}

test "retiring leaves the number's other cases, and the case's other bicycles" {
  var registry = registry_of([("WTU123456", "MET-1"), ("WTU123456", "MET-2"), ("GX77", "MET-1")])
  registry.retire(number_of("wtu-123456"), reference_of("MET-1"))

  expect not registry.has(number_of("WTU123456"), reference_of("MET-1"))
  expect registry.has(number_of("WTU123456"), reference_of("MET-2"))
  expect registry.has(number_of("GX77"), reference_of("MET-1"))
}

test "a near miss retires nothing" {
  var registry = registry_of([("WTU103456", "MET-1")])
  (number, reference) = each(("WTU1O3456", "MET-1"), ("WTU103456", "MET-2"))

  expect registry.retire(number_of(number), reference_of(reference)) fails :not_registered
  expect registry.entries.size == 1
}

test "a reference can't hold four characters in a row of its own number" {
  reference = each("WTU108552C", "case wtu1", "27/8-55 2", "552c", "WTU/108/552", "5.5.2.c")
  expect registry_of([("WTU108552C", reference)]) fails :telling_reference
}

expect registry_of([("WTU108552C", "WTU/x/108/x/552")]).entries.size == 1
expect registry_of([("77", "MET-177")]) fails :telling_reference

test "a reference can't hold all of its own number in look-alikes" {
  entry = each(
    ("SN5501", "SM5S0I"),
    ("SN5501", "x 5m-ss.ql/27"),
    ("SN/55/01", "5N55O1"),
    ("12/345", "IZ/8AS"),
  )
  expect registry_of([entry]) fails :telling_reference
}

test "look-alikes are allowed for a short number, or for less than all of one" {
  entry = each(("SN550", "5MSSO"), ("12/345", "IZ8AS"), ("SN55012", "5MSSOI"), ("SN5501", "5MSXOI"))
  expect registry_of([entry]).entries.size == 1
}

test "look-alikes count for each of a case's numbers, and for no other" {
  first = ("GX77", "5N55O1")
  expect registry_of([first, ("SN5501", "5N55O1")]) fails :telling_reference
  expect registry_of([first, ("SN5501", "MET-1")]).entries.size == 2
  expect registry_of([("SN5501", "MET-1"), first]).entries.size == 2
}

test "a reference can't hold another entry's number, whichever is added first" {
  bicycle = ("GX7712", "MET-1")
  neighbor = ("WTU108552C", "with gx-7712")

  expect registry_of([bicycle, neighbor]) fails :telling_reference
  expect registry_of([neighbor, bicycle]) fails :given_away_by("with gx-7712")
}

test "a chance likeness to another entry's number is allowed" {
  expect registry_of([(each("20270", "A2027004"), "MET-1"), ("GX77", "2027-0041")]).entries.size
    == 2
}

test "another entry's number is telling from six characters on, wherever it stands" {
  reference = each("202700", "x 2027-00", "202700/x")
  expect registry_of([("202700", "MET-1"), ("GX77", reference)]) fails :telling_reference
}

test "eight in a row of another entry's number are telling, and seven aren't" {
  number = "WTU108552C47"
  at = each(0..=4)
  bicycle = (number, "MET-1")
  eight = "see {number[at..at + 8]}"
  seven = "see {number[at..at + 7]} or {number[at + 1..at + 8]}"

  expect registry_of([bicycle, ("GX77", eight)]) fails :telling_reference
  expect registry_of([("GX77", eight), bicycle]) fails :given_away_by(_)
  expect registry_of([bicycle, ("GX77", seven)]).entries.size == 2
  expect registry_of([("GX77", seven), bicycle]).entries.size == 2
}

test "another entry's number of seven characters is telling only as a whole" {
  expect registry_of([("AB12345", "MET-1"), ("GX77", "AB12345")]) fails :telling_reference
  expect registry_of([("AB12345", "MET-1"), ("GX77", "AB1234 or B12345")]).entries.size == 2
}

test "marks hide another entry's number in neither the number nor the reference" {
  bicycle = (each("GX7712", "GX/77/12"), "MET-1")
  neighbor = ("WTU108552C", each("with GX7712", "with gx.7712"))

  expect registry_of([bicycle, neighbor]) fails :telling_reference
  expect registry_of([neighbor, bicycle]) fails :given_away_by(_)
}

test "a number's marks still count toward a telling length" {
  expect registry_of([("12/34567", "MET 12/3")]) fails :telling_reference
  expect registry_of([("12/345", "MET-1"), ("GX77", "with 12/345")]) fails :telling_reference
  expect registry_of([("12/34/56789", "MET-1"), ("GX77", "12/34/56")]) fails :telling_reference
}

test "a ? is a mark in a reference or a number, and no look-alike" {
  // Each would be a look-alike if its ? could stand for a character.
  entry = each(("SN5501", "5N?5O1"), ("SN5501", "??????"), ("SN?501", "5N55O1"))
  expect registry_of([entry]).entries.size == 1
  expect registry_of([("GX7712", "MET-1"), ("AB99", "GX7?12")]).entries.size == 2

  expect registry_of([("SN5501", each("5N?55O1", "5?5?0?1"))]) fails :telling_reference
  expect registry_of([("SN?501", "5N?5O1")]) fails :telling_reference
}

test "a number that's mostly marks doesn't make every reference telling" {
  expect registry_of([(each("??????", "?????1"), "KENT-2"), ("GX77", "MET-1")]).entries.size == 2
}
