// Case references that give a number away.
import server/scenarios { read_file, run_command }
import /src/main {
  case_withheld, entry, given_away_by, one_entry, printed, registered, registry_file, retired,
  telling_reference, with_one_entry, with_registry, write_registry,
}

test "a reference that gives a number away is refused" with scenarios {
  with_one_entry(() => {
    expect run_command("registry add GX7712 --case bike-7712") == telling_reference
    expect read_file(registry_file) == one_entry
  })
}

test "a number that a reference gives away is accepted once that's replaced" with scenarios {
  with_one_entry(() => {
    expect run_command("registry add GX77 --case 'with AB1234'") == registered
    expect run_command("registry add AB1234 --case MET-9") == given_away_by("with AB1234")

    expect run_command("registry add GX77 --case MET-9") == registered
    expect run_command("registry retire GX77 --case 'with AB1234'") == retired
    expect run_command("registry add AB1234 --case MET-9") == registered
  })
}

test "a saved reference with most of its own number is retired, and then replaced" with scenarios {
  with_registry([entry("WTU108552C", "WTU108552")], () => {
    expect run_command("registry add WTU108552C --case MET-41") == given_away_by("WTU108552")

    expect run_command("registry retire WTU108552C --case WTU108552") == retired
    expect run_command("registry add WTU108552C --case MET-41") == registered
  })
}

test "a reference with two of its numbers is replaced once both are retired" with scenarios {
  both = "WTU108552C and GX40517799"
  with_registry([entry("WTU108552C", both), entry("GX40517799", both)], () => {
    expect run_command("registry retire WTU108552C --case '{both}'") == retired
    expect run_command("registry add WTU108552C --case MET-41") == given_away_by(both)

    expect run_command("registry retire GX40517799 --case '{both}'") == retired
    expect run_command("registry add WTU108552C --case MET-41") == registered
    expect run_command("registry add GX40517799 --case MET-41") == registered
  })
}

test "a telling reference in a hand-written registry is withheld" with scenarios {
  with_registry([entry("WTU108552C", "bike 108552")], () => {
    expect run_command("check WTU1O8552C") == printed("strong\n{case_withheld}")
    expect run_command("check WTU108553C") == printed("weak\n")
    expect run_command("registry retire WTU108552C --case 'bike 108552'") == retired
  })
}

test "punctuation doesn't hide a number in its reference" with scenarios {
  (number, reference) = each(
    ("WTU108552C", "WTU/108/552"),
    ("AB123456", "A.B.1.2.3.4.5.6"),
    ("AB/123/456", "AB123456"),
    ("QW7733", "QW\u{2060}77\u{2060}33"),
  )
  with_one_entry(() => {
    expect run_command("registry add {number.replace("/", "")} --case {reference}")
      == telling_reference

    write_registry([entry(number, reference)])
    expect run_command("check {number}") == printed("exact\n{case_withheld}")
  })
}

test "a reference can hold seven in a row of another number, but not eight" with scenarios {
  with_one_entry(() => {
    expect run_command("registry add WTU777000K --case 'see {each("WTU108552", "WTU10855")}'")
      == telling_reference
    expect read_file(registry_file) == one_entry
    expect run_command("registry add WTU777000K --case 'see WTU1085'") == registered
    expect run_command("check WTU777000K") == printed("exact\ncase: see WTU1085\n")
  })
}

test "a number is refused if a reference holds eight in a row of it" with scenarios {
  reference = "with u/108/552/c"
  with_registry([entry("GX40417799", reference)], () => {
    expect run_command("registry add WTU108552C --case MET-41") == given_away_by(reference)
  })
}

test "a saved reference with eight in a row of another number is withheld" with scenarios {
  entries = [
    entry("WTU108552C", "MET-41"),
    entry("WTU777000K", "see WTU108552"),
    entry("WTU777000K", "KENT-7"),
  ]
  with_registry(entries, () => {
    expect run_command("check WTU777OOOK") == printed("strong\ncase: KENT-7\n{case_withheld}")
    expect run_command("registry retire WTU777000K --case 'see WTU108552'") == retired
    expect run_command("check WTU777OOOK") == printed("strong\ncase: KENT-7\n")
  })
}

test "a reference that's its own number in look-alikes is refused, or withheld" with scenarios {
  (number, reference) = each(("SN5501", "5N55O1"), ("GX1001", "ref 6x/io/ol"))
  with_one_entry(() => {
    expect run_command("registry add {number} --case '{reference}'") == telling_reference
    expect read_file(registry_file) == one_entry

    write_registry([entry(number, reference)])
    expect run_command("check {number}") == printed("exact\n{case_withheld}")
    expect run_command("registry retire {number} --case '{reference}'") == retired
  })
}

test "look-alikes don't chain, so D doesn't stand for 8" with scenarios {
  with_one_entry(() => {
    expect run_command("registry add GX1881 --case GXIDDI") == registered
    expect run_command("check GX1881") == printed("exact\ncase: GXIDDI\n")
  })
}
