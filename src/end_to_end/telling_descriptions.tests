// Descriptions that give a number away.
import server/scenarios { read_file, run_command }
import /src/main {
  case_withheld, description_withheld, entry, json_of, printed, registered, registered_with,
  registry_file, retired, reword, started, telling_reference, warning, with_no_registry,
  with_one_entry, with_registry,
}

test "a description with its own number is saved but not shown, and the case is" with scenarios {
  description = each("red Trek, frame WTU108552C", "ends in 552-c", "red w7u1o8ss2c")
  with_one_entry(() => {
    expect run_command("registry add WTU108552C --case MET-41 --description '{description}'")
      == registered_with(reword)
    expect read_file(registry_file) == json_of([entry("WTU108552C", "MET-41", description)])
    expect run_command("check WTU108?52C")
      == printed("strong\ncase: MET-41\n{description_withheld}{warning}")
  })
}

test "a description is left out for as long as a number in it is registered" with scenarios {
  description = "taken with GX40917"
  shown = printed("exact\ncase: MET-41\nbicycle: {description}\n")
  with_registry([entry("WTU108552C", "MET-41", description)], () => {
    expect run_command("check WTU108552C") == shown

    expect run_command("registry add GX40917 --case KENT-7") == registered
    expect run_command("check GX40917") == printed("exact\ncase: KENT-7\n")
    expect run_command("check WTU108552C") == printed("exact\ncase: MET-41\n{description_withheld}")

    expect run_command("registry retire GX40917 --case KENT-7") == retired
    expect run_command("check WTU108552C") == shown
  })
}

test "a description with a part of another number in its case isn't shown" with scenarios {
  entries = [
    entry("AB77341906", "MET-41"),
    entry("WTU108552C", "MET-41", "red Trek, taken with the one ending 7341906"),
    entry("WTU108552C", "KENT-7", "red Trek hybrid"),
  ]
  with_registry(entries, () => {
    expect run_command("check wtu1o8552c") == printed(
      "strong\ncase: MET-41\n{description_withheld}case: KENT-7\nbicycle: red Trek hybrid\n"
    )
  })
}

test "the coordinator and the volunteer are both told of a withheld description" with scenarios {
  with_registry([entry("GX51790C", "KENT-7", "blue tandem")], () => {
    added = run_command("registry add GX51700C --case KENT-7 --description 'red Trek, 700c wheels'")
    expect run_command("check GX517?0C")
      == printed("strong\ncase: KENT-7\nbicycle: blue tandem\n{description_withheld}{warning}")
    expect added == registered_with(reword)
  })
}

test "a named case ends with one notice, and only for its nearest entries" with scenarios {
  entries = [
    entry("GX40917", "KENT-7", "ends 0917"),
    entry("GX40517", "KENT-7", "blue tandem"),
    entry("GX40317", "KENT-7", "ends 0317"),
    entry("GX40217", "see GX40", "ends 0217"),
    entry("GX40617", "MET-41"),
    entry("SN550123", "MET-41", "ends 0123"),
  ]
  with_registry(entries, () => {
    kent = "case: KENT-7\nbicycle: blue tandem\n"
    rest = "case: MET-41\n{case_withheld}{warning}"
    expect run_command("check GX40?17") == printed("strong\n{kent}{description_withheld}{rest}")
    expect run_command("check GX40517") == printed("exact\n{kent}")
    expect run_command("check GX40917X") == printed("weak\n")
  })
}

test "add warns only of the description that it's given, and has saved" with scenarios {
  add = "registry add GX51700C --case KENT-7"
  with_no_registry(() => {
    expect run_command("{add} --description 700c") == registered_with("{started}{reword}")

    expect run_command(add) == registered
    expect run_command("registry add GX51700C --case 'see 1700' --description 700c")
      == telling_reference
    expect run_command("{add} --description 'red Trek'") == registered
    expect run_command("check GX51700C") == printed("exact\ncase: KENT-7\nbicycle: red Trek\n")
  })
}

test "add doesn't warn that its number gets an older description withheld" with scenarios {
  with_registry([entry("GX51790C", "KENT-7", "blue tandem, 700c wheels")], () => {
    expect run_command("registry add GX51700C --case KENT-7") == registered
    expect run_command("check GX51790C") == printed("exact\ncase: KENT-7\n{description_withheld}")
  })
}
