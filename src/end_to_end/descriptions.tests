// Saving descriptions, and which ones an answer has.
import server/scenarios { read_file, run_command }
import /src/main {
  case_withheld, entry, failed, json_of, one_entry, printed, registered, registry_file, retired,
  warning, with_one_entry, with_registry,
}

test "a description is trimmed, replaced in place, kept, and erased with its entry" with scenarios {
  add = "registry add WTU108552C --case MET-41"
  other = entry("GX40917", "MET-41", "blue tandem")
  with_one_entry(() => {
    expect run_command("registry add GX40917 --case MET-41 --description '  blue tandem '")
      == registered
    for description in ["red Trek", "green Trek"] {
      for command in ["{add} --description '{description}'", add] {
        expect run_command(command) == registered
        expect read_file(registry_file)
          == json_of([entry("WTU108552C", "MET-41", description), other])
      }
    }

    expect run_command("registry retire WTU108552C --case MET-41") == retired
    expect run_command(add) == registered
    expect read_file(registry_file) == json_of([other, entry("WTU108552C", "MET-41")])
  })
}

test "a new description goes to each copy of its entry, and to no other case" with scenarios {
  other = entry("GX77", "MET-2", "red")
  with_registry([entry("GX77", "MET-1", "red"), other, entry("gx-77", "MET-1")], () => {
    expect run_command("registry add GX77 --case MET-1 --description blue") == registered
    expect read_file(registry_file)
      == json_of([entry("GX77", "MET-1", "blue"), other, entry("GX77", "MET-1", "blue")])
  })
}

test "a description that's blank or isn't one printable line changes nothing" with scenarios {
  written = each("", " ", "\u{200b}", "blue tandem\ncase: ESX-3", "red\u{1b}[2J", "caf\u{10fee9}")
  arguments = each("GX40917 --case KENT-7", "WTU108552C --case MET-41")
  with_one_entry(() => {
    expect run_command("registry add {arguments} --description '{written}'")
      == failed(2, "a description has to be one line of printable text")
    expect read_file(registry_file) == one_entry
  })
}

test "a strong or exact match is described, and no other" with scenarios {
  add = "registry add 'WTU 108-552C' --case MET-41 --description '  red Trek hybrid, bent rack '"
  lines = "case: MET-41\nbicycle: red Trek hybrid, bent rack\n"
  with_registry([entry("GX40917", "KENT-7")], () => {
    expect run_command(add) == registered
    expect run_command("registry add WTU108552C --case MET-41") == registered
    expect run_command("check wtu1o8552c") == printed("strong\n{lines}")
    expect run_command("check WTU108552C") == printed("exact\n{lines}")
    expect run_command("check WTU108553C") == printed("weak\n")
    expect run_command("check SN550123") == printed("none\n")
  })
}

test "each named case has its nearest bicycles, oldest first and each text once" with scenarios {
  rest = "case: MET-41\n{case_withheld}{warning}"
  entries = [
    entry("GX40917", "KENT-7", "blue tandem"),
    entry("GX40517", "MET-41"),
    entry("GX40217", "see GX40", "green cruiser"),
    entry("GX40317", "KENT-7", "black racer"),
    entry("GX40617", "KENT-7", "blue tandem"),
    entry("SN550123", "KENT-7", "pink tricycle"),
  ]
  with_registry(entries, () => {
    expect run_command("check GX40?17")
      == printed("strong\ncase: KENT-7\nbicycle: blue tandem\nbicycle: black racer\n{rest}")

    expect run_command("registry add GX40917 --case KENT-7 --description 'navy tandem'")
      == registered
    lines = "bicycle: navy tandem\nbicycle: black racer\nbicycle: blue tandem\n"
    expect run_command("check GX40?17") == printed("strong\ncase: KENT-7\n{lines}{rest}")
  })
}

test "two cases can show the same text, and a near entry isn't a nearest one" with scenarios {
  entries = [
    entry("GX4O", "MET-1", "blue"),
    entry("GX40", "MET-2", "red"),
    entry("GX40", "MET-1", "red"),
  ]
  with_registry(entries, () => {
    expect run_command("check GX40")
      == printed("exact\ncase: MET-2\nbicycle: red\ncase: MET-1\nbicycle: red\n")
  })
}
