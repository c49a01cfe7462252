// The ? that stands for a character that can't be read.
import server/scenarios { read_file, run_command, write_file }
import /src/main {
  case_withheld, entry, garbled, not_plain, not_registered, not_whole, one_entry, printed,
  registered, registry_file, retired, too_unreadable, warning, with_no_registry, with_one_entry,
  with_registry, write_registry,
}

test "a query can't have three ?, or any with fewer than six other characters" with scenarios {
  typed = each("WTU1???52C", "SN-55 ?1", "SN550??", "SN55\u{200b}?1", "?", "-?", "WTU1???52C\u{1d}")
  with_no_registry(() => {
    expect run_command("check '{typed}'") == too_unreadable
    for contents in [one_entry, "damaged"] {
      write_file(registry_file, contents)
      expect run_command("check '{typed}'") == too_unreadable
    }
  })
}

test "a query may have two ? and six other characters, or be short with none" with scenarios {
  with_one_entry(() => {
    expect run_command("check {each("SN5501?", "?SN5501?", "S")}") == printed("none\n")
    expect run_command("check {each("SN/55.??", "S？？？")}") == not_plain
    expect run_command("check SN5501?\u{1d}") == garbled
  })
}

test "a match with a ? ends with a warning, unless it's weak or none" with scenarios {
  with_one_entry(() => {
    expect run_command("check '{each("WTU108?52C", "?TU108552?", "wtu 1o8-?5?c")}'")
      == printed("strong\ncase: MET-41\n{warning}")
    expect run_command("check WTU1OB?5?C") == printed("weak\n")
    expect run_command("check WTU108552C?") == printed("weak\n")
    expect run_command("check GX40?17") == printed("none\n")
  })
}

test "a ? names each nearest case that fits, and the warning comes last" with scenarios {
  entries = [
    entry("GX40917", "KENT-7"),
    entry("GX4O317", "ESX-3"),
    entry("GX40217", "see GX40"),
    entry("GX40517", "MET-41"),
  ]
  with_registry(entries, () => {
    expect run_command("check GX40?17")
      == printed("strong\ncase: KENT-7\ncase: MET-41\n{case_withheld}{warning}")
    expect run_command("check GX402?7") == printed("strong\n{case_withheld}{warning}")
  })
}

test "an answer is the same whatever is under a ?" with scenarios {
  with_no_registry(
    () => for hidden in ["55", "S5", "0X", "/Ж", "5?"] {
      write_registry([entry("WTU108{hidden}2C", "MET-41")])
      expect run_command("check WTU108??2C") == printed("strong\ncase: MET-41\n{warning}")
    }
  )
}

test "a saved ? fits any character, and only a typed one brings on the warning" with scenarios {
  with_registry([entry("GX40?17799", "KENT-7")], () => {
    expect run_command("check GX40517799") == printed("strong\ncase: KENT-7\n")
    expect run_command("check GX4017799") == printed("weak\n")
    expect run_command("check GX40?17799") == printed("exact\ncase: KENT-7\n{warning}")
    expect run_command("check GX405177?9") == printed("strong\ncase: KENT-7\n{warning}")
  })
}

test "a number with a ? can't be registered, whatever else is wrong" with scenarios {
  number = each("GX40?17799", "?", "WTU108552C?", "WTU1???52C", "GX40?17799\u{1d}")
  with_one_entry(() => {
    expect run_command("registry add {number} --case {each("KENT-7", "GX40", "' '")}") == not_whole
    expect read_file(registry_file) == one_entry
  })
}

test "a number with a ? starts no registry" with scenarios {
  with_no_registry(() => {
    expect run_command("registry add GX40?17799 --case KENT-7") == not_whole
    expect read_file(registry_file) is none
  })
}

test "a ? doesn't retire an entry that merely fits" with scenarios {
  with_one_entry(() => {
    expect run_command("registry retire {each("WTU108?52C", "??????????")} --case MET-41")
      == not_registered
    expect read_file(registry_file) == one_entry
  })
}

test "a saved number with a ? is kept until it's retired as it was saved" with scenarios {
  number = each("GX40?17799", "G???")
  with_registry([entry(number, "KENT-7")], () => {
    expect run_command("registry add {number} --case KENT-7") == not_whole
    expect run_command("registry add WTU108552C --case MET-41") == registered
    expect run_command("registry retire {number.replace("?", "5")} --case KENT-7") == not_registered

    expect run_command("registry retire {number} --case KENT-7") == retired
    expect read_file(registry_file) == one_entry
  })
}
