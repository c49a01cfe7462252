// Numbers that are invisible in part, garbled, not plain or too long.
import server/scenarios { read_file, run_command, write_file }
import /src/main {
  entry, garbled, no_registry, not_plain, not_whole, one_entry, printed, registered, registry_file,
  retired, too_long, too_unreadable, warning, with_no_registry, with_one_entry, with_registry,
  write_registry,
}

test "a number that's pasted with invisible marks matches what's seen" with scenarios {
  pasted = each("KL998877\u{200e}", "\u{202a}KL998877\u{202c}", "KL\u{2060}99\u{2060}88\u{2060}77")
  with_one_entry(() => {
    expect run_command("registry add {pasted} --case MET-9") == registered
    expect run_command("check KL998877") == printed("exact\ncase: MET-9\n")
    expect run_command("check {pasted}") == printed("exact\ncase: MET-9\n")
    expect run_command("registry retire KL998877 --case MET-9") == retired

    write_registry([entry(pasted, "MET-41")])
    expect run_command("check KL998877") == printed("exact\ncase: MET-41\n")
  })
}

test "a number with control codes or broken text is refused" with scenarios {
  // A barcode's separator, an arrow key, and what stands for Latin-1's no-break space.
  typed = each("WTU108552C\u{1d}", "WTU108\u{1b}[D552C", "WTU\u{10fea0}108\u{10fea0}552C")
  with_one_entry(() => {
    expect run_command(each("check {typed}", "registry add {typed} --case MET-9")) == garbled
    expect read_file(registry_file) == one_entry
  })
}

test "a saved entry that add would refuse as unprintable can be retired" with scenarios {
  with_registry([entry(`GX77\u001d`, `\u200b`)], () => {
    expect run_command("registry retire GX77\u{1d} --case \u{200b}") == retired
  })
}

test "a number that isn't plain is refused, and isn't called weak or none" with scenarios {
  typed =
    each("WTU.108.552.C", "ＷＴＵ108552C", "WTU108552C.", "WTU108？5？C", "--number=WTU108552C")
  with_one_entry(() => { expect run_command("check '{typed}'") == not_plain })
}

test "a number that isn't plain can't be registered" with scenarios {
  number = each("S/N WTU108552C", "АВС108552", "WTU108552C, GX40917", "WTU108*52C")
  with_one_entry(() => {
    expect run_command("registry add '{number}' --case MET-41") == not_plain
    expect read_file(registry_file) == one_entry
  })
}

test "a saved number with marks still matches, until it's registered plainly" with scenarios {
  with_registry([entry("GX40/917", "KENT-7")], () => {
    saved = read_file(registry_file)
    expect run_command("check GX40/917") == printed("exact\ncase: KENT-7\n")
    expect run_command("check GX4O/917") == printed("strong\ncase: KENT-7\n")
    expect run_command("check GX40/9?7") == printed("strong\ncase: KENT-7\n{warning}")
    expect run_command("check GX40/927") == not_plain
    expect run_command("registry add GX40/917 --case KENT-7 {each("", "--description red")}")
      == not_plain
    expect read_file(registry_file) == saved

    expect run_command("registry add GX40917 --case KENT-7") == registered
    expect run_command("registry retire GX40/917 --case KENT-7") == retired
    expect run_command("check GX40917") == printed("exact\ncase: KENT-7\n")
  })
}

test "a number that isn't plain starts no registry, and doesn't hide a missing one" with scenarios {
  with_no_registry(() => {
    expect run_command("registry add GX40/917 --case {each("KENT-7", "' '")}") == not_plain
    expect run_command("check GX40/917") == no_registry
  })
}

test "a pasted list is refused, whatever the registry holds" with scenarios {
  list = "WTU108552C\nAB77341906\nGX40517799\nWTU777000K\nSN5501"
  command = each("check '{list}'", "registry add '{list}' --case MET-41")
  with_no_registry(() => {
    for contents in [one_entry, "damaged"] {
      write_file(registry_file, contents)
      expect run_command(command) == too_long
      expect read_file(registry_file) == contents
    }
  })
}

test "a number may have 40 characters, not counting spaces and dashes" with scenarios {
  number = "AB12 - \u{200b}".repeat(10)
  with_one_entry(() => {
    expect run_command("registry add '{number}' --case MET-9") == registered
    expect run_command("check '{number}'") == printed("exact\ncase: MET-9\n")
    expect run_command("registry add '{number}X' --case MET-9") == too_long
    expect run_command("check '{number}{each("X", "?")}'") == too_long

    write_registry([entry("Ж".repeat(40), "MET-9")])
    expect run_command("check {"ж".repeat(40)}") == printed("exact\ncase: MET-9\n")
  })
}

test "too long comes after the errors for ? and broken text, and before not plain" with scenarios {
  long = "A.".repeat(21)
  with_no_registry(() => {
    expect run_command("check {long}???") == too_unreadable
    expect run_command("registry add {long}? --case MET-9") == not_whole
    for command in ["check", "registry add --case MET-9"] {
      expect run_command("{command} {long}\u{1d}") == garbled
      expect run_command("{command} {long}") == too_long
    }

    expect read_file(registry_file) is none
  })
}

test "a saved number that's too long spoils no query, and can be retired" with scenarios {
  long = "AB12".repeat(11)
  with_registry([entry("WTU108552C", "MET-41"), entry(long, "KENT-7")], () => {
    expect run_command("check WTU108552C") == printed("exact\ncase: MET-41\n")
    expect run_command("check {long}") == too_long
    expect run_command("registry retire {long} --case KENT-7") == retired
    expect read_file(registry_file) == one_entry
  })
}
