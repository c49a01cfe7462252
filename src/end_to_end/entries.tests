// Adding and retiring entries, and the spelling of their cases.
import server/scenarios { read_file, run_command }
import /src/main {
  entry, no_registry, not_registered, one_entry, printed, registered, registered_with,
  registry_file, respelled, retired, started, with_no_registry, with_one_entry, with_registry,
}

test "the first entry starts a registry, and says so" with scenarios {
  with_no_registry(() => {
    expect run_command("registry add 'wtu 108-552c' --case MET-41") == registered_with(started)

    expect read_file(registry_file) == one_entry
  })
}

test "an entry can be added twice, and is retired once" with scenarios {
  with_one_entry(() => {
    expect run_command("registry add GX77 --case MET-9") == registered
    expect run_command("registry add gx-77 --case MET-9") == registered
    expect run_command("registry retire GX77 --case MET-9") == retired
    expect run_command("registry retire GX77 --case MET-9") == not_registered
    expect read_file(registry_file) == one_entry
  })
}

test "retiring the only entry leaves an empty registry, and not a missing one" with scenarios {
  with_no_registry(() => {
    expect run_command("check WTU108552C") == no_registry
    expect run_command("registry add WTU108552C --case MET-41") == registered_with(started)
    expect run_command("registry retire 'wtu 108-552c' --case MET-41") == retired
    expect run_command("check WTU108552C") == printed("none\n")
  })
}

test "a bicycle isn't added to its case again under another spelling" with scenarios {
  reference = each("met-41", "met 41", "MET41", "MET-41\u{200b}", "MET\u{2011}41")
  with_one_entry(() => {
    add = "registry add {each("WTU108552C", "wtu-108552c")} --case '{reference}'"
    expect run_command("{add} --description 'red Trek hybrid'") == respelled
    expect read_file(registry_file) == one_entry

    expect run_command("registry retire WTU108552C --case MET-41") == retired
    expect run_command("check WTU108552C") == printed("none\n")
  })
}

test "references are otherwise compared exactly" with scenarios {
  with_one_entry(() => {
    expect run_command("registry retire WTU108552C --case met-41") == not_registered
    arguments =
      each("WTU108552C --case MET/41", "WTU108552C --case MET-4I", "WTU1O8552C --case met-41")
    expect run_command("registry add {arguments}") == registered
  })
}

test "a bicycle that's saved under two spellings can be described under each" with scenarios {
  with_registry([entry("GX77", "MET-9"), entry("GX77", "met-9")], () => {
    expect run_command("registry add GX77 --case met-9 --description red") == registered
    expect run_command("registry add GX77 --case MET9") == respelled
    expect run_command("check GX77") == printed("exact\ncase: MET-9\ncase: met-9\nbicycle: red\n")
  })
}

test "another spelling of a withheld reference is refused without repeating it" with scenarios {
  with_registry([entry("WTU108552C", "see WTU108552C")], () => {
    expect run_command("registry add WTU108552C --case see-wtu108552c") == respelled
  })
}
