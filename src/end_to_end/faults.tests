// Registries that can't be used, commands that run at once, and crashes.
import server/scenarios {
  check_all_or_nothing, check_concurrent, main_host, read_file, run_command, write_file,
}
import /src/main {
  damaged_registry, entry, failed, no_registry, one_entry, registry_file, with_no_registry,
  with_one_entry, with_registry,
}

const damaged_files: List<Text> = [
  "",
  `{}`,
  `{"entries":[{"number":"WTU108552C","refer`,
  `{"entries":[{"WTU108552C":"MET-41"}]}`,
  `{"entries":[{"number":"--","reference":"MET-41"}]}`,
  `{"entries":[{"number":"WTU108552C","reference":"MET\n41"}]}`,
  `{"entries":[{"number":"WTU108552C","reference":"MET-41","description":"red\ncase: ESX-3"}]}`,
  `{"entries":[{"number":"WTU108552C","reference":"MET-41","description":" "}]}`,
  `{"entries":[{"number":"WTU108552C","reference":"MET-41","description":7}]}`,
]

test "a damaged registry is reported, and is neither quoted nor overwritten" with scenarios {
  command =
    each("check WTU108552C", "registry add GX77 --case MET-9", "registry retire GX77 --case MET-9")
  with_no_registry(
    () => for damaged in damaged_files {
      write_file(registry_file, damaged)
      expect run_command(command) == damaged_registry
      expect read_file(registry_file) == damaged
    }
  )
}

test "one blank description makes the whole registry damaged" with scenarios {
  with_registry([entry("GX40917", "KENT-7"), entry("WTU108552C", "MET-41", "")], () => {
    expect run_command("check GX40917") == damaged_registry
  })
}

test "a missing registry isn't taken for an empty one" with scenarios {
  with_no_registry(() => {
    expect run_command(each("check GX77", "registry retire GX77 --case MET-9")) == no_registry
  })
}

test "a registry that can't be read isn't taken for an empty one" with scenarios {
  command =
    each("check GX77", "registry add GX77 --case MET-9", "registry retire GX77 --case MET-9")
  with_one_entry(() => {
    main_host().edit_disk((edit disk) => disk.denied = [registry_file])
    expect run_command(command) == failed(3, `"data/registry.json": access is denied`)
    expect read_file(registry_file) == one_entry
  })
}

table Concurrent | arguments: Str {
  check          | "check GX77"
  check_old      | "check WTU108552C"
  add            | "registry add GX77 --case MET-9"
  add_another    | "registry add GX77 --case MET-10"
  retire         | "registry retire WTU108552C --case MET-41"
}

const describe = "registry add WTU108552C --case MET-41 --description red"
const reads: List<Text> = ["check GX77", "check WTU108552C"]

test "two commands at once act as if one ran after the other" with scenarios {
  first = each(Concurrent.all)
  second = each(Concurrent.all)
  with_one_entry(() => check_concurrent(first.arguments, second.arguments, reads))
}

test "a new description and another command act as if one ran after the other" with scenarios {
  other = each(
    Concurrent.check_old.arguments,
    Concurrent.add.arguments,
    Concurrent.retire.arguments,
    "registry add WTU108552C --case MET-41",
    "registry add WTU108552C --case MET-41 --description blue",
  )
  with_one_entry(() => check_concurrent(describe, other, reads))
}

test "of two spellings that are added at once, one is refused" with scenarios {
  with_one_entry(() => {
    check_concurrent(Concurrent.add.arguments, "registry add GX77 --case met-9", reads)
  })
}

test "two coordinators who start the registry at once both keep their entry" with scenarios {
  with_no_registry(() => {
    check_concurrent(Concurrent.add.arguments, Concurrent.add_another.arguments, reads)
  })
}

test "whatever fails, a change is saved whole or not at all" with scenarios {
  command = each(Concurrent.add.arguments, Concurrent.retire.arguments, describe)
  with_one_entry(() => check_all_or_nothing(command, reads: reads))
}

test "whatever fails, the first entry is saved or there's still no registry" with scenarios {
  with_no_registry(() => check_all_or_nothing(Concurrent.add.arguments, reads: reads))
}
