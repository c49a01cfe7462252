// The help, and mistakes in the command line.
import server/scenarios { read_file, run_command }
import /src/main { failed, one_entry, registry_file, with_no_registry, with_one_entry }

test "the help says how to type a character that can't be read" with scenarios {
  with_no_registry(() => {
    outcome = run_command(each("--help", "check --help"))
    expect outcome.exit_code == 0 and outcome.stdout.contains("Type ? for a character")
  })
}

test "the help for add mentions the description" with scenarios {
  with_no_registry(() => {
    outcome = run_command("registry add --help")
    expect outcome.exit_code == 0 and outcome.stdout.contains("--description TEXT")
  })
}

test "a mistyped query is refused without repeating the number" with scenarios {
  with_one_entry(() => {
    outcome = run_command(
      each(
        "WTU108552C",
        "--WTU108552C",
        "check WTU 108552C",
        "check",
        "--help=WTU108552C",
        "-hWTU108552C",
        "check WTU --108552C",
        "registry WTU108552C",
      )
    )
    expect outcome.exit_code == 2 and outcome.stdout == ""
    expect not outcome.stderr.contains("WTU") and not outcome.stderr.contains("108")
  })
}

test "a second case is refused, and doesn't replace the first" with scenarios {
  command = each("add GX77", "retire WTU108552C")
  with_one_entry(() => {
    expect run_command("registry {command} --case MET-9 --case MET-41")
      == failed(2, "--case was given twice (see --help)")
    expect read_file(registry_file) == one_entry
  })
}

test "add takes one description, and retire takes none" with scenarios {
  arguments = "WTU108552C --case MET-41"
  with_one_entry(() => {
    expect run_command("registry add {arguments} --description red --description blue")
      == failed(2, "--description was given twice (see --help)")
    expect run_command("registry retire {arguments} --description red")
      == failed(2, "unknown command or option; see framecheck --help")
    expect read_file(registry_file) == one_entry
  })
}

test "a blank number or reference is refused" with scenarios {
  with_one_entry(() => {
    expect run_command(each("check ' - '", "registry add ' - ' --case MET-9"))
      == failed(2, "a frame number needs more than spaces and dashes")
    expect run_command("registry add GX77 --case '{each(" ", "\u{200b}")}'")
      == failed(2, "a case reference has to be one line of printable text")
    expect read_file(registry_file) == one_entry
  })
}
