// These tests run the real main on a simulated machine.
import server/scenarios {
  CommandResult, check_all_or_nothing, check_concurrent, main_host, read_file, run_command,
  write_file,
}

const registry_file = "data/registry.json"
const one_entry = `{"entries":[{"number":"WTU108552C","reference":"MET-41"}]}`

// An entry as it's saved. Nothing is escaped, so a test can write JSON's own escapes.
fn entry(number: Str, reference: Str, description: Str? = none) -> Text {
  field = if description is some(text) { ",\"description\":\"{text}\"" } else { "" }
  "\{\"number\":\"{number}\",\"reference\":\"{reference}\"{field}}"
}

fn json_of(entries: [Text]) -> Text { "\{\"entries\":[{entries.join(",")}]}" }

fn write_registry(entries: [Text]) { write_file(registry_file, json_of(entries)) }

fn with_registry(entries: [Text], scene: fn()) {
  saved = json_of(entries)
  scenarios.run(main, autostart: false, files: [(registry_file, saved)], scene)
}

fn with_one_entry(scene: fn()) { with_registry([entry("WTU108552C", "MET-41")], scene) }

fn with_no_registry(scene: fn()) { scenarios.run(main, autostart: false, scene) }

// Lines of an answer.
const case_withheld = "a case reference is withheld; ask a coordinator\n"
const description_withheld = "a description is withheld; ask a coordinator\n"
const warning = "part of the number was unreadable; tell the police contact\n"

// What `add` may say on standard error, though it succeeds.
const started = "started a new registry in data/registry.json\n"
const reword = "that description would give a frame number away, so it's withheld; reword it\n"

fn printed(stdout: Str) -> CommandResult { CommandResult { stdout } }

fn registered_with(stderr: Str) -> CommandResult {
  CommandResult { stdout: "registered\n", stderr }
}

fn failed(exit_code: u8, message: Str) -> CommandResult {
  CommandResult { exit_code, stderr: "framecheck: {message}\n" }
}

fn given_away_by(reference: Str) -> CommandResult {
  failed(1, "the case reference {reference} would give that number away; replace it first")
}

const registered = printed("registered\n")
const retired = printed("retired\n")
const not_registered = failed(1, "no entry has that number and that case reference")

const respelled =
  failed(1, "that bicycle is already in that case, under another spelling of its reference")

const telling_reference =
  failed(1, "that case reference would give a frame number away; choose another")

const too_unreadable =
  failed(2, "too little of that number is readable; clean it and read it again")

const not_whole = failed(2, "only a whole frame number can be registered")
const garbled = failed(2, "that frame number has a character that can't be printed; type it again")
const too_long = failed(2, "that's too long for a frame number; give one number at a time")

const not_plain =
  failed(2, "use plain letters and digits in a frame number, and leave out other marks")

const no_registry = failed(3, "there's no registry; set FRAMECHECK_DATA to its folder")

test "the first entry starts a registry, and says so" with scenarios {
  with_no_registry(() => {
    expect run_command("registry add 'wtu 108-552c' --case MET-41") == registered_with(started)

    expect read_file(registry_file) == one_entry
  })
}

test "an entry can be added twice, and is retired once" with scenarios {
  with_one_entry(() => {
    expect run_command("registry add GX77 --case MET-9") == registered
    expect run_command("registry add gx-77 --case MET-9") == registered
    expect run_command("registry retire GX77 --case MET-9") == retired
    expect run_command("registry retire GX77 --case MET-9") == not_registered
    expect read_file(registry_file) == one_entry
  })
}

test "a query gives each strength, and nothing once the entry is retired" with scenarios {
  with_one_entry(() => {
    expect run_command("check 'wtu 108-552c'") == printed("exact\ncase: MET-41\n")
    expect run_command("check --WTU108552C") == printed("exact\ncase: MET-41\n")
    expect run_command("check WTUIOB552C") == printed("strong\ncase: MET-41\n")
    expect run_command("check WTU108553C") == printed("weak\n")
    expect run_command("check GX77") == printed("none\n")

    expect run_command("registry retire WTU108552C --case MET-41") == retired
    expect run_command("check WTU108552C") == printed("none\n")
  })
}

// Each registry holds its numbers under the cases MET-41, MET-42 and so on.
fn expect_same_outcome(registries: [List<Str>], outcome: CommandResult) {
  for numbers in registries {
    write_registry(List.filled_by(numbers.size, at => entry(numbers[at], "MET-{41 + at}")))
    expect run_command("check WTU108552C") == outcome
  }
}

test "a query can't tell apart registries that give the same strength and cases" with scenarios {
  with_no_registry(() => {
    expect_same_outcome(
      [["WTU108552C"], ["WTU108552C", "WTU1O8552C"], ["WTU108552C", "GX77", "GX78"]],
      printed("exact\ncase: MET-41\n"),
    )
    expect_same_outcome(
      [["WTU1O8552C"], ["WTU10855ZC"], ["W7VI08552C"], ["WTU108552G", "WTUIO8552C", "GX77"]],
      printed("strong\ncase: MET-41\n"),
    )
    expect_same_outcome(
      [["WTU108553C"], ["WTU10855"], ["WTUIOBS52C"], ["GX77", "XWTU108552C", "WTU108552CX"]],
      printed("weak\n"),
    )
    expect_same_outcome([[], ["GX77"], ["WTU1O855", "WTU108"]], printed("none\n"))
  })
}

test "a mistyped query is refused without repeating the number" with scenarios {
  with_one_entry(() => {
    outcome = run_command(
      each(
        "WTU108552C",
        "--WTU108552C",
        "check WTU 108552C",
        "check",
        "--help=WTU108552C",
        "-hWTU108552C",
        "check WTU --108552C",
        "registry WTU108552C",
      )
    )
    expect outcome.exit_code == 2 and outcome.stdout == ""
    expect not outcome.stderr.contains("WTU") and not outcome.stderr.contains("108")
  })
}

test "a reference that gives a number away is refused" with scenarios {
  with_one_entry(() => {
    expect run_command("registry add GX7712 --case bike-7712") == telling_reference
    expect read_file(registry_file) == one_entry
  })
}

test "a number that a reference gives away is accepted once that's replaced" with scenarios {
  with_one_entry(() => {
    expect run_command("registry add GX77 --case 'with AB1234'") == registered
    expect run_command("registry add AB1234 --case MET-9") == given_away_by("with AB1234")

    expect run_command("registry add GX77 --case MET-9") == registered
    expect run_command("registry retire GX77 --case 'with AB1234'") == retired
    expect run_command("registry add AB1234 --case MET-9") == registered
  })
}

test "a saved reference with most of its own number is retired, and then replaced" with scenarios {
  with_registry([entry("WTU108552C", "WTU108552")], () => {
    expect run_command("registry add WTU108552C --case MET-41") == given_away_by("WTU108552")

    expect run_command("registry retire WTU108552C --case WTU108552") == retired
    expect run_command("registry add WTU108552C --case MET-41") == registered
  })
}

test "a telling reference in a hand-written registry is withheld" with scenarios {
  with_registry([entry("WTU108552C", "bike 108552")], () => {
    expect run_command("check WTU1O8552C") == printed("strong\n{case_withheld}")
    expect run_command("check WTU108553C") == printed("weak\n")
    expect run_command("registry retire WTU108552C --case 'bike 108552'") == retired
  })
}

test "punctuation doesn't hide a number in its reference" with scenarios {
  (number, reference) = each(
    ("WTU108552C", "WTU/108/552"),
    ("AB123456", "A.B.1.2.3.4.5.6"),
    ("AB/123/456", "AB123456"),
    ("QW7733", "QW\u{2060}77\u{2060}33"),
  )
  with_one_entry(() => {
    expect run_command("registry add {number.replace("/", "")} --case {reference}")
      == telling_reference

    write_registry([entry(number, reference)])
    expect run_command("check {number}") == printed("exact\n{case_withheld}")
  })
}

test "a reference can hold seven in a row of another number, but not eight" with scenarios {
  with_one_entry(() => {
    expect run_command("registry add WTU777000K --case 'see {each("WTU108552", "WTU10855")}'")
      == telling_reference
    expect read_file(registry_file) == one_entry
    expect run_command("registry add WTU777000K --case 'see WTU1085'") == registered
    expect run_command("check WTU777000K") == printed("exact\ncase: see WTU1085\n")
  })
}

test "a number is refused if a reference holds eight in a row of it" with scenarios {
  reference = "with u/108/552/c"
  with_registry([entry("GX40417799", reference)], () => {
    expect run_command("registry add WTU108552C --case MET-41") == given_away_by(reference)
  })
}

test "a saved reference with eight in a row of another number is withheld" with scenarios {
  entries = [
    entry("WTU108552C", "MET-41"),
    entry("WTU777000K", "see WTU108552"),
    entry("WTU777000K", "KENT-7"),
  ]
  with_registry(entries, () => {
    expect run_command("check WTU777OOOK") == printed("strong\ncase: KENT-7\n{case_withheld}")
    expect run_command("registry retire WTU777000K --case 'see WTU108552'") == retired
    expect run_command("check WTU777OOOK") == printed("strong\ncase: KENT-7\n")
  })
}

test "a reference that's its own number in look-alikes is refused, or withheld" with scenarios {
  (number, reference) = each(("SN5501", "5N55O1"), ("GX1001", "ref 6x/io/ol"))
  with_one_entry(() => {
    expect run_command("registry add {number} --case '{reference}'") == telling_reference
    expect read_file(registry_file) == one_entry

    write_registry([entry(number, reference)])
    expect run_command("check {number}") == printed("exact\n{case_withheld}")
    expect run_command("registry retire {number} --case '{reference}'") == retired
  })
}

test "look-alikes don't chain, so D doesn't stand for 8" with scenarios {
  with_one_entry(() => {
    expect run_command("registry add GX1881 --case GXIDDI") == registered
    expect run_command("check GX1881") == printed("exact\ncase: GXIDDI\n")
  })
}

test "a second case is refused, and doesn't replace the first" with scenarios {
  command = each("add GX77", "retire WTU108552C")
  with_one_entry(() => {
    expect run_command("registry {command} --case MET-9 --case MET-41")
      == failed(2, "--case was given twice (see --help)")
    expect read_file(registry_file) == one_entry
  })
}

test "a blank number or reference is refused" with scenarios {
  with_one_entry(() => {
    expect run_command(each("check ' - '", "registry add ' - ' --case MET-9"))
      == failed(2, "a frame number needs more than spaces and dashes")
    expect run_command("registry add GX77 --case '{each(" ", "\u{200b}")}'")
      == failed(2, "a case reference has to be one line of printable text")
    expect read_file(registry_file) == one_entry
  })
}

test "a number that's pasted with invisible marks matches what's seen" with scenarios {
  pasted = each("KL998877\u{200e}", "\u{202a}KL998877\u{202c}", "KL\u{2060}99\u{2060}88\u{2060}77")
  with_one_entry(() => {
    expect run_command("registry add {pasted} --case MET-9") == registered
    expect run_command("check KL998877") == printed("exact\ncase: MET-9\n")
    expect run_command("check {pasted}") == printed("exact\ncase: MET-9\n")
    expect run_command("registry retire KL998877 --case MET-9") == retired

    write_registry([entry(pasted, "MET-41")])
    expect run_command("check KL998877") == printed("exact\ncase: MET-41\n")
  })
}

test "a number with control codes or broken text is refused" with scenarios {
  // A barcode's separator, an arrow key, and what stands for Latin-1's no-break space.
  typed = each("WTU108552C\u{1d}", "WTU108\u{1b}[D552C", "WTU\u{10fea0}108\u{10fea0}552C")
  with_one_entry(() => {
    expect run_command(each("check {typed}", "registry add {typed} --case MET-9")) == garbled
    expect read_file(registry_file) == one_entry
  })
}

test "a saved entry that add would refuse as unprintable can be retired" with scenarios {
  with_registry([entry(`GX77\u001d`, `\u200b`)], () => {
    expect run_command("registry retire GX77\u{1d} --case \u{200b}") == retired
  })
}

test "a number that isn't plain is refused, and isn't called weak or none" with scenarios {
  typed =
    each("WTU.108.552.C", "ＷＴＵ108552C", "WTU108552C.", "WTU108？5？C", "--number=WTU108552C")
  with_one_entry(() => { expect run_command("check '{typed}'") == not_plain })
}

test "a number that isn't plain can't be registered" with scenarios {
  number = each("S/N WTU108552C", "АВС108552", "WTU108552C, GX40917", "WTU108*52C")
  with_one_entry(() => {
    expect run_command("registry add '{number}' --case MET-41") == not_plain
    expect read_file(registry_file) == one_entry
  })
}

test "a saved number with marks still matches, until it's registered plainly" with scenarios {
  with_registry([entry("GX40/917", "KENT-7")], () => {
    saved = read_file(registry_file)
    expect run_command("check GX40/917") == printed("exact\ncase: KENT-7\n")
    expect run_command("check GX4O/917") == printed("strong\ncase: KENT-7\n")
    expect run_command("check GX40/9?7") == printed("strong\ncase: KENT-7\n{warning}")
    expect run_command("check GX40/927") == not_plain
    expect run_command("registry add GX40/917 --case KENT-7 {each("", "--description red")}")
      == not_plain
    expect read_file(registry_file) == saved

    expect run_command("registry add GX40917 --case KENT-7") == registered
    expect run_command("registry retire GX40/917 --case KENT-7") == retired
    expect run_command("check GX40917") == printed("exact\ncase: KENT-7\n")
  })
}

test "a number that isn't plain starts no registry, and doesn't hide a missing one" with scenarios {
  with_no_registry(() => {
    expect run_command("registry add GX40/917 --case {each("KENT-7", "' '")}") == not_plain
    expect run_command("check GX40/917") == no_registry
  })
}

test "a pasted list is refused, whatever the registry holds" with scenarios {
  list = "WTU108552C\nAB77341906\nGX40517799\nWTU777000K\nSN5501"
  command = each("check '{list}'", "registry add '{list}' --case MET-41")
  with_no_registry(() => {
    for contents in [one_entry, "damaged"] {
      write_file(registry_file, contents)
      expect run_command(command) == too_long
      expect read_file(registry_file) == contents
    }
  })
}

test "a number may have 40 characters, not counting spaces and dashes" with scenarios {
  number = "AB12 - \u{200b}".repeat(10)
  with_one_entry(() => {
    expect run_command("registry add '{number}' --case MET-9") == registered
    expect run_command("check '{number}'") == printed("exact\ncase: MET-9\n")
    expect run_command("registry add '{number}X' --case MET-9") == too_long
    expect run_command("check '{number}{each("X", "?")}'") == too_long

    write_registry([entry("Ж".repeat(40), "MET-9")])
    expect run_command("check {"ж".repeat(40)}") == printed("exact\ncase: MET-9\n")
  })
}

test "too long comes after the errors for ? and broken text, and before not plain" with scenarios {
  long = "A.".repeat(21)
  with_no_registry(() => {
    expect run_command("check {long}???") == too_unreadable
    expect run_command("registry add {long}? --case MET-9") == not_whole
    for command in ["check", "registry add --case MET-9"] {
      expect run_command("{command} {long}\u{1d}") == garbled
      expect run_command("{command} {long}") == too_long
    }

    expect read_file(registry_file) is none
  })
}

test "a saved number that's too long spoils no query, and can be retired" with scenarios {
  long = "AB12".repeat(11)
  with_registry([entry("WTU108552C", "MET-41"), entry(long, "KENT-7")], () => {
    expect run_command("check WTU108552C") == printed("exact\ncase: MET-41\n")
    expect run_command("check {long}") == too_long
    expect run_command("registry retire {long} --case KENT-7") == retired
    expect read_file(registry_file) == one_entry
  })
}

test "a number with a ? can't be registered, whatever else is wrong" with scenarios {
  number = each("GX40?17799", "?", "WTU108552C?", "WTU1???52C", "GX40?17799\u{1d}")
  with_one_entry(() => {
    expect run_command("registry add {number} --case {each("KENT-7", "GX40", "' '")}") == not_whole
    expect read_file(registry_file) == one_entry
  })
}

test "a number with a ? starts no registry" with scenarios {
  with_no_registry(() => {
    expect run_command("registry add GX40?17799 --case KENT-7") == not_whole
    expect read_file(registry_file) is none
  })
}

test "a ? doesn't retire an entry that merely fits" with scenarios {
  with_one_entry(() => {
    expect run_command("registry retire {each("WTU108?52C", "??????????")} --case MET-41")
      == not_registered
    expect read_file(registry_file) == one_entry
  })
}

test "a saved number with a ? is kept until it's retired as it was saved" with scenarios {
  number = each("GX40?17799", "G???")
  with_registry([entry(number, "KENT-7")], () => {
    expect run_command("registry add {number} --case KENT-7") == not_whole
    expect run_command("registry add WTU108552C --case MET-41") == registered
    expect run_command("registry retire {number.replace("?", "5")} --case KENT-7") == not_registered

    expect run_command("registry retire {number} --case KENT-7") == retired
    expect read_file(registry_file) == one_entry
  })
}

test "a query can't have three ?, or any with fewer than six other characters" with scenarios {
  typed = each("WTU1???52C", "SN-55 ?1", "SN550??", "SN55\u{200b}?1", "?", "-?", "WTU1???52C\u{1d}")
  with_no_registry(() => {
    expect run_command("check '{typed}'") == too_unreadable
    for contents in [one_entry, "damaged"] {
      write_file(registry_file, contents)
      expect run_command("check '{typed}'") == too_unreadable
    }
  })
}

test "a query may have two ? and six other characters, or be short with none" with scenarios {
  with_one_entry(() => {
    expect run_command("check {each("SN5501?", "?SN5501?", "S")}") == printed("none\n")
    expect run_command("check {each("SN/55.??", "S？？？")}") == not_plain
    expect run_command("check SN5501?\u{1d}") == garbled
  })
}

test "a match with a ? ends with a warning, unless it's weak or none" with scenarios {
  with_one_entry(() => {
    expect run_command("check '{each("WTU108?52C", "?TU108552?", "wtu 1o8-?5?c")}'")
      == printed("strong\ncase: MET-41\n{warning}")
    expect run_command("check WTU1OB?5?C") == printed("weak\n")
    expect run_command("check WTU108552C?") == printed("weak\n")
    expect run_command("check GX40?17") == printed("none\n")
  })
}

test "a ? names each nearest case that fits, and the warning comes last" with scenarios {
  entries = [
    entry("GX40917", "KENT-7"),
    entry("GX4O317", "ESX-3"),
    entry("GX40217", "see GX40"),
    entry("GX40517", "MET-41"),
  ]
  with_registry(entries, () => {
    expect run_command("check GX40?17")
      == printed("strong\ncase: KENT-7\ncase: MET-41\n{case_withheld}{warning}")
    expect run_command("check GX402?7") == printed("strong\n{case_withheld}{warning}")
  })
}

test "an answer is the same whatever is under a ?" with scenarios {
  with_no_registry(
    () => for hidden in ["55", "S5", "0X", "/Ж", "5?"] {
      write_registry([entry("WTU108{hidden}2C", "MET-41")])
      expect run_command("check WTU108??2C") == printed("strong\ncase: MET-41\n{warning}")
    }
  )
}

test "a saved ? fits any character, and only a typed one brings on the warning" with scenarios {
  with_registry([entry("GX40?17799", "KENT-7")], () => {
    expect run_command("check GX40517799") == printed("strong\ncase: KENT-7\n")
    expect run_command("check GX4017799") == printed("weak\n")
    expect run_command("check GX40?17799") == printed("exact\ncase: KENT-7\n{warning}")
    expect run_command("check GX405177?9") == printed("strong\ncase: KENT-7\n{warning}")
  })
}

test "the help says how to type a character that can't be read" with scenarios {
  with_no_registry(() => {
    outcome = run_command(each("--help", "check --help"))
    expect outcome.exit_code == 0 and outcome.stdout.contains("Type ? for a character")
  })
}

test "a description is trimmed, replaced in place, kept, and erased with its entry" with scenarios {
  add = "registry add WTU108552C --case MET-41"
  other = entry("GX40917", "MET-41", "blue tandem")
  with_one_entry(() => {
    expect run_command("registry add GX40917 --case MET-41 --description '  blue tandem '")
      == registered
    for description in ["red Trek", "green Trek"] {
      for command in ["{add} --description '{description}'", add] {
        expect run_command(command) == registered
        expect read_file(registry_file)
          == json_of([entry("WTU108552C", "MET-41", description), other])
      }
    }

    expect run_command("registry retire WTU108552C --case MET-41") == retired
    expect run_command(add) == registered
    expect read_file(registry_file) == json_of([other, entry("WTU108552C", "MET-41")])
  })
}

test "a new description goes to each copy of its entry, and to no other case" with scenarios {
  other = entry("GX77", "MET-2", "red")
  with_registry([entry("GX77", "MET-1", "red"), other, entry("gx-77", "MET-1")], () => {
    expect run_command("registry add GX77 --case MET-1 --description blue") == registered
    expect read_file(registry_file)
      == json_of([entry("GX77", "MET-1", "blue"), other, entry("GX77", "MET-1", "blue")])
  })
}

test "a description that's blank or isn't one printable line changes nothing" with scenarios {
  written = each("", " ", "\u{200b}", "blue tandem\ncase: ESX-3", "red\u{1b}[2J", "caf\u{10fee9}")
  arguments = each("GX40917 --case KENT-7", "WTU108552C --case MET-41")
  with_one_entry(() => {
    expect run_command("registry add {arguments} --description '{written}'")
      == failed(2, "a description has to be one line of printable text")
    expect read_file(registry_file) == one_entry
  })
}

test "add takes one description, and retire takes none" with scenarios {
  arguments = "WTU108552C --case MET-41"
  with_one_entry(() => {
    expect run_command("registry add {arguments} --description red --description blue")
      == failed(2, "--description was given twice (see --help)")
    expect run_command("registry retire {arguments} --description red")
      == failed(2, "unknown command or option; see framecheck --help")
    expect read_file(registry_file) == one_entry
  })
}

test "a strong or exact match is described, and no other" with scenarios {
  add = "registry add 'WTU 108-552C' --case MET-41 --description '  red Trek hybrid, bent rack '"
  lines = "case: MET-41\nbicycle: red Trek hybrid, bent rack\n"
  with_registry([entry("GX40917", "KENT-7")], () => {
    expect run_command(add) == registered
    expect run_command("registry add WTU108552C --case MET-41") == registered
    expect run_command("check wtu1o8552c") == printed("strong\n{lines}")
    expect run_command("check WTU108552C") == printed("exact\n{lines}")
    expect run_command("check WTU108553C") == printed("weak\n")
    expect run_command("check SN550123") == printed("none\n")
  })
}

test "each named case has its nearest bicycles, oldest first and each text once" with scenarios {
  rest = "case: MET-41\n{case_withheld}{warning}"
  entries = [
    entry("GX40917", "KENT-7", "blue tandem"),
    entry("GX40517", "MET-41"),
    entry("GX40217", "see GX40", "green cruiser"),
    entry("GX40317", "KENT-7", "black racer"),
    entry("GX40617", "KENT-7", "blue tandem"),
    entry("SN550123", "KENT-7", "pink tricycle"),
  ]
  with_registry(entries, () => {
    expect run_command("check GX40?17")
      == printed("strong\ncase: KENT-7\nbicycle: blue tandem\nbicycle: black racer\n{rest}")

    expect run_command("registry add GX40917 --case KENT-7 --description 'navy tandem'")
      == registered
    lines = "bicycle: navy tandem\nbicycle: black racer\nbicycle: blue tandem\n"
    expect run_command("check GX40?17") == printed("strong\ncase: KENT-7\n{lines}{rest}")
  })
}

test "two cases can show the same text, and a near entry isn't a nearest one" with scenarios {
  entries = [
    entry("GX4O", "MET-1", "blue"),
    entry("GX40", "MET-2", "red"),
    entry("GX40", "MET-1", "red"),
  ]
  with_registry(entries, () => {
    expect run_command("check GX40")
      == printed("exact\ncase: MET-2\nbicycle: red\ncase: MET-1\nbicycle: red\n")
  })
}

test "a description with its own number is saved but not shown, and the case is" with scenarios {
  description = each("red Trek, frame WTU108552C", "ends in 552-c", "red w7u1o8ss2c")
  with_one_entry(() => {
    expect run_command("registry add WTU108552C --case MET-41 --description '{description}'")
      == registered_with(reword)
    expect read_file(registry_file) == json_of([entry("WTU108552C", "MET-41", description)])
    expect run_command("check WTU108?52C")
      == printed("strong\ncase: MET-41\n{description_withheld}{warning}")
  })
}

test "a description is left out for as long as a number in it is registered" with scenarios {
  description = "taken with GX40917"
  shown = printed("exact\ncase: MET-41\nbicycle: {description}\n")
  with_registry([entry("WTU108552C", "MET-41", description)], () => {
    expect run_command("check WTU108552C") == shown

    expect run_command("registry add GX40917 --case KENT-7") == registered
    expect run_command("check GX40917") == printed("exact\ncase: KENT-7\n")
    expect run_command("check WTU108552C") == printed("exact\ncase: MET-41\n{description_withheld}")

    expect run_command("registry retire GX40917 --case KENT-7") == retired
    expect run_command("check WTU108552C") == shown
  })
}

test "a description with a part of another number in its case isn't shown" with scenarios {
  entries = [
    entry("AB77341906", "MET-41"),
    entry("WTU108552C", "MET-41", "red Trek, taken with the one ending 7341906"),
    entry("WTU108552C", "KENT-7", "red Trek hybrid"),
  ]
  with_registry(entries, () => {
    expect run_command("check wtu1o8552c") == printed(
      "strong\ncase: MET-41\n{description_withheld}case: KENT-7\nbicycle: red Trek hybrid\n"
    )
  })
}

test "the coordinator and the volunteer are both told of a withheld description" with scenarios {
  with_registry([entry("GX51790C", "KENT-7", "blue tandem")], () => {
    added = run_command("registry add GX51700C --case KENT-7 --description 'red Trek, 700c wheels'")
    expect run_command("check GX517?0C")
      == printed("strong\ncase: KENT-7\nbicycle: blue tandem\n{description_withheld}{warning}")
    expect added == registered_with(reword)
  })
}

test "a named case ends with one notice, and only for its nearest entries" with scenarios {
  entries = [
    entry("GX40917", "KENT-7", "ends 0917"),
    entry("GX40517", "KENT-7", "blue tandem"),
    entry("GX40317", "KENT-7", "ends 0317"),
    entry("GX40217", "see GX40", "ends 0217"),
    entry("GX40617", "MET-41"),
    entry("SN550123", "MET-41", "ends 0123"),
  ]
  with_registry(entries, () => {
    kent = "case: KENT-7\nbicycle: blue tandem\n"
    rest = "case: MET-41\n{case_withheld}{warning}"
    expect run_command("check GX40?17") == printed("strong\n{kent}{description_withheld}{rest}")
    expect run_command("check GX40517") == printed("exact\n{kent}")
    expect run_command("check GX40917X") == printed("weak\n")
  })
}

test "add warns only of the description that it's given, and has saved" with scenarios {
  add = "registry add GX51700C --case KENT-7"
  with_no_registry(() => {
    expect run_command("{add} --description 700c") == registered_with("{started}{reword}")

    expect run_command(add) == registered
    expect run_command("registry add GX51700C --case 'see 1700' --description 700c")
      == telling_reference
    expect run_command("{add} --description 'red Trek'") == registered
    expect run_command("check GX51700C") == printed("exact\ncase: KENT-7\nbicycle: red Trek\n")
  })
}

test "a bicycle isn't added to its case again under another spelling" with scenarios {
  reference = each("met-41", "met 41", "MET41", "MET-41\u{200b}", "MET\u{2011}41")
  with_one_entry(() => {
    add = "registry add {each("WTU108552C", "wtu-108552c")} --case '{reference}'"
    expect run_command("{add} --description 'red Trek hybrid'") == respelled
    expect read_file(registry_file) == one_entry

    expect run_command("registry retire WTU108552C --case MET-41") == retired
    expect run_command("check WTU108552C") == printed("none\n")
  })
}

test "references are otherwise compared exactly" with scenarios {
  with_one_entry(() => {
    expect run_command("registry retire WTU108552C --case met-41") == not_registered
    arguments =
      each("WTU108552C --case MET/41", "WTU108552C --case MET-4I", "WTU1O8552C --case met-41")
    expect run_command("registry add {arguments}") == registered
  })
}

test "a bicycle that's saved under two spellings can be described under each" with scenarios {
  with_registry([entry("GX77", "MET-9"), entry("GX77", "met-9")], () => {
    expect run_command("registry add GX77 --case met-9 --description red") == registered
    expect run_command("registry add GX77 --case MET9") == respelled
    expect run_command("check GX77") == printed("exact\ncase: MET-9\ncase: met-9\nbicycle: red\n")
  })
}

test "another spelling of a withheld reference is refused without repeating it" with scenarios {
  with_registry([entry("WTU108552C", "see WTU108552C")], () => {
    expect run_command("registry add WTU108552C --case see-wtu108552c") == respelled
  })
}

test "the help for add mentions the description" with scenarios {
  with_no_registry(() => {
    outcome = run_command("registry add --help")
    expect outcome.exit_code == 0 and outcome.stdout.contains("--description TEXT")
  })
}

const damaged_files: List<Text> = [
  "",
  `{}`,
  `{"entries":[{"number":"WTU108552C","refer`,
  `{"entries":[{"WTU108552C":"MET-41"}]}`,
  `{"entries":[{"number":"--","reference":"MET-41"}]}`,
  `{"entries":[{"number":"WTU108552C","reference":"MET\n41"}]}`,
  `{"entries":[{"number":"WTU108552C","reference":"MET-41","description":"red\ncase: ESX-3"}]}`,
  `{"entries":[{"number":"WTU108552C","reference":"MET-41","description":" "}]}`,
  `{"entries":[{"number":"WTU108552C","reference":"MET-41","description":7}]}`,
]

test "a damaged registry is reported, and is neither quoted nor overwritten" with scenarios {
  command =
    each("check WTU108552C", "registry add GX77 --case MET-9", "registry retire GX77 --case MET-9")
  with_no_registry(
    () => for damaged in damaged_files {
      write_file(registry_file, damaged)
      expect run_command(command)
        == failed(3, "the registry is damaged, or is from a later version")
      expect read_file(registry_file) == damaged
    }
  )
}

test "a missing registry isn't taken for an empty one" with scenarios {
  with_no_registry(() => {
    expect run_command(each("check GX77", "registry retire GX77 --case MET-9")) == no_registry
  })
}

test "a registry that can't be read isn't taken for an empty one" with scenarios {
  command =
    each("check GX77", "registry add GX77 --case MET-9", "registry retire GX77 --case MET-9")
  with_one_entry(() => {
    main_host().edit_disk((edit disk) => disk.denied = [registry_file])
    expect run_command(command) == failed(3, `"data/registry.json": access is denied`)
    expect read_file(registry_file) == one_entry
  })
}

table Concurrent | arguments: Str {
  check          | "check GX77"
  check_old      | "check WTU108552C"
  add            | "registry add GX77 --case MET-9"
  add_another    | "registry add GX77 --case MET-10"
  retire         | "registry retire WTU108552C --case MET-41"
}

const describe = "registry add WTU108552C --case MET-41 --description red"
const reads: List<Text> = ["check GX77", "check WTU108552C"]

test "two commands at once act as if one ran after the other" with scenarios {
  first = each(Concurrent.all)
  second = each(Concurrent.all)
  with_one_entry(() => check_concurrent(first.arguments, second.arguments, reads))
}

test "a new description and another command act as if one ran after the other" with scenarios {
  other = each(
    Concurrent.check_old.arguments,
    Concurrent.add.arguments,
    Concurrent.retire.arguments,
    "registry add WTU108552C --case MET-41",
    "registry add WTU108552C --case MET-41 --description blue",
  )
  with_one_entry(() => check_concurrent(describe, other, reads))
}

test "of two spellings that are added at once, one is refused" with scenarios {
  with_one_entry(() => {
    check_concurrent(Concurrent.add.arguments, "registry add GX77 --case met-9", reads)
  })
}

test "two coordinators who start the registry at once both keep their entry" with scenarios {
  with_no_registry(() => {
    check_concurrent(Concurrent.add.arguments, Concurrent.add_another.arguments, reads)
  })
}

test "whatever fails, a change is saved whole or not at all" with scenarios {
  command = each(Concurrent.add.arguments, Concurrent.retire.arguments, describe)
  with_one_entry(() => check_all_or_nothing(command, reads: reads))
}

test "whatever fails, the first entry is saved or there's still no registry" with scenarios {
  with_no_registry(() => check_all_or_nothing(Concurrent.add.arguments, reads: reads))
}

// Few numbers and cases, so that steps often meet. Two cases spell a number out.
table Frame | typed: Str | normal: Str {
  plain     | "AB1230"   | "AB1230"
  respelled | "ab-1230"  | "AB1230"
  misread   | "AB123O"   | "AB123O"
  neighbor  | "AB1239"   | "AB1239"
}

table Theft | reference: Str {
  first     | "MET/1"
  second    | "MET/2"
  with_part | "x1239"
  with_all  | "ab123o"
}

type Step = add(Frame, Theft) | retire(Frame, Theft)
type Steps = List<Step> where it.size <= 12
data ModelEntry { number: Text, theft: Theft }

// Worked out by hand from README.md. All four numbers start with AB12.
fn is_telling(theft: Theft, saved: ModelEntry) -> Bool {
  match theft {
    :first | :second => false
    :with_part => saved.theft == theft and saved.number == "AB1239"
    :with_all => saved.theft == theft or saved.number == "AB123O"
  }
}

fn model_answer(model: [ModelEntry], typed: Str) -> Text {
  exact = model.filter(saved => saved.number == typed)
  strong = model.filter(saved => saved.number != "AB1239" and typed != "AB1239")
  cases = (if exact.is_empty() { strong } else { exact }).map(saved => saved.theft)
  if cases.is_empty() {
    return if model.is_empty() { "none\n" } else { "weak\n" }
  }

  var answer = if exact.is_empty() { "strong\n" } else { "exact\n" }
  for theft in Set.of(cases) { answer.add("case: {theft.reference}\n") }
  answer
}

// Takes the step in both the program and the model.
fn take_step(edit model: List<ModelEntry>, step: Step) {
  match step {
    :add(frame, theft) => {
      var next = copy model
      next.push_unique(ModelEntry { number: frame.normal, theft })
      is_refused = next.any(shown => next.any(saved => is_telling(shown.theft, saved)))
      outcome = run_command("registry add {frame.typed} --case {theft.reference}")
      expect outcome.exit_code == if is_refused { 1 } else { 0 }
      if not is_refused { model = next }
    }
    :retire(frame, theft) => {
      named = ModelEntry { number: frame.normal, theft }
      outcome = run_command("registry retire {frame.typed} --case {theft.reference}")
      expect outcome.exit_code == if model.has(named) { 0 } else { 1 }
      model.retain(saved => saved != named)
    }
  }
}

test "the commands agree with a plain list of entries" (steps: Steps) with scenarios {
  with_one_entry(() => {
    var model = List<ModelEntry>()
    for step in steps {
      take_step(edit model, step)
      for frame in Frame.all {
        expect run_command("check {frame.typed}") == printed(model_answer(model, frame.normal))
      }
    }

    expect run_command("check WTU108552C") == printed("exact\ncase: MET-41\n")
  })
}
