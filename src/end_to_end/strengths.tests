// What a query says of how near a number is.
import server/scenarios { CommandResult, run_command }
import /src/main {
  entry, printed, retired, with_no_registry, with_one_entry, with_registry, write_registry,
}

test "a query gives each strength, and nothing once the entry is retired" with scenarios {
  with_one_entry(() => {
    expect run_command("check 'wtu 108-552c'") == printed("exact\ncase: MET-41\n")
    expect run_command("check --WTU108552C") == printed("exact\ncase: MET-41\n")
    expect run_command("check WTUIOB552C") == printed("strong\ncase: MET-41\n")
    expect run_command("check WTU108553C") == printed("weak\n")
    expect run_command("check GX77") == printed("none\n")

    expect run_command("registry retire WTU108552C --case MET-41") == retired
    expect run_command("check WTU108552C") == printed("none\n")
  })
}

test "a misreading that's another stolen number names only that one's case" with scenarios {
  entries = [
    entry("WTU108552C", "MET-41", "red Trek hybrid"),
    entry("WTU108562C", "KENT-7", "blue tandem"),
  ]
  with_registry(entries, () => {
    expect run_command("check WTU108562C") == printed("exact\ncase: KENT-7\nbicycle: blue tandem\n")
  })
}

// Each registry holds its numbers under the cases MET-41, MET-42 and so on.
fn expect_same_outcome(registries: [List<Str>], outcome: CommandResult) {
  for numbers in registries {
    write_registry(List.filled_by(numbers.size, at => entry(numbers[at], "MET-{41 + at}")))
    expect run_command("check WTU108552C") == outcome
  }
}

test "a query can't tell apart registries that give the same strength and cases" with scenarios {
  with_no_registry(() => {
    expect_same_outcome(
      [["WTU108552C"], ["WTU108552C", "WTU1O8552C"], ["WTU108552C", "GX77", "GX78"]],
      printed("exact\ncase: MET-41\n"),
    )
    expect_same_outcome(
      [["WTU1O8552C"], ["WTU10855ZC"], ["W7VI08552C"], ["WTU108552G", "WTUIO8552C", "GX77"]],
      printed("strong\ncase: MET-41\n"),
    )
    expect_same_outcome(
      [["WTU108553C"], ["WTU10855"], ["WTUIOBS52C"], ["GX77", "XWTU108552C", "WTU108552CX"]],
      printed("weak\n"),
    )
    expect_same_outcome([[], ["GX77"], ["WTU1O855", "WTU108"]], printed("none\n"))
  })
}
