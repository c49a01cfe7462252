// What the tests in end_to_end/ share. They run the real main on a simulated machine.
import server/scenarios { CommandResult, write_file }

pub const registry_file = "data/registry.json"
pub const one_entry = `{"entries":[{"number":"WTU108552C","reference":"MET-41"}]}`

// An entry as it's saved. Nothing is escaped, so a test can write JSON's own escapes.
pub fn entry(number: Str, reference: Str, description: Str? = none) -> Text {
  field = if description is some(text) { ",\"description\":\"{text}\"" } else { "" }
  "\{\"number\":\"{number}\",\"reference\":\"{reference}\"{field}}"
}

pub fn json_of(entries: [Text]) -> Text { "\{\"entries\":[{entries.join(",")}]}" }

pub fn write_registry(entries: [Text]) { write_file(registry_file, json_of(entries)) }

pub fn with_registry(entries: [Text], scene: fn()) {
  saved = json_of(entries)
  scenarios.run(main, autostart: false, files: [(registry_file, saved)], scene)
}

pub fn with_one_entry(scene: fn()) { with_registry([entry("WTU108552C", "MET-41")], scene) }

pub fn with_no_registry(scene: fn()) { scenarios.run(main, autostart: false, scene) }

// Lines of an answer.
pub const case_withheld = "a case reference is withheld; ask a coordinator\n"
pub const description_withheld = "a description is withheld; ask a coordinator\n"
pub const warning = "part of the number was unreadable; tell the police contact\n"

// What `add` may say on standard error, though it succeeds.
pub const started = "started a new registry in data/registry.json\n"
pub const reword = "that description would give a frame number away, so it's withheld; reword it\n"

pub fn printed(stdout: Str) -> CommandResult { CommandResult { stdout } }

pub fn registered_with(stderr: Str) -> CommandResult {
  CommandResult { stdout: "registered\n", stderr }
}

pub fn failed(exit_code: u8, message: Str) -> CommandResult {
  CommandResult { exit_code, stderr: "framecheck: {message}\n" }
}

pub fn given_away_by(reference: Str) -> CommandResult {
  failed(1, "the case reference {reference} would give that number away; replace it first")
}

pub const registered = printed("registered\n")
pub const retired = printed("retired\n")
pub const not_registered = failed(1, "no entry has that number and that case reference")

pub const respelled =
  failed(1, "that bicycle is already in that case, under another spelling of its reference")

pub const telling_reference =
  failed(1, "that case reference would give a frame number away; choose another")

pub const too_unreadable =
  failed(2, "too little of that number is readable; clean it and read it again")

pub const not_whole = failed(2, "only a whole frame number can be registered")

pub const garbled =
  failed(2, "that frame number has a character that can't be printed; type it again")

pub const too_long = failed(2, "that's too long for a frame number; give one number at a time")

pub const not_plain =
  failed(2, "use plain letters and digits in a frame number, and leave out other marks")

pub const no_registry = failed(3, "there's no registry; set FRAMECHECK_DATA to its folder")
pub const damaged_registry = failed(3, "the registry is damaged, or is from a later version")
