// framecheck: reads the command line, runs the command, and turns its failures into exit codes.
import cli
import io
import settings
import system
import unicode
import ./matching/distance { unread_count }
import ./matching/frame_number { FrameNumber, unreadable }
import ./matching/spelling { is_plainly_written, normal_form }
import ./query/findings { expected_output, strength_found }
import ./query/query
import ./registry/case_reference { CaseReference }
import ./registry/description { Description }
import ./registry/hidden_number { HiddenNumber }
import ./registry/printable { is_invisible }
import ./registry/registry { Refusal }
import ./storage

// Matches bicycle frame numbers against a hidden registry of stolen ones.
type Command =
  // say how well a number matches: exact, strong, weak or none.
  // Type ? for a character that can't be read, two at most, and quote the number
  | check(number: cli.AnyText)
  | registry(Change)  // for coordinators: add and retire entries

type Change =
  | add(number: Text, Case, Looks)  // register a stolen bicycle
  | retire(number: Text, Case)      // remove the entry with this number and case

data Case {
  reference: Text,  // the case reference, which volunteers get to see
}

data Looks {
  description: Text?,  // what the bicycle looks like, which volunteers get to see
}

Command is cli.Cli
Case is cli.Cli { reference as "--case REFERENCE" }
Looks is cli.Cli { description as "--description TEXT" }

// These limit how many numbers one query with ? can fit.
const most_unreadable = 2
const fewest_readable = 6

// Anything longer is taken for a list.
const longest_number = 40

table BadArgument | message: Str {
  number          | "a frame number needs more than spaces and dashes"
  garbled_number  | "that frame number has a character that can't be printed; type it again"
  too_unreadable  | "too little of that number is readable; clean it and read it again"
  partial_number  | "only a whole frame number can be registered"
  too_long        | "that's too long for a frame number; give one number at a time"
  not_plain       | "use plain letters and digits in a frame number, and leave out other marks"
  reference       | "a case reference has to be one line of printable text"
  description     | "a description has to be one line of printable text"
}

fn read_number_to_check(written: Str) -> FrameNumber {
  number = read_any_number(written)
  unread = number.chars.count(c => c == unreadable)
  if unread > most_unreadable or (unread > 0 and number.chars.size - unread < fewest_readable) {
    fail BadArgument.too_unreadable
  }

  refuse_garbled(number)
  refuse_long(number)
  number
}

// A registered ? would flag a whole batch of bicycles for good.
fn read_number_to_add(written: Str) -> FrameNumber {
  number = read_any_number(written)
  if not number.is_whole() { fail BadArgument.partial_number }
  refuse_garbled(number)
  refuse_long(number)
  if not number.is_plain() { fail BadArgument.not_plain }
  number
}

// A control code or a byte of another encoding isn't on any frame, and would spoil the match.
fn refuse_garbled(number: FrameNumber) {
  if not number.chars.all(c => unicode.is_printable(c)) { fail BadArgument.garbled_number }
}

fn refuse_long(number: FrameNumber) {
  if number.chars.size > longest_number { fail BadArgument.too_long }
}

fn Case.read_reference(self) -> CaseReference {
  if is_invisible(@reference) { fail BadArgument.reference }
  @read_any_reference()
}

fn Looks.read_description(self) -> Description? {
  written = try @description
  Description.read(written) else fail BadArgument.description
}

// These two accept all that the file may hold, so that any entry can be retired.
fn read_any_number(written: Str) -> FrameNumber {
  FrameNumber.read(written) else fail BadArgument.number
}

fn Case.read_any_reference(self) -> CaseReference {
  CaseReference.read(@reference) else fail BadArgument.reference
}

fn check_number(typed: FrameNumber) {
  claim never uses files except [files.read]
  claim never uses Log
  claim never uses HiddenNumber.expose

  // It prints the answer for the registry that it loaded, and nothing else, even if it then fails.
  claim never uses Stdout except [io.write_stdout]
  claim io.write_stdout.calls.size <= 1
  claim before io.write_stdout(output) {
    any storage.load() returned registry { output == expected_output(registry, typed) }
  }

  // Nobody is told weak or none for a number that isn't plain.
  claim before io.write_stdout(_) {
    is_plainly_written(typed.chars) or any storage.load() returned registry {
      strength_found(registry, typed) is :strong | :exact
    }
  }

  claim if succeeds { io.write_stdout returned _ }

  // That refusal takes the place of no other answer, and doesn't tell weak from none. Otherwise it
  // fails only if loading or printing does.
  claim (fails BadArgument.not_plain)
    == (not is_plainly_written(typed.chars) and any storage.load() returned registry {
      strength_found(registry, typed) is :weak | :no_match
    })

  claim fails == (storage.load failed _ or io.write_stdout failed _ or fails BadArgument.not_plain)

  answer = query.look_up(storage.load(), typed)

  // A saved number may have marks, so one that isn't plain is refused only once it has missed.
  if not answer.strength.names_case and not typed.is_plain() { fail BadArgument.not_plain }
  io.write_stdout(answer.report())
}

fn add(number: FrameNumber, reference: CaseReference, description: Description?) {
  saved = storage.start_or_change((edit registry) => registry.add(number, reference, description))

  // Saying so shows up a run from the wrong folder, whose entry no volunteer would ever match.
  if saved.is_new { Log.line("started a new registry in {storage.file()}") }
  if description is some(text) and saved.registry.withholds(text, reference) {
    Log.line("that description would give a frame number away, so it's withheld; reword it")
  }

  Console.print("registered")
}

fn retire(number: FrameNumber, reference: CaseReference) {
  storage.change((edit registry) => registry.retire(number, reference))
  Console.print("retired")
}

spec fn is_too_unreadable(chars: [Char]) -> Bool {
  unread_count(chars) > 2 or (chars.has('?') and chars.size - unread_count(chars) < 6)
}

spec fn is_printable(chars: [Char]) -> Bool {
  every c in chars { unicode.is_printable(c) }
}

fn run(command: Command) {
  // A query is about the number that was typed, and prints nothing beside its answer.
  claim before check_number(typed) {
    command is :check(number) and typed.chars == normal_form(number.text())
  }

  claim if command is :check(_) {
    io.write_stdout.calls.size <= 1 and Console.print never called and Log.line never called
  }

  // What was typed alone decides whether too little is readable, and then the registry isn't
  // opened.
  claim (fails BadArgument.too_unreadable)
    == (command is :check(number) and is_too_unreadable(normal_form(number.text())))
  claim before check_number(typed) { not is_too_unreadable(typed.chars) }
  claim if fails BadArgument.too_unreadable {
    storage.load never called and io.write_stdout never called
  }

  // No number with a ? gets as far as being added, and only `add` refuses one for having it.
  claim before add(number, _, _) { not number.chars.has('?') }
  claim (fails BadArgument.partial_number)
    == (command is :registry(:add(number, _, _)) and normal_form(number).has('?'))

  // Nor does one that a volunteer couldn't match by typing what's stamped.
  claim before add(number, _, _) { is_plainly_written(number.chars) }

  // Nothing longer than any frame number is looked up or registered.
  claim before check_number(typed) { typed.chars.size <= 40 }
  claim before add(number, _, _) { number.chars.size <= 40 }

  // That refusal comes after those for ? and for what can't be printed, and opens no registry.
  claim (fails BadArgument.too_long) == match command {
    :check(number) => {
      chars = normal_form(number.text())
      chars.size > 40 and is_printable(chars) and not is_too_unreadable(chars)
    }
    :registry(:add(number, _, _)) => {
      chars = normal_form(number)
      chars.size > 40 and is_printable(chars) and not chars.has('?')
    }
    :registry(:retire(_, _)) => false
  }

  claim if fails BadArgument.too_long { storage.load never called and add never called }

  // Every other printable number is looked up, plain or not.
  claim if command is :check(number) {
    chars = normal_form(number.text())
    if 1 <= chars.size <= 40 and is_printable(chars) and not is_too_unreadable(chars) {
      check_number called
    }
  }

  match command {
    :check(number) => check_number(read_number_to_check(number.text()))
    :registry(:add(number, case, looks)) => {
      add(read_number_to_add(number), case.read_reference(), looks.read_description())
    }
    :registry(:retire(number, case)) => retire(read_any_number(number), case.read_any_reference())
  }
}

fn report(exit_code: u8, message: Str) -> u8 {
  io.report(exit_code, "framecheck: {system.unquoted_line(message)}")
}

// The usual message repeats an unknown word, which may be a frame number in the wrong place.
fn report_usage(error: cli.Error) -> u8 {
  if error.reason is :unknown_command | :unknown_option {
    return report(2, "unknown command or option; see framecheck --help")
  }

  cli.report(error)
}

fn run_and_report() -> u8 {
  command = cli.read<Command>("framecheck", reject_repeats: true, prints_help: false) catch e {
    return report_usage(e)
  }

  run(command) catch e {
    return match e {
      Refusal(refusal) => report(1, refusal.message())
      BadArgument(argument) => report(2, argument.message)
      settings.Invalid(invalid) => report(2, "{invalid}")
      storage.Unusable(:missing) =>
        report(3, "there's no registry; set FRAMECHECK_DATA to its folder")
      storage.Unusable(:damaged) => report(3, "the registry is damaged, or is from a later version")
      io.Error(error) => report(3, "{error}")
    }
  }

  0
}

fn main() -> u8 {
  exit_code = run_and_report()
  if exit_code == 0 and Stdout.flush() is :failed(_) {
    return report(3, "the command was carried out, but its output was lost")
  }

  exit_code
}
