// framecheck: reads the command line, runs the command, and turns its failures into exit codes.
import cli
import io
import settings
import system
import ./arguments {
  BadArgument, read_any_number, read_any_reference, read_description, read_number_to_add,
  read_number_to_check, read_reference_to_add,
}
import ./matching/frame_number { FrameNumber }
import ./matching/spelling { is_plainly_written, normal_form }
import ./number_limits { refusal_to_add, refusal_to_check, refusal_to_retire }
import ./query/findings { expected_output, strength_found }
import ./query/query
import ./registry/case_reference { CaseReference }
import ./registry/description { Description }
import ./registry/hidden_number { HiddenNumber }
import ./registry/registry { Refusal }
import ./registry/withholding { Caption }
import ./storage

// Matches bicycle frame numbers against a hidden registry of stolen ones.
type Command =
  // say how well a number matches: exact, strong, weak or none.
  // Type ? for a character that can't be read, two at most, and quote the number
  | check(number: cli.AnyText)
  | registry(Change)  // for coordinators: add and retire entries

type Change =
  | add(number: Text, Case, Looks)  // register a stolen bicycle
  | retire(number: Text, Case)      // remove the entry with this number and case

data Case {
  reference: Text,  // the case reference, which volunteers get to see
}

data Looks {
  description: Text?,  // what the bicycle looks like, which volunteers get to see
}

Command is cli.Cli
Case is cli.Cli { reference as "--case REFERENCE" }
Looks is cli.Cli { description as "--description TEXT" }

fn check_number(typed: FrameNumber) {
  claim never uses files except [files.read]
  claim never uses Log
  claim never uses HiddenNumber.expose

  // It prints the answer for the registry that it loaded, and nothing else, even if it then fails.
  claim never uses Stdout except [io.write_stdout]
  claim io.write_stdout.calls.size <= 1
  claim before io.write_stdout(output) {
    any storage.load() returned registry { output == expected_output(registry, typed) }
  }

  // Nobody is told weak or none for a number that isn't plain.
  claim before io.write_stdout(_) {
    is_plainly_written(typed.chars) or any storage.load() returned registry {
      strength_found(registry, typed) is :strong | :exact
    }
  }

  claim if succeeds { io.write_stdout returned _ }

  // That refusal takes the place of no other answer, and doesn't tell weak from none. Otherwise it
  // fails only if loading or printing does.
  claim (fails BadArgument.not_plain)
    == (not is_plainly_written(typed.chars) and any storage.load() returned registry {
      strength_found(registry, typed) is :weak | :no_match
    })

  claim fails == (storage.load failed _ or io.write_stdout failed _ or fails BadArgument.not_plain)

  answer = query.look_up(storage.load(), typed)

  // A saved number may have marks, so one that isn't plain is refused only once it has missed.
  if not answer.strength.names_case and not typed.is_plain() { fail BadArgument.not_plain }
  io.write_stdout(answer.report())
}

fn add(number: FrameNumber, reference: CaseReference, description: Description?) {
  saved = storage.start_or_change((edit registry) => registry.add(number, reference, description))

  // Saying so shows up a run from the wrong folder, whose entry no volunteer would ever match.
  if saved.is_new { Log.line("started a new registry in {storage.file()}") }
  if description is some(text)
      and Caption.of_description(text, reference).is_withheld(saved.registry) {
    Log.line("that description would give a frame number away, so it's withheld; reword it")
  }

  Console.print("registered")
}

fn retire(number: FrameNumber, reference: CaseReference) {
  storage.change((edit registry) => registry.retire(number, reference))
  Console.print("retired")
}

spec fn refusal_of_number(command: Command) -> BadArgument? {
  match command {
    :check(number) => refusal_to_check(normal_form(number.text()))
    :registry(:add(number, _, _)) => refusal_to_add(normal_form(number))
    :registry(:retire(number, _)) => refusal_to_retire(normal_form(number))
  }
}

fn run(command: Command) {
  // A number that breaks a limit is refused for that reason, and the registry isn't opened.
  spec refusal = refusal_of_number(command)
  claim if refusal is some(due) {
    (fails BadArgument(reason) and reason == due)
      and storage.load never called
      and io.write_stdout never called
      and add never called
  }

  // No other number is given such a reason, but `check_number` may find that one isn't plain.
  claim if fails BadArgument(reason) {
    refusal == reason or reason is :not_plain | :reference | :description
  }

  // No number that breaks a limit is looked up or registered, and every other query is looked up.
  claim before check_number(typed) { refusal_to_check(typed.chars) is none }
  claim before add(number, _, _) { refusal_to_add(number.chars) is none }
  claim if command is :check(_) and refusal is none { check_number called }

  // A query is about the number that was typed, and prints nothing beside its answer.
  claim before check_number(typed) {
    command is :check(number) and typed.chars == normal_form(number.text())
  }

  claim if command is :check(_) {
    io.write_stdout.calls.size <= 1 and Console.print never called and Log.line never called
  }

  match command {
    :check(number) => check_number(read_number_to_check(number.text()))
    :registry(:add(number, case, looks)) => add(
      read_number_to_add(number),
      read_reference_to_add(case.reference),
      read_description(looks.description),
    )
    :registry(:retire(number, case)) => {
      retire(read_any_number(number), read_any_reference(case.reference))
    }
  }
}

fn report(exit_code: u8, message: Str) -> u8 {
  io.report(exit_code, "framecheck: {system.unquoted_line(message)}")
}

// The usual message repeats an unknown word, which may be a frame number in the wrong place.
fn report_usage(error: cli.Error) -> u8 {
  if error.reason is :unknown_command | :unknown_option {
    return report(2, "unknown command or option; see framecheck --help")
  }

  cli.report(error)
}

fn run_and_report() -> u8 {
  command = cli.read<Command>("framecheck", reject_repeats: true, prints_help: false) catch e {
    return report_usage(e)
  }

  run(command) catch e {
    return match e {
      Refusal(refusal) => report(1, refusal.message())
      BadArgument(argument) => report(2, argument.message)
      settings.Invalid(invalid) => report(2, "{invalid}")
      storage.Unusable(:missing) =>
        report(3, "there's no registry; set FRAMECHECK_DATA to its folder")
      storage.Unusable(:damaged) => report(3, "the registry is damaged, or is from a later version")
      io.Error(error) => report(3, "{error}")
    }
  }

  0
}

fn main() -> u8 {
  exit_code = run_and_report()
  if exit_code == 0 and Stdout.flush() is :failed(_) {
    return report(3, "the command was carried out, but its output was lost")
  }

  exit_code
}
