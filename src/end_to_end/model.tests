// Drawn series of commands, compared with a plain list of entries.
import server/scenarios { run_command }
import /src/main { printed, respelled, with_one_entry }

// Few numbers and cases, so that steps often meet. Two cases spell a number out.
table Frame | typed: Str | normal: Str {
  plain     | "AB1230"   | "AB1230"
  respelled | "ab-1230"  | "AB1230"
  misread   | "AB123O"   | "AB123O"
  neighbor  | "AB1239"   | "AB1239"
}

table Theft | reference: Str {
  first     | "MET/1"
  second    | "MET/2"
  with_part | "x1239"
  with_all  | "ab123o"
}

type Step = add(Frame, Theft) | retire(Frame, Theft)
type Steps = List<Step> where it.size <= 12
data ModelEntry { number: Text, theft: Theft }

// Worked out by hand from README.md. All four numbers start with AB12.
fn is_telling(theft: Theft, saved: ModelEntry) -> Bool {
  match theft {
    :first | :second => false
    :with_part => saved.theft == theft and saved.number == "AB1239"
    :with_all => saved.theft == theft or saved.number == "AB123O"
  }
}

fn model_answer(model: [ModelEntry], typed: Str) -> Text {
  exact = model.filter(saved => saved.number == typed)
  strong = model.filter(saved => saved.number != "AB1239" and typed != "AB1239")
  cases = (if exact.is_empty() { strong } else { exact }).map(saved => saved.theft)
  if cases.is_empty() {
    return if model.is_empty() { "none\n" } else { "weak\n" }
  }

  var answer = if exact.is_empty() { "strong\n" } else { "exact\n" }
  for theft in Set.of(cases) { answer.add("case: {theft.reference}\n") }
  answer
}

// Takes the step in both the program and the model.
fn take_step(edit model: List<ModelEntry>, step: Step) {
  match step {
    :add(frame, theft) => {
      var next = copy model
      next.push_unique(ModelEntry { number: frame.normal, theft })
      is_refused = next.any(shown => next.any(saved => is_telling(shown.theft, saved)))
      outcome = run_command("registry add {frame.typed} --case {theft.reference}")
      expect outcome.exit_code == if is_refused { 1 } else { 0 }
      if not is_refused { model = next }
    }
    :retire(frame, theft) => {
      named = ModelEntry { number: frame.normal, theft }
      outcome = run_command("registry retire {frame.typed} --case {theft.reference}")
      expect outcome.exit_code == if model.has(named) { 0 } else { 1 }
      model.retain(saved => saved != named)
    }
  }
}

test "the commands agree with a plain list of entries" (steps: Steps) with scenarios {
  with_one_entry(() => {
    var model = List<ModelEntry>()
    for step in steps {
      take_step(edit model, step)
      for frame in Frame.all {
        expect run_command("check {frame.typed}") == printed(model_answer(model, frame.normal))
      }
    }

    expect run_command("check WTU108552C") == printed("exact\ncase: MET-41\n")
  })
}
