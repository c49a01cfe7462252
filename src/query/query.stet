// What a volunteer learns about a frame number.
pub module

import /src/matching/distance { zero_only_if_equal }
import /src/matching/frame_number { FrameNumber }
import /src/matching/strength { Strength }
import /src/registry/case_reference { CaseReference }
import /src/registry/disclosure { can_be_read_in, letters_and_digits, spells_out }
import /src/registry/registry { Registry }
import ./findings {
  cases_among, cases_to_show, distance_of, expected_output, is_case_withheld, is_hit, is_nearest,
  printout, strength_found,
}

// This leaves out the typed number, because on an exact match that's the registered one.
pub data Answer {
  strength: Strength,
  references: List<CaseReference> = [],
  is_any_withheld: Bool = false,
}

pub fn look_up(registry: Registry, typed: FrameNumber) -> Answer {
  // The answer is just what a volunteer may learn.
  claim result.strength == strength_found(registry, typed)
  claim result.references == cases_to_show(registry, typed)
  claim result.is_any_withheld == is_case_withheld(registry, typed)

  // The strength depends only on the smallest distance.
  claim if registry.entries.is_empty() { result.strength == :no_match }
  claim every entry in registry.entries {
    if is_nearest(entry, registry, typed) {
      result.strength == Strength.at(distance_of(entry, typed))
    }
  }

  // A strong or exact match names the cases of the nearest entries, and nothing else names a case.
  claim every entry in registry.entries {
    if result.strength.names_case and is_nearest(entry, registry, typed) {
      if registry.is_safe_to_show(entry.reference) {
        result.references.has(entry.reference)
      } else {
        result.is_any_withheld
      }
    }
  }

  claim every reference in result.references {
    result.strength.names_case and any entry in registry.entries {
      entry.reference == reference and is_nearest(entry, registry, typed)
    }
  }

  // `Registry.add` refuses a telling reference, but a file that was written by hand may have one.
  claim every reference in result.references { registry.is_safe_to_show(reference) }
  claim if result.is_any_withheld {
    result.strength.names_case and any entry in registry.entries {
      is_nearest(entry, registry, typed) and not registry.is_safe_to_show(entry.reference)
    }
  }

  // No case that's named spells out its own number, or any other of six characters or more.
  claim every reference in result.references {
    every entry in registry.entries {
      if entry.reference == reference or entry.number.chars().size >= 6 {
        not spells_out(reference, entry.number.chars())
      }
    }
  }

  // However they're punctuated, no case that's named shows four letters or digits in a row of its
  // own number, or all of another that has six or more.
  claim every reference in result.references {
    every entry in registry.entries {
      legible = letters_and_digits(entry.number.chars())
      if entry.reference == reference {
        every at in 0..=legible.size - 4 { not can_be_read_in(reference, legible[at..at + 4]) }
      } else {
        legible.size < 6 or not can_be_read_in(reference, legible)
      }
    }
  }

  // A stolen bicycle whose number is typed correctly is never missed, and no other is called exact.
  claim (result.strength == :exact) == registry.entries.any(entry => entry.number.equals(typed))

  prove every entry in registry.entries {
    (distance_of(entry, typed) == 0) == entry.number.equals(typed)
  } by {
    zero_only_if_equal(entry.number.chars(), typed.chars)
  }

  distances = registry.entries.map(entry => entry.number.distance_to(typed))
  smallest = distances.min() else return Answer { strength: :no_match }
  var answer = Answer { strength: Strength.at(smallest) }
  if not answer.strength.names_case { return answer }

  for at, entry in registry.entries {
    invariant answer.references == cases_among(registry.entries[..at], registry, typed)

    // This follows from the one above, but the prover is slow to find that.
    invariant every i in 0..at {
      if distances[i] == smallest and not registry.is_given_away_by(registry.entries[i].reference) {
        answer.references.has(registry.entries[i].reference)
      }
    }

    if distances[at] != smallest { continue }
    if registry.is_safe_to_show(entry.reference) {
      answer.references.push_unique(entry.reference)
    } else {
      answer.is_any_withheld = true
    }
  }

  answer
}

pub fn Answer.report(self) -> Text {
  claim result.bytes == printout(@strength, @references, @is_any_withheld)

  var report = "{@strength.label}\n"
  for reference in @references { report.add("case: {reference}\n") }
  if @is_any_withheld {
    report.add("a case reference is withheld; ask a coordinator\n")
  }

  report
}

// Two queries that find the same print the same, whatever numbers are registered or were typed.
pub proof fn numbers_are_hidden(
  a: Registry,
  typed_a: FrameNumber,
  b: Registry,
  typed_b: FrameNumber,
) {
  require strength_found(a, typed_a) == strength_found(b, typed_b)
  require cases_to_show(a, typed_a) == cases_to_show(b, typed_b)
  require is_case_withheld(a, typed_a) == is_case_withheld(b, typed_b)

  claim look_up(a, typed_a).report() == look_up(b, typed_b).report()
}
