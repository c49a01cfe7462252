// What a volunteer learns about a frame number.
pub module

import /src/matching/distance { cheapest_edits, zero_only_if_equal }
import /src/matching/frame_number { FrameNumber }
import /src/matching/strength { Strength }
import /src/registry/case_reference { CaseReference }
import /src/registry/disclosure { spells_out }
import /src/registry/registry { Entry, Registry }

// This leaves out the typed number, because on an exact match that's the registered one.
pub data Answer {
  strength: Strength,
  references: List<CaseReference> = [],
  is_any_withheld: Bool = false,
}

spec fn distance_of(entry: Entry, typed: FrameNumber) -> Int {
  cheapest_edits(entry.number.chars(), typed.chars)
}

spec fn is_nearest(entry: Entry, registry: Registry, typed: FrameNumber) -> Bool {
  every other in registry.entries { distance_of(entry, typed) <= distance_of(other, typed) }
}

pub fn look_up(registry: Registry, typed: FrameNumber) -> Answer {
  // The strength depends only on the smallest distance.
  claim if registry.entries.is_empty() { result.strength == :no_match }
  claim every entry in registry.entries {
    if is_nearest(entry, registry, typed) {
      result.strength == Strength.at(distance_of(entry, typed))
    }
  }

  // A strong or exact match names the cases of the nearest entries, and nothing else names a case.
  claim every entry in registry.entries {
    if result.strength.names_case and is_nearest(entry, registry, typed) {
      if registry.is_safe_to_show(entry.reference) {
        result.references.has(entry.reference)
      } else {
        result.is_any_withheld
      }
    }
  }

  claim every reference in result.references {
    result.strength.names_case and any entry in registry.entries {
      entry.reference == reference and is_nearest(entry, registry, typed)
    }
  }

  // `Registry.add` refuses a telling reference, but a file that was written by hand may have one.
  claim every reference in result.references { registry.is_safe_to_show(reference) }
  claim if result.is_any_withheld {
    result.strength.names_case and any entry in registry.entries {
      is_nearest(entry, registry, typed) and not registry.is_safe_to_show(entry.reference)
    }
  }

  // No case that's named spells out its own number, or any other of six characters or more.
  claim every reference in result.references {
    every entry in registry.entries {
      if entry.reference == reference or entry.number.chars().size >= 6 {
        not spells_out(reference, entry.number.chars())
      }
    }
  }

  // A stolen bicycle whose number is typed correctly is never missed, and no other is called exact.
  claim (result.strength == :exact) == registry.entries.any(entry => entry.number.equals(typed))

  prove every entry in registry.entries {
    (distance_of(entry, typed) == 0) == entry.number.equals(typed)
  } by {
    zero_only_if_equal(entry.number.chars(), typed.chars)
  }

  distances = registry.entries.map(entry => entry.number.distance_to(typed))
  smallest = distances.min() else return Answer { strength: :no_match }
  var answer = Answer { strength: Strength.at(smallest) }
  if not answer.strength.names_case { return answer }

  for at, entry in registry.entries {
    if distances[at] != smallest { continue }
    if registry.is_safe_to_show(entry.reference) {
      answer.references.push_unique(entry.reference)
    } else {
      answer.is_any_withheld = true
    }
  }

  answer
}

pub fn Answer.report(self) -> Text {
  var report = "{@strength.label}\n"
  for reference in @references { report.add("case: {reference}\n") }
  if @is_any_withheld {
    report.add("a case reference is withheld; ask a coordinator\n")
  }

  report
}
