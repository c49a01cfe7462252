// What a volunteer learns about a frame number.
pub module

import /src/matching/distance { cheapest_edits, zero_only_if_equal }
import /src/matching/frame_number { FrameNumber }
import /src/matching/strength { Strength }
import /src/registry/case_reference { CaseReference }
import /src/registry/registry { Entry, Registry }

// This leaves out the typed number, because on an exact match that's the registered one.
pub data Answer { strength: Strength, references: List<CaseReference> = [] }

spec fn distance_of(entry: Entry, typed: FrameNumber) -> Int {
  cheapest_edits(entry.number.chars(), typed.chars)
}

spec fn is_nearest(entry: Entry, registry: Registry, typed: FrameNumber) -> Bool {
  every other in registry.entries { distance_of(entry, typed) <= distance_of(other, typed) }
}

pub fn look_up(registry: Registry, typed: FrameNumber) -> Answer {
  // The strength depends only on the smallest distance.
  claim if registry.entries.is_empty() { result.strength == :no_match }
  claim every entry in registry.entries {
    if is_nearest(entry, registry, typed) {
      result.strength == Strength.at(distance_of(entry, typed))
    }
  }

  // A strong or exact match names the cases of the nearest entries, and nothing else names a case.
  claim every entry in registry.entries {
    if result.strength.names_case and is_nearest(entry, registry, typed) {
      result.references.has(entry.reference)
    }
  }

  claim every reference in result.references {
    result.strength.names_case and any entry in registry.entries {
      entry.reference == reference and is_nearest(entry, registry, typed)
    }
  }

  // A stolen bicycle whose number is typed correctly is never missed, and no other is called exact.
  claim (result.strength == :exact) == registry.entries.any(entry => entry.number.equals(typed))

  prove every entry in registry.entries {
    (distance_of(entry, typed) == 0) == entry.number.equals(typed)
  } by {
    zero_only_if_equal(entry.number.chars(), typed.chars)
  }

  distances = registry.entries.map(entry => entry.number.distance_to(typed))
  smallest = distances.min() else return Answer { strength: :no_match }
  var answer = Answer { strength: Strength.at(smallest) }
  if not answer.strength.names_case { return answer }

  for at, entry in registry.entries {
    if distances[at] == smallest { answer.references.push_unique(entry.reference) }
  }

  answer
}

pub fn Answer.report(self) -> Text {
  var report = "{@strength.label}\n"
  for reference in @references { report.add("case: {reference}\n") }
  report
}
