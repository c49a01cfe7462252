// What a volunteer learns about a frame number.
pub module

import /src/matching/frame_number { FrameNumber }
import /src/matching/strength { Strength }
import /src/registry/case_reference { CaseReference }
import /src/registry/disclosure { is_description_telling, is_reference_telling }
import /src/registry/registry { Bicycle, Entry, Registry }
import /src/registry/withholding { Caption, withheld_among }
import ./answer { Answer }
import ./findings {
  bicycles_among, bicycles_to_show, cases_among, cases_partly_described, cases_to_show, distance_of,
  is_case_withheld, is_hit, is_warning_due, missing_any, strength_found, without_telling,
}

pub fn look_up(registry: Registry, typed: FrameNumber) -> Answer {
  // The answer is just what a volunteer may learn.
  claim result.strength == strength_found(registry, typed)
  claim result.references == cases_to_show(registry, typed)
  claim result.bicycles == bicycles_to_show(registry, typed)
  claim result.partly_described == cases_partly_described(registry, typed)
  claim result.is_any_case_withheld == is_case_withheld(registry, typed)
  claim result.has_warning == is_warning_due(result.strength, typed)

  distances = registry.entries.map(entry => entry.number.distance_to(typed))
  smallest = distances.min() else return Answer { strength: :no_match }
  strength = Strength.at(smallest)
  if not strength.names_case { return Answer { strength } }

  prove every at, entry in registry.entries {
    (distances[at] == smallest) == is_hit(entry, registry, typed)
  }

  cases = cases_at(smallest, registry.entries, distances)
  proof safe_cases_are_shown(smallest, registry.entries, distances, registry, typed)
  prove every entry in registry.entries {
    if is_hit(entry, registry, typed) { cases.has(entry.reference) }
  }

  prove every reference in cases {
    any entry in registry.entries {
      entry.reference == reference and is_hit(entry, registry, typed)
    }
  }

  withheld = withheld_among(cases.map(reference => Caption.of_reference(reference)), registry)
  telling = cases.filter(reference => withheld.has(Caption.of_reference(reference)))
  references = cases.keys().filter(reference => not telling.has(reference))
  prove references
    == cases.keys().filter(reference => not is_reference_telling(reference, registry))
  prove every reference in references {
    cases.has(reference) and not is_reference_telling(reference, registry)
  }

  prove every reference in cases {
    references.has(reference) or is_reference_telling(reference, registry)
  }

  is_any_case_withheld = cases.any(reference => telling.has(reference))
  prove is_any_case_withheld == any reference in cases { is_reference_telling(reference, registry) }
  prove is_any_case_withheld == is_case_withheld(registry, typed)

  nearest = bicycles_at(smallest, registry, distances)
  prove nearest.keys() == bicycles_among(registry.entries, registry, typed)
  prove every bicycle in nearest { cases.has(bicycle.reference) }
  (bicycles, partly_described) = describe(references, nearest, telling, registry)
  Answer {
    strength,
    references,
    bicycles,
    partly_described,
    is_any_case_withheld,
    has_warning: not typed.is_whole(),
  }
}

// The descriptions of the entries at this distance, each once in its case and oldest first.
fn bicycles_at(distance: Int, registry: Registry, distances: [Int]) -> Set<Bicycle> {
  require distances.size == registry.entries.size

  claim every typed: FrameNumber {
    if marks_hits(distance, distances, registry, typed) {
      result.keys() == bicycles_among(registry.entries, registry, typed)
    }
  }

  var bicycles = Set<Bicycle>()
  for at, entry in registry.entries {
    invariant every typed: FrameNumber {
      if marks_hits(distance, distances, registry, typed) {
        bicycles.keys() == bicycles_among(registry.entries[..at], registry, typed)
      }
    }

    if distances[at] == distance and entry.bicycle() is some(bicycle) { bicycles.add(bicycle) }
  }

  bicycles
}

// Whether the entries at this distance are just the hits.
spec fn marks_hits(
  distance: Int,
  distances: [Int],
  registry: Registry,
  typed: FrameNumber,
) -> Bool {
  distances.size == registry.entries.size and every at, entry in registry.entries {
    (distances[at] == distance) == is_hit(entry, registry, typed)
  }
}

// Leaves out the bicycles of withheld cases, and those whose descriptions give a number away.
// Returns the rest, and the named cases that have lost one.
fn describe(
  named: [CaseReference],
  bicycles: Set<Bicycle>,
  withheld: Set<CaseReference>,
  registry: Registry,
) -> (List<Bicycle>, List<CaseReference>) {
  claim if every bicycle in bicycles {
    withheld.has(bicycle.reference) == is_reference_telling(bicycle.reference, registry)
  } {
    result.0 == without_telling(bicycles.keys(), registry)
  }

  claim result.1 == missing_any(named, bicycles.keys(), result.0)

  captions = bicycles.map(bicycle => Caption.of_description(bicycle.description, bicycle.reference))
  holding = withheld_among(captions, registry)
  telling = bicycles.filter(
    bicycle => holding.has(Caption.of_description(bicycle.description, bicycle.reference))
  )
  shown = bicycles.keys()
    .filter(bicycle => not withheld.has(bicycle.reference) and not telling.has(bicycle))
  left_out =
    bicycles.keys().filter(bicycle => withheld.has(bicycle.reference) or telling.has(bicycle))
  prove every bicycle in bicycles.keys() { left_out.has(bicycle) == not shown.has(bicycle) }
  (shown, cases_with_any(left_out, named))
}

fn cases_with_any(bicycles: [Bicycle], cases: [CaseReference]) -> List<CaseReference> {
  claim result
    == cases.filter(reference => any bicycle in bicycles { bicycle.reference == reference })

  references = Set.of(bicycles.map(bicycle => bicycle.reference))
  cases.filter(reference => references.has(reference))
}

// The cases of the entries at this distance, each once and oldest first.
fn cases_at(distance: Int, entries: [Entry], distances: [Int]) -> Set<CaseReference> {
  require distances.size == entries.size

  claim result.keys() == listed_at(distance, entries, distances)
  claim every reference: CaseReference {
    result.has(reference)
      == any at, entry in entries { distances[at] == distance and entry.reference == reference }
  }

  var cases = Set<CaseReference>()
  for at, entry in entries {
    invariant cases.keys() == listed_at(distance, entries[..at], distances[..at])

    if distances[at] == distance { cases.add(entry.reference) }
  }

  cases
}

spec fn listed_at(distance: Int, entries: [Entry], distances: [Int]) -> [CaseReference] {
  require distances.size == entries.size

  entry = entries.last() else return []
  last = entries.size - 1
  earlier = listed_at(distance, entries[..last], distances[..last])
  if distances[last] == distance and not earlier.has(entry.reference) {
    earlier + [entry.reference]
  } else {
    earlier
  }
}

proof fn safe_cases_are_shown(
  smallest: Int,
  entries: [Entry],
  distances: [Int],
  registry: Registry,
  typed: FrameNumber,
) {
  require distances.size == entries.size
  require every at, entry in entries {
    (distances[at] == smallest) == is_hit(entry, registry, typed)
  }

  claim listed_at(smallest, entries, distances)
      .filter(reference => not is_reference_telling(reference, registry))
    == cases_among(entries, registry, typed)

  if entries.size > 0 {
    safe_cases_are_shown(
      smallest,
      entries[..entries.size - 1],
      distances[..entries.size - 1],
      registry,
      typed,
    )
  }
}
