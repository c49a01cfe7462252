// Finds the hits, which are the nearest entries in a strong or exact match.

import /src/matching/frame_number { FrameNumber }
import /src/matching/strength { Strength }
import /src/registry/case_reference { CaseReference }
import /src/registry/registry { Bicycle, Registry }
import ./findings { bicycles_among, cases_among, is_hit, strength_found }

// The sets are in the order of their oldest entries. Nothing has been withheld from them yet.
pub data Hits {
  strength: Strength,
  cases: Set<CaseReference> = Set(),
  bicycles: Set<Bicycle> = Set(),
}

pub fn find_hits(registry: Registry, typed: FrameNumber) -> Hits {
  claim result.strength == strength_found(registry, typed)
  claim result.cases.keys() == cases_among(registry.entries, registry, typed)
  claim result.bicycles.keys() == bicycles_among(registry.entries, registry, typed)
  claim every bicycle in result.bicycles { result.cases.has(bicycle.reference) }
  claim result.strength.names_case or (result.cases.is_empty() and result.bicycles.is_empty())

  distances = registry.entries.map(entry => entry.number.distance_to(typed))
  smallest = distances.min() else return Hits { strength: :no_match }
  strength = Strength.at(smallest)
  if not strength.names_case { return Hits { strength } }

  prove every at, entry in registry.entries {
    (distances[at] == smallest) == is_hit(entry, registry, typed)
  }

  var cases = Set<CaseReference>(), bicycles = Set<Bicycle>()
  for at, entry in registry.entries {
    invariant cases.keys() == cases_among(registry.entries[..at], registry, typed)
    invariant bicycles.keys() == bicycles_among(registry.entries[..at], registry, typed)

    if distances[at] != smallest { continue }
    cases.add(entry.reference)
    if entry.bicycle() is some(bicycle) { bicycles.add(bicycle) }
  }

  Hits { strength, cases, bicycles }
}
