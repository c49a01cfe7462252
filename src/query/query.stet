// What a volunteer learns about a frame number.
pub module

part theorems

import /src/matching/frame_number { FrameNumber }
import /src/registry/case_reference { CaseReference }
import /src/registry/disclosure { is_description_telling, is_reference_telling }
import /src/registry/registry { Bicycle, Registry }
import /src/registry/withholding { Caption, withheld_among }
import ./answer { Answer }
import ./findings {
  bicycles_to_show, cases_partly_described, cases_to_show, is_case_withheld, is_warning_due,
  strength_found,
}
import ./hits { Hits, find_hits }

// These claims say just what the answer is, and theorems.stet says what follows from them.
pub fn look_up(registry: Registry, typed: FrameNumber) -> Answer {
  claim result.strength == strength_found(registry, typed)
  claim result.references == cases_to_show(registry, typed)
  claim result.bicycles == bicycles_to_show(registry, typed)
  claim result.partly_described == cases_partly_described(registry, typed)
  claim result.is_any_case_withheld == is_case_withheld(registry, typed)
  claim result.has_warning == is_warning_due(result.strength, typed)

  hits = find_hits(registry, typed)
  if not hits.strength.names_case { return Answer { strength: hits.strength } }

  withheld = withheld_from(hits, registry)
  references = hits.cases.keys().filter(reference => not withheld.has_case(reference))
  bicycles = hits.bicycles.keys().filter(bicycle => not withheld.has_bicycle(bicycle))
  left_out = hits.bicycles.keys().filter(bicycle => withheld.has_bicycle(bicycle))

  // These steps make the proof quicker.
  prove references == cases_to_show(registry, typed)
  prove bicycles == bicycles_to_show(registry, typed)
  prove every bicycle in hits.bicycles.keys() { left_out.has(bicycle) == not bicycles.has(bicycle) }

  Answer {
    strength: hits.strength,
    references,
    bicycles,
    partly_described: cases_with_any(left_out, references),
    is_any_case_withheld: hits.cases.any(reference => withheld.has_case(reference)),
    has_warning: not typed.is_whole(),
  }
}

// The hits' references and descriptions that would give a number away.
type Withheld { captions: Set<Caption> }

fn withheld_from(hits: Hits, registry: Registry) -> Withheld {
  proved require every bicycle in hits.bicycles { hits.cases.has(bicycle.reference) }

  claim every reference in hits.cases {
    result.has_case(reference) == is_reference_telling(reference, registry)
  }

  claim every bicycle in hits.bicycles {
    result.has_bicycle(bicycle)
      == (is_reference_telling(bicycle.reference, registry)
        or is_description_telling(bicycle, registry))
  }

  references = hits.cases.map(reference => Caption.of_reference(reference))
  descriptions =
    hits.bicycles.map(bicycle => Caption.of_description(bicycle.description, bicycle.reference))
  Withheld { captions: withheld_among(references + descriptions, registry) }
}

fn Withheld.has_case(self, reference: CaseReference) -> Bool {
  @captions.has(Caption.of_reference(reference))
}

// A withheld case's bicycles aren't described.
fn Withheld.has_bicycle(self, bicycle: Bicycle) -> Bool {
  @has_case(bicycle.reference)
    or @captions.has(Caption.of_description(bicycle.description, bicycle.reference))
}

fn cases_with_any(bicycles: [Bicycle], cases: [CaseReference]) -> List<CaseReference> {
  claim result
    == cases.filter(reference => any bicycle in bicycles { bicycle.reference == reference })

  references = Set.of(bicycles.map(bicycle => bicycle.reference))
  cases.filter(reference => references.has(reference))
}
