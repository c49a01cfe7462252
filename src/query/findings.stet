// All that a volunteer may learn from the registry, and how it's printed. This is for claims, and
// is kept apart from the code that answers a query, so that one slip can't change both.
pub module

import /src/matching/distance { cheapest_edits }
import /src/matching/frame_number { FrameNumber }
import /src/matching/strength { Strength }
import /src/registry/case_reference { CaseReference }
import /src/registry/disclosure { is_description_telling, is_reference_telling }
import /src/registry/registry { Bicycle, Entry, Registry }

pub spec fn distance_of(entry: Entry, typed: FrameNumber) -> Int {
  cheapest_edits(entry.number.chars(), typed.chars)
}

pub spec fn is_nearest(entry: Entry, registry: Registry, typed: FrameNumber) -> Bool {
  every other in registry.entries { distance_of(entry, typed) <= distance_of(other, typed) }
}

pub spec fn strength_found(registry: Registry, typed: FrameNumber) -> Strength {
  if registry.entries.any(entry => distance_of(entry, typed) == 0) { return :exact }
  if registry.entries.any(entry => distance_of(entry, typed) <= 3) { return :strong }
  if registry.entries.any(entry => distance_of(entry, typed) <= 8) { :weak } else { :no_match }
}

// Whether the entry is one of the nearest, in a strong or exact match.
pub spec fn is_hit(entry: Entry, registry: Registry, typed: FrameNumber) -> Bool {
  distance_of(entry, typed) <= 3 and is_nearest(entry, registry, typed)
}

// The hits' cases, each once and oldest first, without those that would give a number away.
pub spec fn cases_to_show(registry: Registry, typed: FrameNumber) -> [CaseReference] {
  cases_among(registry.entries, registry, typed)
    .filter(reference => not is_reference_telling(reference, registry))
}

pub spec fn cases_among(
  entries: [Entry],
  registry: Registry,
  typed: FrameNumber,
) -> [CaseReference] {
  claim every reference: CaseReference {
    result.has(reference)
      == any hit in entries { is_hit(hit, registry, typed) and hit.reference == reference }
  }

  entry = entries.last() else return []
  earlier = cases_among(entries[..entries.size - 1], registry, typed)
  if is_hit(entry, registry, typed) and not earlier.has(entry.reference) {
    earlier + [entry.reference]
  } else {
    earlier
  }
}

// The hits' descriptions, each once in its case and oldest first, so far as they're safe to show.
pub spec fn bicycles_to_show(registry: Registry, typed: FrameNumber) -> [Bicycle] {
  bicycles_among(registry.entries, registry, typed).filter(bicycle => {
    not is_reference_telling(bicycle.reference, registry)
      and not is_description_telling(bicycle, registry)
  })
}

pub spec fn bicycles_among(entries: [Entry], registry: Registry, typed: FrameNumber) -> [Bicycle] {
  claim every bicycle: Bicycle {
    result.has(bicycle)
      == any hit in entries { is_hit(hit, registry, typed) and hit.describes(bicycle) }
  }

  entry = entries.last() else return []
  earlier = bicycles_among(entries[..entries.size - 1], registry, typed)
  description = entry.description else return earlier
  bicycle = Bicycle { reference: entry.reference, description }
  if is_hit(entry, registry, typed) and not earlier.has(bicycle) {
    earlier + [bicycle]
  } else {
    earlier
  }
}

pub spec fn is_case_withheld(registry: Registry, typed: FrameNumber) -> Bool {
  any entry in registry.entries {
    is_hit(entry, registry, typed) and is_reference_telling(entry.reference, registry)
  }
}

// The named cases that have a hit whose description isn't shown.
pub spec fn cases_partly_described(registry: Registry, typed: FrameNumber) -> [CaseReference] {
  missing_any(
    cases_to_show(registry, typed),
    bicycles_among(registry.entries, registry, typed),
    bicycles_to_show(registry, typed),
  )
}

spec fn missing_any(
  cases: [CaseReference],
  bicycles: [Bicycle],
  shown: [Bicycle],
) -> [CaseReference] {
  cases.filter(reference => {
    any bicycle in bicycles { bicycle.reference == reference and not shown.has(bicycle) }
  })
}

// This asks only about the typed number, since a saved ? is a part of a registered one.
pub spec fn is_warning_due(strength: Strength, typed: FrameNumber) -> Bool {
  typed.chars.has('?') and strength is :strong | :exact
}

// This takes neither the registry nor the typed number, so it can't depend on a frame number.
pub spec fn printout(
  strength: Strength,
  cases: [CaseReference],
  bicycles: [Bicycle],
  partly_described: [CaseReference],
  is_any_case_withheld: Bool,
  has_warning: Bool,
) -> [u8] {
  first_line = match strength {
    :exact => "exact\n"
    :strong => "strong\n"
    :weak => "weak\n"
    :no_match => "none\n"
  }

  notice = if is_any_case_withheld {
    "a case reference is withheld; ask a coordinator\n"
  } else {
    ""
  }

  warning = if has_warning {
    "part of the number was unreadable; tell the police contact\n"
  } else {
    ""
  }

  case_lines =
    cases.flat_map(reference => lines_of(reference, bicycles, partly_described.has(reference)))
  first_line.bytes + case_lines + notice.bytes + warning.bytes
}

spec fn lines_of(reference: CaseReference, bicycles: [Bicycle], has_notice: Bool) -> [u8] {
  own = bicycles.filter(bicycle => bicycle.reference == reference)
  notice = if has_notice { "a description is withheld; ask a coordinator\n" } else { "" }
  "case: {reference}\n".bytes
    + own.flat_map(bicycle => "bicycle: {bicycle.description}\n".bytes)
    + notice.bytes
}

pub spec fn expected_output(registry: Registry, typed: FrameNumber) -> [u8] {
  printout(
    strength_found(registry, typed),
    cases_to_show(registry, typed),
    bicycles_to_show(registry, typed),
    cases_partly_described(registry, typed),
    is_case_withheld(registry, typed),
    is_warning_due(strength_found(registry, typed), typed),
  )
}
