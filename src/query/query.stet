// What a volunteer learns about a frame number.
pub module

import /src/matching/distance { fits, fitting_is_nearest, unread_count, zero_only_if_equal }
import /src/matching/frame_number { FrameNumber }
import /src/matching/spelling { normal_form }
import /src/matching/strength { Strength }
import /src/registry/case_reference { CaseReference }
import /src/registry/disclosure {
  can_be_read_in, differs_everywhere, is_description_telling, is_reference_telling,
  letters_and_digits, spells_out,
}
import /src/registry/registry { Bicycle, Entry, Registry }
import /src/registry/withholding { Caption, withheld_among }
import ./findings {
  bicycles_among, bicycles_to_show, cases_among, cases_partly_described, cases_to_show, distance_of,
  expected_output, is_case_withheld, is_hit, is_nearest, is_warning_due, missing_any, printout,
  strength_found, without_telling,
}

// This leaves out the typed number, because on an exact match that's the registered one.
pub data Answer {
  strength: Strength,
  references: List<CaseReference> = [],
  bicycles: List<Bicycle> = [],
  partly_described: List<CaseReference> = [],  // the cases that have a description withheld
  is_any_withheld: Bool = false,
  has_warning: Bool = false,  // that a ? may have fitted an innocent bicycle
}

pub fn look_up(registry: Registry, typed: FrameNumber) -> Answer {
  // The answer is just what a volunteer may learn.
  claim result.strength == strength_found(registry, typed)
  claim result.references == cases_to_show(registry, typed)
  claim result.bicycles == bicycles_to_show(registry, typed)
  claim result.partly_described == cases_partly_described(registry, typed)
  claim result.is_any_withheld == is_case_withheld(registry, typed)
  claim result.has_warning == is_warning_due(result.strength, typed)

  // The strength depends only on the smallest distance.
  claim if registry.entries.is_empty() { result.strength == :no_match }
  claim every entry in registry.entries {
    if is_nearest(entry, registry, typed) {
      result.strength == Strength.at(distance_of(entry, typed))
    }
  }

  // A strong or exact match names the cases of the nearest entries, and nothing else names a case.
  claim every entry in registry.entries {
    if result.strength.names_case and is_nearest(entry, registry, typed) {
      if not is_reference_telling(entry.reference, registry) {
        result.references.has(entry.reference)
      } else {
        result.is_any_withheld
      }
    }
  }

  claim every reference in result.references {
    result.strength.names_case and any entry in registry.entries {
      entry.reference == reference and is_nearest(entry, registry, typed)
    }
  }

  // `Registry.add` refuses a telling reference, but a file that was written by hand may have one.
  claim every reference in result.references { not is_reference_telling(reference, registry) }
  claim if result.is_any_withheld {
    result.strength.names_case and any entry in registry.entries {
      is_nearest(entry, registry, typed) and is_reference_telling(entry.reference, registry)
    }
  }

  // No case that's named spells out its own number, or any other of six characters or more.
  claim every reference in result.references {
    every entry in registry.entries {
      if entry.reference == reference or entry.number.chars().size >= 6 {
        not spells_out(Str(reference), entry.number.chars())
      }
    }
  }

  // However they're punctuated, no case that's named shows four letters or digits in a row of its
  // own number, or all of another that has six or more.
  claim every reference in result.references {
    every entry in registry.entries {
      legible = letters_and_digits(entry.number.chars())
      if entry.reference == reference {
        every at in 0..=legible.size - 4 { not can_be_read_in(Str(reference), legible[at..at + 4]) }
      } else {
        legible.size < 6 or not can_be_read_in(Str(reference), legible)
      }
    }
  }

  // No case that's named holds eight characters in a row of any number, with its marks or without.
  claim every reference in result.references {
    every entry in registry.entries {
      number = entry.number.chars()
      legible = letters_and_digits(number)
      (every at in 0..=number.size - 8 { not spells_out(Str(reference), number[at..at + 8]) })
        and every at in 0..=legible.size - 8 {
          not can_be_read_in(Str(reference), legible[at..at + 8])
        }
    }
  }

  // No case that's named could be misread as its own number, if that has six characters or more.
  claim every reference in result.references {
    every entry in registry.entries {
      text = normal_form(Str(reference))
      number = entry.number.chars()
      legible = letters_and_digits(number)
      if entry.reference == reference {
        (number.size < 6 or differs_everywhere(text, number))
          and (legible.size < 6 or differs_everywhere(letters_and_digits(text), legible))
      }
    }
  }

  // A stolen bicycle whose number is typed correctly is never missed, and no other is called exact.
  claim (result.strength == :exact) == registry.entries.any(entry => entry.number.equals(typed))

  prove every entry in registry.entries {
    (distance_of(entry, typed) == 0) == entry.number.equals(typed)
  } by {
    zero_only_if_equal(entry.number.chars(), typed.chars)
  }

  distances = registry.entries.map(entry => entry.number.distance_to(typed))
  smallest = distances.min() else return Answer { strength: :no_match }
  strength = Strength.at(smallest)
  if not strength.names_case { return Answer { strength } }

  prove every at, entry in registry.entries {
    (distances[at] == smallest) == is_hit(entry, registry, typed)
  }

  cases = cases_at(smallest, registry.entries, distances)
  proof safe_cases_are_shown(smallest, registry.entries, distances, registry, typed)
  prove every entry in registry.entries {
    if is_hit(entry, registry, typed) { cases.has(entry.reference) }
  }

  prove every reference in cases {
    any entry in registry.entries {
      entry.reference == reference and is_hit(entry, registry, typed)
    }
  }

  withheld = withheld_among(cases.map(reference => Caption.of_reference(reference)), registry)
  telling = cases.filter(reference => withheld.has(Caption.of_reference(reference)))
  references = cases.keys().filter(reference => not telling.has(reference))
  prove references
    == cases.keys().filter(reference => not is_reference_telling(reference, registry))
  prove every reference in references {
    cases.has(reference) and not is_reference_telling(reference, registry)
  }

  prove every reference in cases {
    references.has(reference) or is_reference_telling(reference, registry)
  }

  is_any_withheld = cases.any(reference => telling.has(reference))
  prove is_any_withheld == any reference in cases { is_reference_telling(reference, registry) }
  prove is_any_withheld == is_case_withheld(registry, typed)

  nearest = bicycles_at(smallest, registry, distances)
  prove nearest.keys() == bicycles_among(registry.entries, registry, typed)
  prove every bicycle in nearest { cases.has(bicycle.reference) }
  (bicycles, partly_described) = describe(references, nearest, telling, registry)
  Answer {
    strength,
    references,
    bicycles,
    partly_described,
    is_any_withheld,
    has_warning: not typed.is_whole(),
  }
}

// The descriptions of the entries at this distance, each once in its case and oldest first.
fn bicycles_at(distance: Int, registry: Registry, distances: [Int]) -> Set<Bicycle> {
  require distances.size == registry.entries.size

  claim every typed: FrameNumber {
    if marks_hits(distance, distances, registry, typed) {
      result.keys() == bicycles_among(registry.entries, registry, typed)
    }
  }

  var bicycles = Set<Bicycle>()
  for at, entry in registry.entries {
    invariant every typed: FrameNumber {
      if marks_hits(distance, distances, registry, typed) {
        bicycles.keys() == bicycles_among(registry.entries[..at], registry, typed)
      }
    }

    if distances[at] == distance and entry.bicycle() is some(bicycle) { bicycles.add(bicycle) }
  }

  bicycles
}

// Whether the entries at this distance are just the hits.
spec fn marks_hits(
  distance: Int,
  distances: [Int],
  registry: Registry,
  typed: FrameNumber,
) -> Bool {
  distances.size == registry.entries.size and every at, entry in registry.entries {
    (distances[at] == distance) == is_hit(entry, registry, typed)
  }
}

// Leaves out the bicycles of withheld cases, and those whose descriptions give a number away.
// Returns the rest, and the named cases that have lost one.
fn describe(
  named: [CaseReference],
  bicycles: Set<Bicycle>,
  withheld: Set<CaseReference>,
  registry: Registry,
) -> (List<Bicycle>, List<CaseReference>) {
  claim if every bicycle in bicycles {
    withheld.has(bicycle.reference) == is_reference_telling(bicycle.reference, registry)
  } {
    result.0 == without_telling(bicycles.keys(), registry)
  }

  claim result.1 == missing_any(named, bicycles.keys(), result.0)

  captions = bicycles.map(bicycle => Caption.of_description(bicycle.description, bicycle.reference))
  holding = withheld_among(captions, registry)
  telling = bicycles.filter(
    bicycle => holding.has(Caption.of_description(bicycle.description, bicycle.reference))
  )
  shown = bicycles.keys()
    .filter(bicycle => not withheld.has(bicycle.reference) and not telling.has(bicycle))
  left_out =
    bicycles.keys().filter(bicycle => withheld.has(bicycle.reference) or telling.has(bicycle))
  prove every bicycle in bicycles.keys() { left_out.has(bicycle) == not shown.has(bicycle) }
  (shown, cases_with_any(left_out, named))
}

fn cases_with_any(bicycles: [Bicycle], cases: [CaseReference]) -> List<CaseReference> {
  claim result
    == cases.filter(reference => any bicycle in bicycles { bicycle.reference == reference })

  references = Set.of(bicycles.map(bicycle => bicycle.reference))
  cases.filter(reference => references.has(reference))
}

// The cases of the entries at this distance, each once and oldest first.
fn cases_at(distance: Int, entries: [Entry], distances: [Int]) -> Set<CaseReference> {
  require distances.size == entries.size

  claim result.keys() == listed_at(distance, entries, distances)
  claim every reference: CaseReference {
    result.has(reference)
      == any at, entry in entries { distances[at] == distance and entry.reference == reference }
  }

  var cases = Set<CaseReference>()
  for at, entry in entries {
    invariant cases.keys() == listed_at(distance, entries[..at], distances[..at])

    if distances[at] == distance { cases.add(entry.reference) }
  }

  cases
}

spec fn listed_at(distance: Int, entries: [Entry], distances: [Int]) -> [CaseReference] {
  require distances.size == entries.size

  entry = entries.last() else return []
  last = entries.size - 1
  earlier = listed_at(distance, entries[..last], distances[..last])
  if distances[last] == distance and not earlier.has(entry.reference) {
    earlier + [entry.reference]
  } else {
    earlier
  }
}

proof fn safe_cases_are_shown(
  smallest: Int,
  entries: [Entry],
  distances: [Int],
  registry: Registry,
  typed: FrameNumber,
) {
  require distances.size == entries.size
  require every at, entry in entries {
    (distances[at] == smallest) == is_hit(entry, registry, typed)
  }

  claim listed_at(smallest, entries, distances)
      .filter(reference => not is_reference_telling(reference, registry))
    == cases_among(entries, registry, typed)

  if entries.size > 0 {
    safe_cases_are_shown(
      smallest,
      entries[..entries.size - 1],
      distances[..entries.size - 1],
      registry,
      typed,
    )
  }
}

pub fn Answer.report(self) -> Text {
  claim result.bytes == printout(
    @strength, @references, @bicycles, @partly_described, @is_any_withheld, @has_warning,
  )

  by_case = @bicycles.group_by(bicycle => bicycle.reference)
  partly_described = Set.of(@partly_described)
  var report = "{@strength.label}\n"
  for reference in @references {
    report.add(
      case_lines(reference, by_case.get(reference) else [], partly_described.has(reference))
    )
  }

  if @is_any_withheld {
    report.add("a case reference is withheld; ask a coordinator\n")
  }

  if @has_warning {
    report.add("part of the number was unreadable; tell the police contact\n")
  }

  report
}

fn case_lines(reference: CaseReference, bicycles: [Bicycle], is_any_withheld: Bool) -> Text {
  claim result.bytes
    == "case: {reference}\n".bytes
      + bicycles.flat_map(bicycle => "bicycle: {bicycle.description}\n".bytes)
      + (if is_any_withheld { "a description is withheld; ask a coordinator\n" } else { "" }).bytes

  var lines = "case: {reference}\n"
  for bicycle in bicycles { lines.add("bicycle: {bicycle.description}\n") }
  if is_any_withheld { lines.add("a description is withheld; ask a coordinator\n") }
  lines
}

// One or two ? never hide a stolen bicycle or pass for certain, so long as no saved number has one.
pub proof fn unreadable_hides_no_case(registry: Registry, at: Size, typed: FrameNumber) {
  require every entry in registry.entries { not entry.number.chars().has('?') }
  require at < registry.entries.size and fits(registry.entries[at].number.chars(), typed.chars)
  require 1 <= unread_count(typed.chars) <= 2

  spec answer = look_up(registry, typed)
  claim answer.strength == :strong and answer.has_warning
  claim if is_reference_telling(registry.entries[at].reference, registry) {
    answer.is_any_withheld
  } else {
    answer.references.has(registry.entries[at].reference)
  }

  prove every entry in registry.entries {
    distance_of(entry, typed) >= unread_count(typed.chars)
  } by {
    fitting_is_nearest(entry.number.chars(), typed.chars)
  }

  fitting_is_nearest(registry.entries[at].number.chars(), typed.chars)
}

// A description is shown only for a nearest entry whose case is named, and then always is, unless
// it gives a number away and the case says that one is withheld.
pub proof fn only_nearest_are_described(registry: Registry, typed: FrameNumber, bicycle: Bicycle) {
  spec answer = look_up(registry, typed)
  claim if answer.bicycles.has(bicycle) {
    answer.strength is :strong | :exact
      and answer.references.has(bicycle.reference)
      and any entry in registry.entries {
        entry.describes(bicycle) and is_nearest(entry, registry, typed)
      }
  }

  claim every entry in registry.entries {
    if entry.describes(bicycle)
        and is_nearest(entry, registry, typed)
        and answer.references.has(entry.reference) {
      answer.bicycles.has(bicycle)
        or (is_description_telling(bicycle, registry)
          and answer.partly_described.has(entry.reference))
    }
  }

  prove answer.bicycles.has(bicycle)
    == (bicycles_among(registry.entries, registry, typed).has(bicycle)
      and not is_reference_telling(bicycle.reference, registry)
      and not is_description_telling(bicycle, registry))
}

// However it's punctuated, no description that's shown holds a part of any number in its case, or
// most of any other.
pub proof fn descriptions_show_no_number(
  registry: Registry,
  typed: FrameNumber,
  bicycle: Bicycle,
  index: Size,
) {
  require bicycles_to_show(registry, typed).has(bicycle) and index < registry.entries.size

  spec text = Str(bicycle.description)
  spec number = registry.entries[index].number.chars()
  spec legible = letters_and_digits(number)
  claim number.size < 6 or not spells_out(text, number)
  claim legible.size < 6 or not can_be_read_in(text, legible)
  claim every at in 0..=number.size - 8 { not spells_out(text, number[at..at + 8]) }
  claim every at in 0..=legible.size - 8 { not can_be_read_in(text, legible[at..at + 8]) }
  claim if registry.entries[index].reference == bicycle.reference {
    not spells_out(text, number)
      and (every at in 0..=number.size - 4 { not spells_out(text, number[at..at + 4]) })
      and (every at in 0..=legible.size - 4 { not can_be_read_in(text, legible[at..at + 4]) })
      and (legible.size < 6 or differs_everywhere(letters_and_digits(normal_form(text)), legible))
  }

  prove not is_description_telling(bicycle, registry)
}

// Two registries that differ only in descriptions give the same strength and the same cases.
pub proof fn descriptions_change_no_match(a: Registry, b: Registry, typed: FrameNumber) {
  require a.entries.size == b.entries.size
  require every at, entry in a.entries {
    entry.number.chars() == b.entries[at].number.chars()
      and entry.reference == b.entries[at].reference
  }

  claim strength_found(a, typed) == strength_found(b, typed)
  claim cases_to_show(a, typed) == cases_to_show(b, typed)
  claim is_case_withheld(a, typed) == is_case_withheld(b, typed)

  prove every at, entry in a.entries { is_hit(entry, a, typed) == is_hit(b.entries[at], b, typed) }
  prove every reference: CaseReference {
    is_reference_telling(reference, a) == is_reference_telling(reference, b)
  }

  prove every end in 0..=a.entries.size {
    cases_among(a.entries[..end], a, typed) == cases_among(b.entries[..end], b, typed)
  }
}

// Two queries that find the same print the same, whatever numbers are registered or were typed.
// All that shows of a typed number is whether it had a ?, and only in a strong or exact match.
pub proof fn numbers_are_hidden(
  a: Registry,
  typed_a: FrameNumber,
  b: Registry,
  typed_b: FrameNumber,
) {
  require strength_found(a, typed_a) == strength_found(b, typed_b)
  require cases_to_show(a, typed_a) == cases_to_show(b, typed_b)
  require bicycles_to_show(a, typed_a) == bicycles_to_show(b, typed_b)
  require cases_partly_described(a, typed_a) == cases_partly_described(b, typed_b)
  require is_case_withheld(a, typed_a) == is_case_withheld(b, typed_b)
  require if strength_found(a, typed_a).names_case {
    typed_a.chars.has('?') == typed_b.chars.has('?')
  }

  claim look_up(a, typed_a).report() == look_up(b, typed_b).report()
}
