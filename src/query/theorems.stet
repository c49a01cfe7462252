// What volunteers and owners can rely on in every answer. These follow from `look_up`'s claims.
part of query

import /src/matching/distance { fits, fitting_is_nearest, unread_count, zero_only_if_equal }
import /src/matching/spelling { normal_form }
import /src/matching/strength { Strength }
import /src/registry/disclosure {
  can_be_read_in, differs_everywhere, is_telling, letters_and_digits, spells_out,
}
import ./findings { bicycles_among, cases_among, distance_of, is_hit, is_nearest }

// The strength depends only on the smallest distance.
pub proof fn nearest_decides_strength(registry: Registry, typed: FrameNumber) {
  spec answer = look_up(registry, typed)
  claim if registry.entries.is_empty() { answer.strength == :no_match }
  claim every entry in registry.entries {
    if is_nearest(entry, registry, typed) {
      answer.strength == Strength.at(distance_of(entry, typed))
    }
  }
}

// A stolen bicycle whose number is typed correctly is never missed, and no other is called exact.
pub proof fn exact_only_if_registered(registry: Registry, typed: FrameNumber) {
  claim (look_up(registry, typed).strength == :exact)
    == registry.entries.any(entry => entry.number.equals(typed))

  prove every entry in registry.entries {
    (distance_of(entry, typed) == 0) == entry.number.equals(typed)
  } by {
    zero_only_if_equal(entry.number.chars(), typed.chars)
  }
}

// A strong or exact match names the cases of the nearest entries, and nothing else names a case.
// `Registry.add` refuses a telling reference, but a file that was written by hand may have one.
pub proof fn only_nearest_are_named(registry: Registry, typed: FrameNumber) {
  spec answer = look_up(registry, typed)
  claim every entry in registry.entries {
    if answer.strength.names_case and is_nearest(entry, registry, typed) {
      if is_reference_telling(entry.reference, registry) {
        answer.is_any_case_withheld
      } else {
        answer.references.has(entry.reference)
      }
    }
  }

  claim every reference in answer.references {
    answer.strength.names_case
      and not is_reference_telling(reference, registry)
      and any entry in registry.entries {
        entry.reference == reference and is_nearest(entry, registry, typed)
      }
  }

  claim if answer.is_any_case_withheld {
    answer.strength.names_case and any entry in registry.entries {
      is_nearest(entry, registry, typed) and is_reference_telling(entry.reference, registry)
    }
  }
}

// One or two ? never hide a stolen bicycle or pass for certain, so long as no saved number has one.
pub proof fn unreadable_hides_no_case(registry: Registry, at: Size, typed: FrameNumber) {
  require every entry in registry.entries { not entry.number.chars().has('?') }
  require at < registry.entries.size and fits(registry.entries[at].number.chars(), typed.chars)
  require 1 <= unread_count(typed.chars) <= 2

  spec answer = look_up(registry, typed)
  claim answer.strength == :strong and answer.has_warning
  claim if is_reference_telling(registry.entries[at].reference, registry) {
    answer.is_any_case_withheld
  } else {
    answer.references.has(registry.entries[at].reference)
  }

  prove every entry in registry.entries {
    distance_of(entry, typed) >= unread_count(typed.chars)
  } by {
    fitting_is_nearest(entry.number.chars(), typed.chars)
  }

  fitting_is_nearest(registry.entries[at].number.chars(), typed.chars)
}

// A description is shown only for a nearest entry whose case is named, and then always is, unless
// it gives a number away and the case says that one is withheld.
pub proof fn only_nearest_are_described(registry: Registry, typed: FrameNumber, bicycle: Bicycle) {
  spec answer = look_up(registry, typed)
  claim if answer.bicycles.has(bicycle) {
    answer.strength is :strong | :exact
      and answer.references.has(bicycle.reference)
      and any entry in registry.entries {
        entry.describes(bicycle) and is_nearest(entry, registry, typed)
      }
  }

  claim every entry in registry.entries {
    if entry.describes(bicycle)
        and is_nearest(entry, registry, typed)
        and answer.references.has(entry.reference) {
      answer.bicycles.has(bicycle)
        or (is_description_telling(bicycle, registry)
          and answer.partly_described.has(entry.reference))
    }
  }

  prove answer.bicycles.has(bicycle)
    == (bicycles_among(registry.entries, registry, typed).has(bicycle)
      and not is_reference_telling(bicycle.reference, registry)
      and not is_description_telling(bicycle, registry))
}

// However it's punctuated, no case reference or description that's shown holds these parts of any
// registered number. This is worded without the rule that withholds them.
pub proof fn shown_texts_hold_no_number(
  registry: Registry,
  typed: FrameNumber,
  text: Str,
  case: Str,
  index: Size,
) {
  require is_shown(look_up(registry, typed), text, case) and index < registry.entries.size

  spec number = registry.entries[index].number.chars()
  spec bare = letters_and_digits(number)

  // Of any number: all of it if it has six characters or more, or eight in a row.
  claim number.size < 6 or not spells_out(text, number)
  claim bare.size < 6 or not can_be_read_in(text, bare)
  claim every at in 0..=number.size - 8 { not spells_out(text, number[at..at + 8]) }
  claim every at in 0..=bare.size - 8 { not can_be_read_in(text, bare[at..at + 8]) }

  // Of one in its own case: all of it, four in a row, or anything that could be misread as it.
  claim if Str(registry.entries[index].reference) == case {
    not spells_out(text, number)
      and (every at in 0..=number.size - 4 { not spells_out(text, number[at..at + 4]) })
      and (every at in 0..=bare.size - 4 { not can_be_read_in(text, bare[at..at + 4]) })
      and (number.size < 6 or differs_everywhere(normal_form(text), number))
      and (bare.size < 6 or differs_everywhere(letters_and_digits(normal_form(text)), bare))
  }

  prove not is_telling(text, case, registry)
}

// Whether the answer has this text under this case, as its reference or as a description.
spec fn is_shown(answer: Answer, text: Str, case: Str) -> Bool {
  (any reference in answer.references { Str(reference) == text and Str(reference) == case })
    or any bicycle in answer.bicycles {
      Str(bicycle.description) == text and Str(bicycle.reference) == case
    }
}

// Two registries that differ only in descriptions give the same strength and the same cases.
pub proof fn descriptions_change_no_match(a: Registry, b: Registry, typed: FrameNumber) {
  require a.entries.size == b.entries.size
  require every at, entry in a.entries {
    entry.number.chars() == b.entries[at].number.chars()
      and entry.reference == b.entries[at].reference
  }

  claim strength_found(a, typed) == strength_found(b, typed)
  claim cases_to_show(a, typed) == cases_to_show(b, typed)
  claim is_case_withheld(a, typed) == is_case_withheld(b, typed)

  prove every at, entry in a.entries { is_hit(entry, a, typed) == is_hit(b.entries[at], b, typed) }
  prove every reference: CaseReference {
    is_reference_telling(reference, a) == is_reference_telling(reference, b)
  }

  prove every end in 0..=a.entries.size {
    cases_among(a.entries[..end], a, typed) == cases_among(b.entries[..end], b, typed)
  }

  same_cases_are_safe(cases_among(a.entries, a, typed), a, b)
}

proof fn same_cases_are_safe(cases: [CaseReference], a: Registry, b: Registry) {
  require every reference in cases {
    is_reference_telling(reference, a) == is_reference_telling(reference, b)
  }

  claim cases.filter(reference => not is_reference_telling(reference, a))
    == cases.filter(reference => not is_reference_telling(reference, b))
}

// Two queries that find the same print the same, whatever numbers are registered or were typed.
// All that shows of a typed number is whether it had a ?, and only in a strong or exact match.
pub proof fn numbers_are_hidden(
  a: Registry,
  typed_a: FrameNumber,
  b: Registry,
  typed_b: FrameNumber,
) {
  require strength_found(a, typed_a) == strength_found(b, typed_b)
  require cases_to_show(a, typed_a) == cases_to_show(b, typed_b)
  require bicycles_to_show(a, typed_a) == bicycles_to_show(b, typed_b)
  require cases_partly_described(a, typed_a) == cases_partly_described(b, typed_b)
  require is_case_withheld(a, typed_a) == is_case_withheld(b, typed_b)
  require if strength_found(a, typed_a).names_case {
    typed_a.chars.has('?') == typed_b.chars.has('?')
  }

  claim look_up(a, typed_a).report() == look_up(b, typed_b).report()
}
