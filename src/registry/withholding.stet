// Finds the case references and descriptions that mustn't be shown, since they give a number away.
pub module

import ./case_reference { CaseReference }
import ./description { Description }
import ./disclosure { gives_away, gives_away_under, is_telling }
import ./hidden_number { HiddenNumber, texts_holding_any }
import ./registry { Entry, Registry }
import ./telling_rule { TellingRule }

// A text that volunteers get to see, and the case that it's shown under. References and
// descriptions are both captions, and so are held to one rule.
pub data Caption { text: Str, case: Str }

pub fn Caption.of_reference(reference: CaseReference) -> Caption {
  Caption { text: Str(reference), case: Str(reference) }
}

pub fn Caption.of_description(description: Description, reference: CaseReference) -> Caption {
  Caption { text: Str(description), case: Str(reference) }
}

internal fn Caption.holds_number_of(self, entry: Entry) -> Bool {
  claim result == gives_away(@text, @case, entry)

  rule: TellingRule = if Str(entry.reference) == @case { :own_case } else { :other_case }
  entry.number.is_held_by(@text, rule)
}

pub fn Caption.is_withheld(self, registry: Registry) -> Bool {
  claim result == is_telling(@text, @case, registry)

  withheld_among([self], registry).has(self)
}

// Returns those of the captions that give a number away. Asking about each in turn would go through
// the whole registry for every one of them.
pub fn withheld_among(captions: [Caption], registry: Registry) -> Set<Caption> {
  claim every caption in captions {
    result.has(caption) == is_telling(caption.text, caption.case, registry)
  }

  var withheld = holding_own_case_numbers(captions, registry)

  // The rule for a caption's own case is the stricter, so those numbers needn't be left out here.
  numbers: List<read HiddenNumber> = registry.entries.map(entry => entry.number)
  holding = texts_holding_any(numbers, captions.map(caption => caption.text), :other_case)
  withheld.extend(captions.filter(caption => holding.has(caption.text)))
  withheld
}

fn holding_own_case_numbers(captions: [Caption], registry: Registry) -> Set<Caption> {
  claim every caption in captions {
    result.has(caption) == gives_own_case_away(caption, registry)
  }

  var holding = Set<Caption>()
  cases = cases_of(captions, registry)
  for case, own in cases {
    invariant every caption in captions {
      holding.has(caption)
        == (not _rest.has(caption.case) and gives_own_case_away(caption, registry))
    }

    found = texts_holding_any(own.numbers, own.texts, :own_case)
    prove every caption in captions {
      if caption.case == case {
        found.has(caption.text) == gives_own_case_away(caption, registry)
      }
    }

    holding.extend(found.keys().map(text => Caption { text, case }))
  }

  holding
}

spec fn gives_own_case_away(caption: Caption, registry: Registry) -> Bool {
  any entry in registry.entries {
    Str(entry.reference) == caption.case
      and gives_away_under(:own_case, caption.text, entry.number.chars())
  }
}

data Case { texts: List<Str> = [], numbers: List<read HiddenNumber> = [] }

// Each case that has a caption, with those captions' texts and all of its numbers.
fn cases_of(captions: [Caption], registry: Registry) -> Map<Str, Case> {
  claim every caption in captions {
    result.get(caption.case) is some(own) and own.texts.has(caption.text)
  }

  claim every entry in registry.entries {
    if result.get(Str(entry.reference)) is some(own) {
      any number in own.numbers { number.chars() == entry.number.chars() }
    }
  }

  claim every case, own in result {
    every number in own.numbers {
      any entry in registry.entries {
        Str(entry.reference) == case and entry.number.chars() == number.chars()
      }
    }
  }

  var cases = Map<Str, Case>()
  for caption in captions {
    cases.get_or_insert(caption.case, Case {}).texts.push(caption.text)
  }

  for entry in registry.entries {
    if edit cases.get(Str(entry.reference)) is some(own) { own.numbers.push(entry.number) }
  }

  cases
}
