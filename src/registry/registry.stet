// The stolen bicycles, and the changes that coordinators make to them.
pub module

import /src/matching/frame_number { FrameNumber, normalize }
import /src/matching/spelling { normal_form }
import ./case_reference { CaseReference }
import ./description { Description }
import ./disclosure { gives_away_under }
import ./hidden_number { HiddenNumber, texts_holding_any }

// Makers reuse each other's numbers, and one theft can take several bicycles. So it takes both
// the number and the reference to name an entry.
pub type Entry {
  pub readonly number: HiddenNumber,
  pub readonly reference: CaseReference,
  pub readonly description: Description?,
}

// A description, and the case that it's shown under.
pub data Bicycle { reference: CaseReference, description: Description }

pub type Registry { pub readonly entries: List<Entry> }

pub type Refusal =
  | not_registered
  | respelled_reference
  | telling_reference
  | given_away_by(CaseReference)

pub fn Refusal.message(self) -> Text {
  match self {
    :not_registered => "no entry has that number and that case reference"

    // The other spelling isn't named, since it may be one that's withheld.
    :respelled_reference =>
      "that bicycle is already in that case, under another spelling of its reference"
    :telling_reference => "that case reference would give a frame number away; choose another"
    :given_away_by(reference) => {
      "the case reference {reference} would give that number away; replace it first"
    }
  }
}

pub fn Entry.new(
  number: FrameNumber,
  reference: CaseReference,
  description: Description? = none,
) -> Entry {
  claim result.number.chars() == number.chars and result.reference == reference
  claim result.description == description

  Entry { number: HiddenNumber(number), reference, description }
}

pub fn Entry.bicycle(self) -> Bicycle? {
  Bicycle { reference: @reference, description: try @description }
}

pub spec fn Entry.describes(self, bicycle: Bicycle) -> Bool {
  @reference == bicycle.reference and @description == bicycle.description
}

fn Entry.is_for(self, number: FrameNumber, reference: CaseReference) -> Bool {
  claim result == (@number.chars() == number.chars and @reference == reference)

  @reference == reference and @number.equals(number)
}

fn Entry.is_given_away_by(self, reference: CaseReference) -> Bool {
  claim result == gives_away(reference, @number.chars(), @reference)

  @number.is_held_by(Str(reference), if reference == @reference { :own_case } else { :other_case })
}

pub fn Registry.new(take entries: List<Entry> = []) -> Registry { Registry { entries } }

pub fn Registry.has(self, number: FrameNumber, reference: CaseReference) -> Bool {
  claim result == any entry in @entries {
    entry.number.chars() == number.chars and entry.reference == reference
  }

  @entries.any(entry => entry.is_for(number, reference))
}

pub fn Registry.is_safe_to_show(self, reference: CaseReference) -> Bool {
  claim result == not @is_given_away_by(reference)

  @entries.all(entry => not entry.is_given_away_by(reference))
}

// Returns those of the references that aren't safe to show. Asking about each in turn would go
// through the whole registry for every one of them.
pub fn Registry.telling_among(self, references: Set<CaseReference>) -> Set<CaseReference> {
  claim every reference in references { result.has(reference) == @is_given_away_by(reference) }

  holding = texts_holding_any(
    @entries.map(entry => entry.number),
    references.map(reference => Str(reference)),
    :other_case,
  )
  var telling = references.filter(reference => holding.has(Str(reference)))
  prove every reference in references {
    telling.has(reference) == any entry in @entries {
      gives_away_under(:other_case, Str(reference), entry.number.chars())
    }
  }

  spec with_most = telling
  for at, entry in @entries {
    invariant every reference in references {
      telling.has(reference)
        == (with_most.has(reference) or any i in 0..at {
          @entries[i].reference == reference
            and gives_away_under(:own_case, Str(reference), @entries[i].number.chars())
        })
    }

    if references.has(entry.reference)
        and entry.number.is_held_by(Str(entry.reference), :own_case) {
      telling.add(entry.reference)
    }
  }

  telling
}

pub fn Registry.withholds(self, description: Description, reference: CaseReference) -> Bool {
  claim result == @is_given_away_in(Bicycle { reference, description })

  bicycle = Bicycle { reference, description }
  @telling_bicycles(Set.of([bicycle])).has(bicycle)
}

// Returns those of the bicycles whose descriptions would give a number away.
pub fn Registry.telling_bicycles(self, bicycles: Set<Bicycle>) -> Set<Bicycle> {
  claim every bicycle in bicycles { result.has(bicycle) == @is_given_away_in(bicycle) }

  if bicycles.is_empty() { return Set() }
  descriptions = bicycles.map(bicycle => Str(bicycle.description))
  holding = texts_holding_any(@entries.map(entry => entry.number), descriptions, :other_case)
  with_own = @telling_in_own_case(bicycles.keys())
  bicycles.filter(bicycle => holding.has(Str(bicycle.description)) or with_own.has(bicycle))
}

// Returns those of the bicycles whose descriptions would give away a number in their own case.
fn Registry.telling_in_own_case(self, bicycles: [Bicycle]) -> Set<Bicycle> {
  claim every bicycle in bicycles { result.has(bicycle) == @is_case_given_away_in(bicycle) }

  by_case = bicycles.group_by(bicycle => bicycle.reference)
  numbers_by_case = @numbers_in(by_case)
  var telling = Set<Bicycle>()
  for reference, own in by_case {
    invariant every bicycle in bicycles {
      telling.has(bicycle) == (not _rest.has(bicycle.reference) and @is_case_given_away_in(bicycle))
    }

    prove every bicycle in bicycles { own.has(bicycle) == (bicycle.reference == reference) }
    telling.extend(showing_part(own, numbers_by_case.get(reference) else []))
  }

  telling
}

fn showing_part(bicycles: [Bicycle], numbers: [read HiddenNumber]) -> List<Bicycle> {
  claim every bicycle: Bicycle {
    result.has(bicycle)
      == (bicycles.has(bicycle) and any number in numbers {
        gives_away_under(:own_case, Str(bicycle.description), number.chars())
      })
  }

  holding = texts_holding_any(numbers, bicycles.map(bicycle => Str(bicycle.description)), :own_case)
  bicycles.filter(bicycle => holding.has(Str(bicycle.description)))
}

// The numbers in each of these cases.
fn Registry.numbers_in(
  self,
  cases: Map<CaseReference, List<Bicycle>>,
) -> Map<CaseReference, List<read HiddenNumber>> {
  claim every entry in @entries {
    if cases.has(entry.reference) {
      result.get(entry.reference) is some(numbers)
        and any number in numbers { number.chars() == entry.number.chars() }
    }
  }

  claim every reference, numbers in result {
    every number in numbers {
      any entry in @entries {
        entry.reference == reference and entry.number.chars() == number.chars()
      }
    }
  }

  var by_case = Map<CaseReference, List<read HiddenNumber>>()
  for entry in @entries {
    if cases.has(entry.reference) {
      by_case.get_or_insert(entry.reference, []).push(entry.number)
    }
  }

  by_case
}

spec fn Registry.is_case_given_away_in(self, bicycle: Bicycle) -> Bool {
  any entry in @entries {
    entry.reference == bicycle.reference
      and gives_away_under(:own_case, Str(bicycle.description), entry.number.chars())
  }
}

// A description is held to the rules for its case's reference.
pub spec fn Registry.is_given_away_in(self, bicycle: Bicycle) -> Bool {
  any entry in @entries {
    if entry.reference == bicycle.reference {
      gives_away_under(:own_case, Str(bicycle.description), entry.number.chars())
    } else {
      gives_away_under(:other_case, Str(bicycle.description), entry.number.chars())
    }
  }
}

spec fn gives_away(reference: CaseReference, number: [Char], own: CaseReference) -> Bool {
  if reference == own {
    gives_away_under(:own_case, Str(reference), number)
  } else {
    gives_away_under(:other_case, Str(reference), number)
  }
}

pub spec fn Registry.is_given_away_by(self, reference: CaseReference) -> Bool {
  any entry in @entries { gives_away(reference, entry.number.chars(), entry.reference) }
}

spec fn Registry.is_discreet(self) -> Bool {
  every entry in @entries { not @is_given_away_by(entry.reference) }
}

// Whether the number is in this case, however its reference is spelled.
spec fn Registry.has_in_any_spelling(self, number: FrameNumber, reference: CaseReference) -> Bool {
  any entry in @entries {
    entry.number.chars() == number.chars
      and normal_form(Str(entry.reference)) == normal_form(Str(reference))
  }
}

// Adding an entry that's already there changes nothing but its description, if one is given.
pub fn Registry.add(
  edit self,
  number: FrameNumber,
  reference: CaseReference,
  description: Description? = none,
) {
  claim succeeds == @has(number, reference)
  claim keeps_other_entries(old self, self, number, reference)
  claim if (old self).is_discreet() { @is_discreet() }

  // A bicycle never gets a second entry in its case, which would outlast retiring the first.
  claim if (old self).has_in_any_spelling(number, reference) {
    @entries.size == (old @entries).size
  }

  // A new entry is refused just when it's there under another spelling, its reference gives a
  // number away, or its number is given away.
  spec is_new = not (old self).has(number, reference)
  spec is_respelled = is_new and (old self).has_in_any_spelling(number, reference)
  spec is_telling = gives_away_under(:own_case, Str(reference), number.chars)
    or (old self).is_given_away_by(reference)
  claim fails
    == (is_new
      and (is_respelled
        or is_telling
        or any entry in old @entries { gives_away(entry.reference, number.chars, reference) }))

  // The refusal says which reference has to change.
  claim (fails Refusal.respelled_reference) == is_respelled
  claim (fails Refusal.telling_reference) == (is_new and not is_respelled and is_telling)
  claim never (fails Refusal.not_registered)
  claim if fails Refusal.given_away_by(other) {
    gives_away(other, number.chars, reference)
      and (old @entries).any(entry => entry.reference == other)
  }

  // A new entry goes last, and one that's described again keeps its place. Nothing else changes.
  claim if succeeds and is_new {
    identical(@entries, old @entries + [Entry(number, reference, description)])
  } else if succeeds and description is not none {
    identical(@entries, (old @entries).map(entry => {
      if entry.is_for(number, reference) { Entry { ..entry, description } } else { entry }
    }))
  } else {
    identical(self, old self)
  }

  if @has(number, reference) {
    if description is none { return }

    // A file that was written by hand may have the entry twice.
    for edit entry in @entries {
      if entry.is_for(number, reference) { entry.description = description }
    }

    return
  }

  spelling = normalize(Str(reference))
  if @entries.any(
    entry => entry.number.equals(number) and normalize(Str(entry.reference)) == spelling
  ) {
    fail Refusal.respelled_reference
  }

  added = Entry(number, reference, description)
  if added.is_given_away_by(reference) or not @is_safe_to_show(reference) {
    fail Refusal.telling_reference
  }

  if @entries.first_where(entry => added.is_given_away_by(entry.reference)) is some(other) {
    fail Refusal.given_away_by(other.reference)
  }

  @entries.push(added)
}

pub fn Registry.retire(edit self, number: FrameNumber, reference: CaseReference) {
  claim succeeds == (old self).has(number, reference)
  claim not @has(number, reference)
  claim keeps_other_entries(old self, self, number, reference)
  claim if (old self).is_discreet() { @is_discreet() }

  if not @has(number, reference) { fail Refusal.not_registered }
  @entries.retain(entry => not entry.is_for(number, reference))
}

// No entry comes or goes, apart from the one that's named.
spec fn keeps_other_entries(
  before: Registry,
  after: Registry,
  number: FrameNumber,
  reference: CaseReference,
) -> Bool {
  identical(
    before.entries.filter(entry => not entry.is_for(number, reference)),
    after.entries.filter(entry => not entry.is_for(number, reference)),
  )
}
