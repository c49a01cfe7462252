// The stolen bicycles, and the changes that coordinators make to them.
pub module

import /src/matching/frame_number { FrameNumber, normalize }
import /src/matching/spelling { normal_form }
import ./case_reference { CaseReference }
import ./description { Description }
import ./disclosure { is_reference_telling, reference_gives_away }
import ./hidden_number { HiddenNumber }
import ./withholding { Caption }

// Makers reuse each other's numbers, and one theft can take several bicycles. So it takes both
// the number and the reference to name an entry.
pub type Entry {
  pub readonly number: HiddenNumber,
  pub readonly reference: CaseReference,
  pub readonly description: Description?,
}

// A description, and the case that it's shown under.
pub data Bicycle { reference: CaseReference, description: Description }

pub type Registry { pub readonly entries: List<Entry> }

pub type Refusal =
  | not_registered
  | respelled_reference
  | telling_reference
  | given_away_by(CaseReference)

pub fn Refusal.message(self) -> Text {
  match self {
    :not_registered => "no entry has that number and that case reference"

    // The other spelling isn't named, since it may be one that's withheld.
    :respelled_reference =>
      "that bicycle is already in that case, under another spelling of its reference"
    :telling_reference => "that case reference would give a frame number away; choose another"
    :given_away_by(reference) => {
      "the case reference {reference} would give that number away; replace it first"
    }
  }
}

pub fn Entry.new(
  number: FrameNumber,
  reference: CaseReference,
  description: Description? = none,
) -> Entry {
  claim result.number.chars() == number.chars and result.reference == reference
  claim result.description == description

  Entry { number: HiddenNumber(number), reference, description }
}

pub fn Entry.bicycle(self) -> Bicycle? {
  Bicycle { reference: @reference, description: try @description }
}

pub spec fn Entry.describes(self, bicycle: Bicycle) -> Bool {
  @reference == bicycle.reference and @description == bicycle.description
}

fn Entry.is_for(self, number: FrameNumber, reference: CaseReference) -> Bool {
  claim result == (@number.chars() == number.chars and @reference == reference)

  @reference == reference and @number.equals(number)
}

pub fn Registry.new(take entries: List<Entry> = []) -> Registry { Registry { entries } }

pub fn Registry.has(self, number: FrameNumber, reference: CaseReference) -> Bool {
  claim result == any entry in @entries {
    entry.number.chars() == number.chars and entry.reference == reference
  }

  @entries.any(entry => entry.is_for(number, reference))
}

// Adding an entry that's already there changes nothing but its description, if one is given.
pub fn Registry.add(
  edit self,
  number: FrameNumber,
  reference: CaseReference,
  description: Description? = none,
) {
  claim succeeds == @has(number, reference)
  claim keeps_other_entries(old self, self, number, reference)
  claim if (old self).is_discreet() { @is_discreet() }

  // A bicycle never gets a second entry in its case, which would outlast retiring the first.
  claim if (old self).has_in_any_spelling(number, reference) {
    @entries.size == (old @entries).size
  }

  // A new entry is refused just when it's there under another spelling, its reference gives a
  // number away, or its number is given away.
  spec is_new = not (old self).has(number, reference)
  spec is_respelled = is_new and (old self).has_in_any_spelling(number, reference)
  spec new_entry = Entry(number, reference, description)
  spec is_telling =
    reference_gives_away(reference, new_entry) or is_reference_telling(reference, old self)
  spec is_given_away = any entry in old @entries {
    reference_gives_away(entry.reference, new_entry)
  }

  claim fails == (is_new and (is_respelled or is_telling or is_given_away))

  // The refusal says which reference has to change.
  claim (fails Refusal.respelled_reference) == is_respelled
  claim (fails Refusal.telling_reference) == (is_new and not is_respelled and is_telling)
  claim never (fails Refusal.not_registered)
  claim if fails Refusal.given_away_by(other) {
    reference_gives_away(other, new_entry) and (old @entries).any(entry => entry.reference == other)
  }

  // A new entry goes last, and one that's described again keeps its place. Nothing else changes.
  claim if succeeds and is_new {
    identical(@entries, old @entries + [new_entry])
  } else if succeeds and description is not none {
    identical(@entries, (old @entries).map(entry => {
      if entry.is_for(number, reference) { Entry { ..entry, description } } else { entry }
    }))
  } else {
    identical(self, old self)
  }

  if @has(number, reference) {
    if description is none { return }

    // A file that was written by hand may have the entry twice.
    for edit entry in @entries {
      if entry.is_for(number, reference) { entry.description = description }
    }

    return
  }

  spelling = normalize(Str(reference))
  if @entries.any(
    entry => entry.number.equals(number) and normalize(Str(entry.reference)) == spelling
  ) {
    fail Refusal.respelled_reference
  }

  added = Entry(number, reference, description)
  caption = Caption.of_reference(reference)
  if caption.holds_number_of(added) or @entries.any(entry => caption.holds_number_of(entry)) {
    fail Refusal.telling_reference
  }

  for entry in @entries {
    if Caption.of_reference(entry.reference).holds_number_of(added) {
      fail Refusal.given_away_by(entry.reference)
    }
  }

  @entries.push(added)
}

pub fn Registry.retire(edit self, number: FrameNumber, reference: CaseReference) {
  claim succeeds == (old self).has(number, reference)
  claim not @has(number, reference)
  claim keeps_other_entries(old self, self, number, reference)
  claim if (old self).is_discreet() { @is_discreet() }

  if not @has(number, reference) { fail Refusal.not_registered }
  @entries.retain(entry => not entry.is_for(number, reference))
}

// Whether every case reference may be shown.
spec fn Registry.is_discreet(self) -> Bool {
  every entry in @entries { not is_reference_telling(entry.reference, self) }
}

// Whether the number is in this case, however its reference is spelled.
spec fn Registry.has_in_any_spelling(self, number: FrameNumber, reference: CaseReference) -> Bool {
  any entry in @entries {
    entry.number.chars() == number.chars
      and normal_form(Str(entry.reference)) == normal_form(Str(reference))
  }
}

// No entry comes or goes, apart from the one that's named.
spec fn keeps_other_entries(
  before: Registry,
  after: Registry,
  number: FrameNumber,
  reference: CaseReference,
) -> Bool {
  identical(
    before.entries.filter(entry => not entry.is_for(number, reference)),
    after.entries.filter(entry => not entry.is_for(number, reference)),
  )
}
