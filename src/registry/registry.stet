// The stolen bicycles, and the changes that coordinators make to them.
pub module

import /src/matching/frame_number { FrameNumber }
import ./case_reference { CaseReference }
import ./hidden_number { HiddenNumber }

// Makers reuse each other's numbers, and one theft can take several bicycles. So it takes both
// fields to name an entry.
pub type Entry { pub readonly number: HiddenNumber, pub readonly reference: CaseReference }

pub type Registry { pub readonly entries: List<Entry> }

pub table Refusal | message: Str {
  not_registered  | "no entry has that number and that case reference"
}

pub fn Entry.new(number: FrameNumber, reference: CaseReference) -> Entry {
  Entry { number: HiddenNumber(number), reference }
}

fn Entry.is_for(self, number: FrameNumber, reference: CaseReference) -> Bool {
  claim result == (@number.chars() == number.chars and @reference == reference)

  @reference == reference and @number.equals(number)
}

pub fn Registry.new(take entries: List<Entry> = []) -> Registry { Registry { entries } }

pub fn Registry.has(self, number: FrameNumber, reference: CaseReference) -> Bool {
  @entries.any(entry => entry.is_for(number, reference))
}

// Adding an entry that's already there changes nothing.
pub fn Registry.add(edit self, number: FrameNumber, reference: CaseReference) {
  claim @has(number, reference)
  claim keeps_other_entries(old self, self, number, reference)

  if @has(number, reference) { return }
  @entries.push(Entry(number, reference))
}

pub fn Registry.retire(edit self, number: FrameNumber, reference: CaseReference) {
  claim succeeds == (old self).has(number, reference)
  claim not @has(number, reference)
  claim keeps_other_entries(old self, self, number, reference)

  if not @has(number, reference) { fail Refusal.not_registered }
  @entries.retain(entry => not entry.is_for(number, reference))
}

// No entry comes or goes, apart from the one that's named.
spec fn keeps_other_entries(
  before: Registry,
  after: Registry,
  number: FrameNumber,
  reference: CaseReference,
) -> Bool {
  identical(
    before.entries.filter(entry => not entry.is_for(number, reference)),
    after.entries.filter(entry => not entry.is_for(number, reference)),
  )
}
