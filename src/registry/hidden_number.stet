// A registered frame number. It's sealed, so other modules can compare it but can't print it.
pub module

import /src/matching/distance { cheapest_edits, distance }
import /src/matching/frame_number { FrameNumber }

sealed Sealed

pub type HiddenNumber { number: Sealed<FrameNumber> }

pub fn HiddenNumber.new(take number: FrameNumber) -> HiddenNumber {
  claim result.chars() == old number.chars

  HiddenNumber { number: Sealed(number) }
}

fn HiddenNumber.unsealed(self) -> read FrameNumber { reveal @number }

// This is for claims. Code can't call it.
pub spec fn HiddenNumber.chars(self) -> [Char] { @unsealed().chars }

// The only way to get the number out. package.stet lets no module but the storage call it.
pub fn HiddenNumber.expose(self) -> Text {
  var text = ""
  for c in @unsealed().chars { text.push_char(c) }
  text
}

pub fn HiddenNumber.equals(self, other: FrameNumber) -> Bool {
  claim result == (@chars() == other.chars)

  @unsealed().chars == other.chars
}

pub fn HiddenNumber.distance_to(self, other: FrameNumber) -> Int {
  claim result == cheapest_edits(@chars(), other.chars)

  distance(@unsealed(), other)
}
