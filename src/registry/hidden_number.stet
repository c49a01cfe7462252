// A registered frame number. It's sealed, so other modules can compare it but can't print it.
// Apart from `expose`, this module shows it only to `distance` and to text_search.stet.
pub module

import /src/matching/distance { cheapest_edits, distance }
import /src/matching/frame_number { FrameNumber }
import /src/matching/spelling { is_normalizing_stable, normal_form }
import ./disclosure { gives_away_under }
import ./telling_rule { TellingRule }
import ./text_search

sealed Sealed

pub type HiddenNumber { number: Sealed<FrameNumber> }

pub fn HiddenNumber.new(take number: FrameNumber) -> HiddenNumber {
  claim result.chars() == old number.chars

  HiddenNumber { number: Sealed(number) }
}

fn HiddenNumber.unsealed(self) -> read FrameNumber { reveal @number }

// This is for claims. Code can't call it.
pub spec fn HiddenNumber.chars(self) -> [Char] { @unsealed().chars }

// The only way to get the number out. package.stet lets no module but the storage call it.
pub fn HiddenNumber.expose(self) -> Text {
  claim result.chars.remaining() == @chars()
  claim if is_normalizing_stable() { normal_form(result) == @chars() }

  var text = ""
  for c in @unsealed().chars { text.push_char(c) }
  text
}

pub fn HiddenNumber.equals(self, other: FrameNumber) -> Bool {
  claim result == (@chars() == other.chars)

  @unsealed().chars == other.chars
}

pub fn HiddenNumber.distance_to(self, other: FrameNumber) -> Int {
  claim result == cheapest_edits(@chars(), other.chars)

  distance(@unsealed(), other)
}

pub fn HiddenNumber.is_held_by(self, written: Str, rule: TellingRule) -> Bool {
  claim result == gives_away_under(rule, written, @chars())

  text_search.holds_any(written, [@unsealed().chars[..]], rule)
}

// Returns those of the texts that give any of the numbers away.
pub fn texts_holding_any(
  numbers: [read HiddenNumber],
  texts: [Str],
  rule: TellingRule,
) -> Set<Str> {
  claim every written in texts {
    result.has(written) == any number in numbers { gives_away_under(rule, written, number.chars()) }
  }

  text_search.texts_holding_any(texts, numbers.map(number => number.unsealed().chars[..]), rule)
}
