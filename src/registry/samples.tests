// Builds values for tests.
pub module

import /src/matching/frame_number { FrameNumber }
import ./case_reference { CaseReference }
import ./registry { Registry }

pub fn number_of(written: Str) -> FrameNumber {
  FrameNumber.read(written) else panic("a test's number is blank")
}

pub fn reference_of(written: Str) -> CaseReference {
  CaseReference.read(written) else panic("a test's reference is invalid")
}

// Each pair is a frame number and its case reference.
pub fn registry_of(pairs: [(Str, Str)]) -> Registry {
  var registry = Registry()
  for (number, reference) in pairs { registry.add(number_of(number), reference_of(reference)) }
  registry
}
