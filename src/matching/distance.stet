// The edit distance between two frame numbers.
pub module

import ./costs { edit_cost, substitution_cost }
import ./frame_number { FrameNumber }
import ./spelling { is_respelling, only_respellings_are_equal }

// The cost of the cheapest series of substitutions, insertions and deletions that turns a into b.
pub spec fn cheapest_edits(a: [Char], b: [Char]) -> Int {
  claim 0 <= result <= edit_cost * max(a.size, b.size)
  decreases a.size + b.size

  if a.is_empty() or b.is_empty() { return edit_cost * (a.size + b.size) }
  a_start = a[..a.size - 1]
  b_start = b[..b.size - 1]
  min(
    cheapest_edits(a_start, b_start) + substitution_cost(a[a.size - 1], b[b.size - 1]),
    min(cheapest_edits(a_start, b), cheapest_edits(a, b_start)) + edit_cost,
  )
}

pub fn distance(first: FrameNumber, second: FrameNumber) -> Int {
  claim result == cheapest_edits(first.chars, second.chars)

  a = first.chars
  b = second.chars

  var row = List.filled_by(b.size + 1, j => edit_cost * j)
  for i in 0..a.size {
    // row[j] is the distance from the part of a that's done to b[..j].
    invariant every j in 0..=b.size { row[j] == cheapest_edits(a[..i], b[..j]) }

    var diagonal = row[0]
    row[0] += edit_cost
    for j in 0..b.size {
      invariant diagonal == cheapest_edits(a[..i], b[..j])
      invariant every k in 0..=j { row[k] == cheapest_edits(a[..i + 1], b[..k]) }

      // The row is rewritten in place, so past j it still holds the one before.
      invariant every k in j + 1..=b.size { row[k] == cheapest_edits(a[..i], b[..k]) }

      substituted = diagonal + substitution_cost(a[i], b[j])
      diagonal = row[j + 1]
      row[j + 1] = min(substituted, min(diagonal, row[j]) + edit_cost)
    }
  }

  row[b.size]
}

pub proof fn zero_only_if_equal(a: [Char], b: [Char]) {
  claim (cheapest_edits(a, b) == 0) == (a == b)
}

pub proof fn is_symmetric(a: [Char], b: [Char]) {
  claim cheapest_edits(a, b) == cheapest_edits(b, a)
}

pub spec fn unread_count(chars: [Char]) -> Int { chars.count(c => c == '?') }

// Whether the reading is right wherever it doesn't have a ?.
pub spec fn fits(number: [Char], reading: [Char]) -> Bool {
  number.size == reading.size and every at, c in reading { c == '?' or c == number[at] }
}

// Each ? costs at least 1 against a whole number, and no more if that fits. So no whole number is
// nearer than one that fits.
pub proof fn fitting_is_nearest(number: [Char], reading: [Char]) {
  require not number.has('?')

  claim cheapest_edits(number, reading) >= unread_count(reading)
  claim if fits(number, reading) { cheapest_edits(number, reading) == unread_count(reading) }
}

// The distance between two numbers as they were typed, or none if either is blank.
fn typed_distance(a: Str, b: Str) -> Int? {
  distance(try FrameNumber.read(a), try FrameNumber.read(b))
}

// Case, spaces and dashes never change a distance.
pub proof fn spelling_is_ignored(typed: Str, respelled: Str, other: Str) {
  require is_respelling(typed, respelled)

  claim typed_distance(typed, other) == typed_distance(respelled, other)
  claim typed_distance(other, typed) == typed_distance(other, respelled)

  only_respellings_are_equal(typed, respelled)
}

// Every other character counts.
pub proof fn zero_only_if_respelled(a: Str, b: Str) {
  claim if typed_distance(a, b) is some(found) { (found == 0) == is_respelling(a, b) }

  only_respellings_are_equal(a, b)
  zero_only_if_equal(spelling.normal_form(a), spelling.normal_form(b))
}
