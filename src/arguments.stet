// Reads a typed number, case reference or description, within the limits of each command.
import unicode
import ./matching/frame_number { FrameNumber, unreadable }
import ./registry/case_reference { CaseReference }
import ./registry/description { Description }
import ./registry/printable { is_invisible }

// These limit how many numbers one query with ? can fit.
const most_unreadable = 2
const fewest_readable = 6

// Anything longer is taken for a list.
const longest_number = 40

pub table BadArgument | message: Str {
  blank_number        | "a frame number needs more than spaces and dashes"
  garbled_number      | "that frame number has a character that can't be printed; type it again"
  too_unreadable      | "too little of that number is readable; clean it and read it again"
  partial_number      | "only a whole frame number can be registered"
  too_long            | "that's too long for a frame number; give one number at a time"
  not_plain           | "use plain letters and digits in a frame number, and leave out other marks"
  reference           | "a case reference has to be one line of printable text"
  description         | "a description has to be one line of printable text"
}

pub fn read_number_to_check(written: Str) -> FrameNumber {
  number = read_any_number(written)
  unread = number.chars.count(c => c == unreadable)
  if unread > most_unreadable or (unread > 0 and number.chars.size - unread < fewest_readable) {
    fail BadArgument.too_unreadable
  }

  refuse_garbled(number)
  refuse_long(number)
  number
}

pub fn read_number_to_add(written: Str) -> FrameNumber {
  number = read_any_number(written)

  // A registered ? would flag a whole batch of bicycles for good.
  if not number.is_whole() { fail BadArgument.partial_number }
  refuse_garbled(number)
  refuse_long(number)
  if not number.is_plain() { fail BadArgument.not_plain }
  number
}

// A control code or a byte of another encoding isn't on any frame, and would spoil the match.
fn refuse_garbled(number: FrameNumber) {
  if not number.chars.all(c => unicode.is_printable(c)) { fail BadArgument.garbled_number }
}

fn refuse_long(number: FrameNumber) {
  if number.chars.size > longest_number { fail BadArgument.too_long }
}

pub fn read_reference_to_add(written: Str) -> CaseReference {
  if is_invisible(written) { fail BadArgument.reference }
  read_any_reference(written)
}

pub fn read_description(written: Str?) -> Description? {
  Description.read(try written) else fail BadArgument.description
}

// These two accept all that the file may hold, so that any entry can be retired.
pub fn read_any_number(written: Str) -> FrameNumber {
  FrameNumber.read(written) else fail BadArgument.blank_number
}

pub fn read_any_reference(written: Str) -> CaseReference {
  CaseReference.read(written) else fail BadArgument.reference
}
