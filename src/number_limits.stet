// Why a typed number is refused before the registry is read, with the reasons in their order. This
// is for claims, and is kept apart from arguments.stet, so that one slip can't change both.
import unicode
import ./arguments { BadArgument }
import ./matching/distance { unread_count }
import ./matching/spelling { is_plainly_written }

pub spec fn refusal_to_check(chars: [Char]) -> BadArgument? {
  if unread_count(chars) > 2 or (chars.has('?') and chars.size - unread_count(chars) < 6) {
    return :too_unreadable
  }

  refusal_by_both(chars)
}

pub spec fn refusal_to_add(chars: [Char]) -> BadArgument? {
  if chars.has('?') { return :partial_number }
  if refusal_by_both(chars) is some(reason) { return reason }
  if is_plainly_written(chars) { none } else { :not_plain }
}

pub spec fn refusal_to_retire(chars: [Char]) -> BadArgument? {
  if chars.is_empty() { :blank_number } else { none }
}

// What `check` and `add` both refuse.
spec fn refusal_by_both(chars: [Char]) -> BadArgument? {
  if chars.is_empty() { return :blank_number }
  if any c in chars { not unicode.is_printable(c) } { return :garbled_number }
  if chars.size > 40 { :too_long } else { none }
}
