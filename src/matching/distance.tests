fn between(a: Str, b: Str) -> Int { typed_distance(a, b) else panic("a test's number is blank") }

expect between("wtu 123-456", "WTU123456") == 0
expect between("WTU108", "WTUIOB") == 3
expect between("WTU123", "WTU129") == 4
expect between("WTU123", "TU123") == 4
expect between("WTU123", "WTU1234") == 4
expect between("WTU123", "WTU132") == 8
expect between("XWTU108", "WTU1O8Y") == 9
expect between("ХВЗ1", "ХВЖ1") == 4

test "a ? stands for exactly one character, and only the plain one does" {
  expect between("WTU123", "WTU?23") == 1 and between("WTU?23", "WTU123") == 1
  expect between("WTU?23", "wtu ?-23") == 0
  expect between("WTU?23", "WTU1?3") == 2
  expect between("WTU123", "WTU1?23") == 4 and between("WTU1?23", "WTU123") == 4
  expect between("WTU123", "WTU?3") == 5
  expect between("WTU123", "WTU{each("？", "¿", "\u{fe56}", "*")}23") == 4
}

// Tries every alignment, from the front. Of the characters below, only 0 and O look alike.
fn slow_distance(a: Str, b: Str) -> Int {
  if a.is_empty() or b.is_empty() { return 4 * (a.size + b.size) }
  is_ordinary = (a[0] == 'X' or b[0] == 'X') and a[0] != '?' and b[0] != '?'
  cost = if a[0] == b[0] { 0 } else if is_ordinary { 4 } else { 1 }
  one_dropped = min(slow_distance(a[1..], b), slow_distance(a, b[1..]))
  min(slow_distance(a[1..], b[1..]) + cost, one_dropped + 4)
}

fn numbers_up_to(length: Int) -> List<Text> {
  if length == 0 { return [] }
  var numbers: List<Text> = ["0", "O", "X", "?"]
  for start in numbers_up_to(length - 1) {
    for last in ["0", "O", "X", "?"] { numbers.push("{start}{last}") }
  }

  numbers
}

test "agrees with a slow search on every pair of short numbers" {
  numbers = numbers_up_to(4)
  for a in numbers {
    for b in numbers { expect between(a, b) == slow_distance(a, b) }
  }
}
