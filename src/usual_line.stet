// Reads a track's line in one pass, if it's in the form that nearly every line has.
import vectors { Vec3, vec3 }
import ./seconds { Second }

pub spec fn spaces_in(text: [u8]) -> Int { text.count(byte => byte == ' ') }

// Four plain numbers with one space between them. `text` includes the line's ending. Only `scan`
// makes one.
pub type UsualLine {
  pub readonly text: [u8],
  pub readonly second: Second,
  pub readonly position: Vec3<F64>,
}
  claim spaces_in(@text) == 3

// Appends the digits at `at` to `value`. The result wraps if there are too many, so the caller has
// to count them before it uses the value.
inline fn scan_digits(text: [u8], edit at: Size, edit value: u64) {
  claim if old at <= text.size {
    old at <= at <= text.size and spaces_in(text[..at]) == spaces_in(text[..old at])
  }

  while at < text.size and text[at].is_digit() {
    value = value *% 10 +% u64(text[at] - '0')
    at += 1
  }
}

// Reads a space and a number such as -123.45, if it has at most 9 digits on each side of the point.
inline fn scan_coordinate(text: [u8], edit at: Size) -> F64? {
  claim if result is not none {
    old at < at <= text.size and spaces_in(text[..at]) == spaces_in(text[..old at]) + 1
  }

  if text.get(at) != ' ' { return none }
  is_negative = text.get(at + 1) == '-'
  at += 1 + Int(is_negative)

  var digits: u64 = 0, places = 0
  start = at
  scan_digits(text, edit at, edit digits)
  if not (1 <= at - start <= 9) { return none }
  if text.get(at) == '.' {
    at += 1
    fraction = at
    scan_digits(text, edit at, edit digits)
    places = at - fraction
    if places > 9 { return none }
  }

  size = F64.from_decimal(Int(digits), -places)
  if is_negative { -size } else { size }
}

// Reads the line at `start`. Returns none for a line in any other form, right or wrong.
pub inline fn UsualLine.scan(text: [u8], start: Size) -> UsualLine? {
  var at = start, digits: u64 = 0
  scan_digits(text, edit at, edit digits)
  if not (1 <= at - start <= 10) { return none }
  second = try Second.of(Int(digits))
  x = try scan_coordinate(text, edit at)
  y = try scan_coordinate(text, edit at)
  z = try scan_coordinate(text, edit at)
  if text.get(at) == '\r' { at += 1 }
  if text.get(at) != '\n' { return none }
  UsualLine { text: text[start..at + 1], second, position: vec3(x, y, z) }
}
