// Reads a track, which has a line `SECOND X Y Z` for each position. It's read in parts of whole
// lines, each by itself, so that neither the text nor the positions have to fit in memory.
import vectors { Vec3, vec3 }
import ./layout { Layout, group_lines }
import ./seconds { Boundary, Period, Second }
import ./track { Track }
import ./words { BadInput, Mistake, read_number, read_second, words_of }

// This is beyond the Moon, and keeps every error finite.
const max_meters = 1.0e9

fn out_of_order(second: Int) -> Mistake {
  Mistake { message: "second {second} isn't after the one before it" }
}

fn add_line(edit track: Track, line: [u8]) {
  words = words_of(line)
  if words.is_empty() { return }
  [time, x, y, z] = words else fail Mistake { message: "expected SECOND X Y Z" }
  second = read_second(time, "the second")
  position = vec3(
    read_number(x, "x", -max_meters, max_meters),
    read_number(y, "y", -max_meters, max_meters),
    read_number(z, "z", -max_meters, max_meters),
  )
  if not track.ends_before(second) { fail out_of_order(second) }
  track.push(second, position)
}

// Appends the digits at `at` to `value`. The result wraps if there are too many, so the caller has
// to count them before it uses the value.
inline fn scan_digits(text: [u8], edit at: Size, edit value: u64) {
  while at < text.size and text[at].is_digit() {
    value = value *% 10 +% u64(text[at] - '0')
    at += 1
  }
}

// Reads a space and a number such as -123.45, if it has at most 9 digits on each side of the point.
inline fn scan_coordinate(text: [u8], edit at: Size) -> F64? {
  if text.get(at) != ' ' { return none }
  is_negative = text.get(at + 1) == '-'
  at += 1 + Int(is_negative)

  var digits: u64 = 0, places = 0
  start = at
  scan_digits(text, edit at, edit digits)
  if not (1 <= at - start <= 9) { return none }
  if text.get(at) == '.' {
    at += 1
    fraction = at
    scan_digits(text, edit at, edit digits)
    places = at - fraction
    if places > 9 { return none }
  }

  size = F64.from_decimal(Int(digits), -places)
  if is_negative { -size } else { size }
}

type Row { second: Second, position: Vec3<F64>, next_line: Size }

// Reads the line at `start` in one pass, if it's in the form that nearly every line has. Any other
// line, right or wrong, is left to `add_line`. Nine digits can't exceed `max_meters`.
inline fn scan_row(text: [u8], start: Size) -> Row? {
  var at = start, digits: u64 = 0
  scan_digits(text, edit at, edit digits)
  if not (1 <= at - start <= 10) { return none }
  second = try Second.of(Int(digits))
  x = try scan_coordinate(text, edit at)
  y = try scan_coordinate(text, edit at)
  z = try scan_coordinate(text, edit at)
  if text.get(at) == '\r' { at += 1 }
  if text.get(at) != '\n' { return none }
  Row { second, position: vec3(x, y, z), next_line: at + 1 }
}

// What a part of the file held, up to its first mistake. Its lines count from 1.
pub data Part {
  lines: Int = 0,
  span: Period? = none,
  first_position_line: Int = 0,
  mistake: Mistake? = none,  // This is on the last of the lines.
}

// Reads the line at `start` whatever its form, and returns where the next begins.
fn read_any_line(edit track: Track, text: [u8], start: Size) -> Size {
  // A number that was cut off still reads as a number, so a line without its ending can't be
  // trusted.
  size = text[start..].find('\n')
    else fail Mistake { message: "the line has no ending, so it may be cut short" }
  add_line(edit track, text[start..start + size])
  start + size + 1
}

// Replaces the track's positions with those in `text`.
pub fn read_part(text: [u8], edit track: Track) -> Part {
  track.clear()
  var found = Part {}, at: Size = 0

  // Working out a layout costs as much as a few lines do, so it's tried less often the longer it
  // has been since one paid off.
  var last_gain = 0, next_try = 0
  while at < text.size {
    found.lines += 1
    if track.size() == 0 { found.first_position_line = found.lines }
    if scan_row(text, at) is some(row) and track.ends_before(row.second) {
      track.push(row.second, row.position)
      line = text[at..row.next_line]
      at = row.next_line
      if found.lines < next_try { continue }

      alike = if Layout.of(line) is some(layout) { layout.read(text[at..], edit track) } else { 0 }
      at += alike * line.size
      found.lines += alike
      if alike > 0 { last_gain = found.lines }
      next_try = found.lines + max(group_lines, (found.lines - last_gain) / 2)
    } else {
      at = read_any_line(edit track, text, at) catch mistake {
        found.mistake = mistake
        break
      }
    }
  }

  found.span = track.span()
  found
}

// Checks the file as a whole, given its parts in order. `reached` is the second after the last
// position so far.
pub type FileCheck { lines: Int = 0, reached: Boundary = 0 }

pub fn FileCheck.new() -> FileCheck { FileCheck {} }

pub fn FileCheck.add(edit self, next: Part) {
  if next.span is some(span) {
    if span.start < @reached {
      fail BadInput {
        line: @lines + next.first_position_line,
        message: out_of_order(span.start).message,
      }
    }

    @reached = span.end
  }

  @lines += next.lines
  if next.mistake is some(mistake) { fail BadInput { line: @lines, message: mistake.message } }
}

pub fn FileCheck.finish(self) {
  if @reached == 0 {
    fail BadInput { line: none, message: "the track has no positions" }
  }
}
