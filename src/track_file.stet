// Reads a track, which has a line `SECOND X Y Z` for each position.
import vectors { Vec3, vec3 }
import ./seconds { Second }
import ./track { Track }
import ./words { BadInput, Mistake, read_number, read_second, words_of }

// This is beyond the Moon, and keeps every error finite.
const max_meters = 1.0e9

fn add_line(edit track: Track, line: [u8]) {
  words = words_of(line)
  if words.is_empty() { return }
  [time, x, y, z] = words else fail Mistake { message: "expected SECOND X Y Z" }
  second = read_second(time, "the second")
  position = vec3(
    read_number(x, "x", -max_meters, max_meters),
    read_number(y, "y", -max_meters, max_meters),
    read_number(z, "z", -max_meters, max_meters),
  )
  if not track.ends_before(second) {
    fail Mistake { message: "second {second} isn't after the one before it" }
  }

  track.push(second, position)
}

// Appends the digits at `at` to `value`. The result wraps if there are too many, so the caller has
// to count them before it uses the value.
inline fn scan_digits(text: [u8], edit at: Size, edit value: u64) {
  while at < text.size and text[at].is_digit() {
    value = value *% 10 +% u64(text[at] - '0')
    at += 1
  }
}

// Reads a space and a number such as -123.45, if it has at most 9 digits on each side of the point.
inline fn scan_coordinate(text: [u8], edit at: Size) -> F64? {
  if text.get(at) != ' ' { return none }
  is_negative = text.get(at + 1) == '-'
  at += 1 + Int(is_negative)

  var digits: u64 = 0, places = 0
  start = at
  scan_digits(text, edit at, edit digits)
  if not (1 <= at - start <= 9) { return none }
  if text.get(at) == '.' {
    at += 1
    fraction = at
    scan_digits(text, edit at, edit digits)
    places = at - fraction
    if places > 9 { return none }
  }

  size = F64.from_decimal(Int(digits), -places)
  if is_negative { -size } else { size }
}

type Row { second: Second, position: Vec3<F64>, next_line: Size }

// Reads the line at `start` in one pass, if it's in the form that nearly every line has. Any other
// line, right or wrong, is left to `add_line`. Nine digits can't exceed `max_meters`.
inline fn scan_row(text: [u8], start: Size) -> Row? {
  var at = start, digits: u64 = 0
  scan_digits(text, edit at, edit digits)
  if not (1 <= at - start <= 10) { return none }
  second = try Second.of(Int(digits))
  x = try scan_coordinate(text, edit at)
  y = try scan_coordinate(text, edit at)
  z = try scan_coordinate(text, edit at)
  if text.get(at) == '\r' { at += 1 }
  if text.get(at) != '\n' { return none }
  Row { second, position: vec3(x, y, z), next_line: at + 1 }
}

// Takes the file a part at a time, so that its text needn't fit in memory.
pub type TrackReader { track: Track = Track(), lines: Int = 0 }

pub fn TrackReader.new() -> TrackReader { TrackReader {} }

// Reads the whole lines in `text`, and returns how many bytes they took.
pub fn TrackReader.add(edit self, text: [u8]) -> Size {
  var at: Size = 0
  loop {
    if scan_row(text, at) is some(row) and @track.ends_before(row.second) {
      @lines += 1
      @track.push(row.second, row.position)
      at = row.next_line
      continue
    }

    size = text[at..].find('\n') else return at
    @lines += 1
    add_line(edit @track, text[at..at + size]) catch e {
      fail BadInput { line: @lines, message: e.message }
    }

    at += size + 1
  }
}

// `rest` is what followed the last line break. A number that was cut off still reads as a number,
// so a line without its ending can't be trusted.
pub fn TrackReader.finish(take self, rest: [u8]) -> Track {
  if not rest.is_empty() {
    fail BadInput { line: @lines + 1, message: "the line has no ending, so it may be cut short" }
  }

  if @track.size() == 0 {
    fail BadInput { line: none, message: "the track has no positions" }
  }

  @track
}
