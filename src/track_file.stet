// Reads a track, which has a line `SECOND X Y Z` for each position. It's read in parts of whole
// lines, each by itself, so that neither the text nor the positions have to fit in memory.
import vectors { vec3 }
import ./layout { Layout, group_lines }
import ./parts { Part }
import ./seconds { Boundary }
import ./track { Track }
import ./usual_line { UsualLine }
import ./words { BadInput, Mistake, read_number, read_second, split_words }

// This is beyond the Moon, and keeps every error finite. No usual line can exceed it.
const max_meters = 1.0e9

// The fewest seconds that a position may come after the one before it.
type Spacing = Int where it >= 1

fn too_soon(second: Int, previous: Int, spacing: Spacing) -> Mistake {
  fault = if second <= previous { "isn't" } else { "is less than {spacing} s" }
  Mistake { message: "second {second} {fault} after the one before it" }
}

fn has_room_for(track: Track, second: Int, spacing: Spacing) -> Bool {
  track.ends_before(second - spacing + 1)
}

fn add_line(edit track: Track, line: [u8], spacing: Spacing = 1) {
  var words = List<[u8]>()
  split_words(line, edit words)
  if words.is_empty() { return }
  [time, x, y, z] = words else fail Mistake { message: "expected SECOND X Y Z" }
  second = read_second(time, "the second")
  position = vec3(
    read_number(x, "x", -max_meters, max_meters),
    read_number(y, "y", -max_meters, max_meters),
    read_number(z, "z", -max_meters, max_meters),
  )
  if not has_room_for(track, second, spacing) {
    fail too_soon(second, track.seconds[track.size() - 1], spacing)
  }

  track.push(second, position)
}

// Reads the line at `start` whatever its form, and returns where the next begins.
fn read_any_line(edit track: Track, text: [u8], start: Size, spacing: Spacing) -> Size {
  // A number that was cut off still reads as a number, so a line without its ending can't be
  // trusted.
  size = text[start..].find('\n')
    else fail Mistake { message: "the line has no ending, so it may be cut short" }
  add_line(edit track, text[start..start + size], spacing)
  start + size + 1
}

// Replaces the track's positions with those in `text`.
pub fn read_part(text: [u8], edit track: Track, spacing: Spacing = 1) -> Part {
  track.clear()
  var found = Part {}, at: Size = 0

  // Working out a layout costs as much as a few lines do, so it's tried less often the longer it
  // has been since one paid off.
  var last_gain = 0, next_try = 0
  while at < text.size {
    found.lines += 1
    if track.size() == 0 { found.first_position_line = found.lines }
    if UsualLine.scan(text, at) is some(line) and has_room_for(track, line.second, spacing) {
      track.push(line.second, line.position)
      at += line.text.size

      // A layout only reads lines that are one second apart.
      if found.lines < next_try or spacing > 1 { continue }

      alike = if Layout.of(line) is some(layout) { layout.read(text[at..], edit track) } else { 0 }
      at += alike * line.text.size
      found.lines += alike
      if alike > 0 { last_gain = found.lines }
      next_try = found.lines + max(group_lines, (found.lines - last_gain) / 2)
    } else {
      at = read_any_line(edit track, text, at, spacing) catch mistake {
        found.mistake = mistake
        break
      }
    }
  }

  found.span = track.span()
  found
}

// Checks the file as a whole, given its parts in order. `reached` is the second after the last
// position so far.
pub type FileCheck { spacing: Spacing, lines: Int = 0, reached: Boundary = 0 }

pub fn FileCheck.new(spacing: Spacing = 1) -> FileCheck { FileCheck { spacing } }

pub fn FileCheck.add(edit self, next: Part) {
  // So a part that's tried again fails in the same way.
  claim if fails { identical(self, old self) }
  claim if succeeds {
    if next.span is some(span) {
      old @reached <= span.start and @reached == span.end
    } else {
      @reached == old @reached
    }
  }

  claim if next.mistake is not none { fails }

  previous = @reached - 1
  if next.span is some(span) and @reached > 0 and span.start - previous < @spacing {
    fail BadInput {
      line: @lines + next.first_position_line,
      message: too_soon(span.start, previous, @spacing).message,
    }
  }

  if next.mistake is some(mistake) {
    fail BadInput { line: @lines + next.lines, message: mistake.message }
  }

  @lines += next.lines
  if next.span is some(span) { @reached = span.end }
}

pub fn FileCheck.finish(self) {
  if @reached == 0 {
    fail BadInput { line: none, message: "the track has no positions" }
  }
}
