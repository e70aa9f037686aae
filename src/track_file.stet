// Reads a track, which has a line `SECOND X Y Z` for each position.
import vectors { vec3 }
import ./track { Track }
import ./words { BadInput, Mistake, read_number, read_second, words_of }

// This is beyond the Moon, and keeps every error finite.
const max_meters = 1.0e9

fn add_line(edit track: Track, line: [u8]) {
  words = words_of(line)
  if words.is_empty() { return }
  [time, x, y, z] = words else fail Mistake { message: "expected SECOND X Y Z" }
  second = read_second(time, "the second")
  position = vec3(
    read_number(x, "x", -max_meters, max_meters),
    read_number(y, "y", -max_meters, max_meters),
    read_number(z, "z", -max_meters, max_meters),
  )
  if not track.ends_before(second) {
    fail Mistake { message: "second {second} isn't after the one before it" }
  }

  track.push(second, position)
}

// Takes the file a part at a time, so that its text needn't fit in memory.
pub type TrackReader { track: Track = Track(), lines: Int = 0 }

pub fn TrackReader.new() -> TrackReader { TrackReader {} }

// Reads the whole lines in `text`, and returns how many bytes they took.
pub fn TrackReader.add(edit self, text: [u8]) -> Size {
  var at: Size = 0
  while text[at..].find('\n') is some(size) {
    @lines += 1
    add_line(edit @track, text[at..at + size]) catch e {
      fail BadInput { line: @lines, message: e.message }
    }

    at += size + 1
  }

  at
}

// `rest` is what followed the last line break. A number that was cut off still reads as a number,
// so a line without its ending can't be trusted.
pub fn TrackReader.finish(take self, rest: [u8]) -> Track {
  if not rest.is_empty() {
    fail BadInput { line: @lines + 1, message: "the line has no ending, so it may be cut short" }
  }

  if @track.size() == 0 {
    fail BadInput { line: none, message: "the track has no positions" }
  }

  @track
}
