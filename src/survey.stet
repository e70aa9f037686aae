// Reads a track a part at a time, and judges an upload's sets against each part as it goes by.
import io
import ./tally { Tally, findings_for }
import ./track { Track }
import ./track_file { FileCheck, read_part }
import ./upload { Upload }
import ./usable { Verdict }

// A part's text and its positions fit in a core's second-level cache.
const usual_part_bytes = 256 << 10

// Buffers about `part_bytes` of whole lines, or all that's left, and returns their size.
fn buffer_lines(edit input: io.Reader, part_bytes: Size) -> Size {
  var wanted = part_bytes
  while input.fill(wanted) >= wanted {
    if input.buffered()[..wanted].find_last('\n') is some(at) { return at + 1 }
    wanted *= 2  // Doubling keeps a very long line from taking long.
  }

  input.buffered().size
}

// Returns a verdict for each set. With no path, the track is standard input.
pub fn survey(upload: Upload, path: Path?, part_bytes: Size = usual_part_bytes) -> List<Verdict> {
  var input = io.reader_or_stdin(path), track = Track()
  var check = FileCheck(), tally = Tally(upload)
  while input.fill(1) > 0 {
    size = buffer_lines(edit input, part_bytes)
    found = read_part(input.buffered()[..size], edit track)
    input.skip(size)
    check.add(found)
    span = found.span else continue
    sets = tally.candidates(span)
    tally.add(span, findings_for(upload, sets, track, span))
  }

  check.finish()
  tally.verdicts
}
