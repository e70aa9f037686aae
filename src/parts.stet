// Cuts a file or a stream into parts of whole lines. Only the last part may lack a line ending.
import io
import ./seconds { Period }
import ./words { Mistake }

// What a part of the file held, up to its first mistake. Its lines count from 1.
pub data Part {
  lines: Int = 0,
  span: Period? = none,
  first_position_line: Int = 0,
  mistake: Mistake? = none,  // This is on the last of the lines.
}

// Buffers about `part_bytes` of whole lines, or all that's left, and returns their size.
fn buffer_lines(edit input: io.Reader, part_bytes: Size) -> Size {
  var wanted = part_bytes
  while input.fill(wanted) >= wanted {
    if input.buffered()[..wanted].find_last('\n') is some(at) { return at + 1 }
    wanted *= 2  // Doubling keeps a very long line from taking long.
  }

  input.buffered().size
}

// Input that has to be read in order, such as a pipe.
pub data Stream { input: io.Reader, part_bytes: Size, parts_read: Int = 0 }

// Returns the next part's number and text.
pub fn Stream.next(edit self) -> (Int, List<u8>)? {
  size = buffer_lines(edit @input, @part_bytes)
  if size == 0 { return none }
  text = copy @input.buffered()[..size]
  @input.skip(size)
  @parts_read += 1
  (@parts_read - 1, text)
}

// A part's first read takes this much more, which nearly always holds the end of its last line.
const spare_bytes = 256

// A file whose parts can be read in any order. Each has the lines that begin in its `part_bytes` of
// the file, so it may be empty. What's added to the file after `size` isn't read.
pub data SplitFile { file: read io.File, size: Size, part_bytes: Size }

pub fn SplitFile.count(self) -> Int { @size.ceil_div(@part_bytes) }

// Returns a buffer that nearly every part fits in.
pub fn SplitFile.new_buffer(self) -> List<u8> { List.filled(@part_bytes + spare_bytes, 0) }

// Puts the file's bytes `from..upto` in their place in a buffer that begins at `base`.
fn SplitFile.load(self, base: Size, from: Size, upto: Size, edit buffer: List<u8>) {
  buffer.grow_to(upto - base, 0)
  if @file.read_at(from, edit buffer[from - base..upto - base]) < upto - from {
    // The file has become shorter. This only stops the reading: src/input_file.stet then sees the
    // new size, and tells the user that the file has changed.
    fail @file.error(:busy)
  }
}

// Reads a part into the buffer, and returns where it starts and ends there.
pub fn SplitFile.read(self, number: Int, edit buffer: List<u8>) -> (Size, Size) {
  // A line begins after a line break, so both ends are looked for from one byte earlier.
  base = max(number * @part_bytes - 1, 0)
  var from = min((number + 1) * @part_bytes, @size) - 1
  var upto = min(from + spare_bytes, @size)
  @load(base, base, upto, edit buffer)
  start = if number == 0 { 0 } else { 1 + (buffer[..from - base].find('\n') else return (0, 0)) }
  loop {
    decreases @size - upto

    if buffer[from - base..upto - base].find('\n') is some(at) {
      return (start, from - base + at + 1)
    }

    if upto == @size { return (start, upto - base) }
    (from, upto) = (upto, min(upto + @part_bytes, @size))
    @load(base, from, upto, edit buffer)
  }
}
