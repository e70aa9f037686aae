import system { FakeDisk, FakeStdin }

with Fs, Disk, FileInfo, FileControl = FakeDisk.new(), Stdin = FakeStdin.new("")

type PartBytes = Int where 1 <= it <= 40

test "the parts make up the input, and only end where a line does" (
  sizes: [u8; 6],
  part_bytes: PartBytes,
) {
  text =
    sizes.map(size => "x".repeat(if size > 240 { Int(size) + 30 } else { size % 12 })).join("\n")
  Fs.files["track"] = copy text.bytes

  var from_file = List<List<u8>>(), buffer = List<u8>()
  opened = io.open("track")
  file = SplitFile { file: opened, size: text.size, part_bytes }
  for number in 0..file.count() {
    (start, end) = file.read(number, edit buffer)
    if start < end { from_file.push(copy buffer[start..end]) }
  }

  var from_stream = List<List<u8>>(), stream = Stream { input: io.reader("track"), part_bytes }
  while stream.next() is some((number, piece)) {
    expect number == from_stream.size
    from_stream.push(piece)
  }

  for pieces in [from_file, from_stream] {
    expect pieces.flatten() == text.bytes
    expect pieces[..pieces.size - 1].all(piece => piece.ends_with("\n"))
  }
}

test "a file that has become shorter isn't taken for a shorter track" {
  Fs.files["track"] = copy "a\nb\n".bytes
  var buffer = List<u8>()
  opened = io.open("track")
  file = SplitFile { file: opened, size: 6, part_bytes: 4 }
  expect file.read(1, edit buffer) fails io.Error { reason: :busy, .. }
}
