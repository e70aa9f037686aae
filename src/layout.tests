import vectors { vec3 }

fn layout_of(line: Str) -> Layout? {
  Layout.of(UsualLine.scan(line, 0) else panic("the line is in the usual form"))
}

// Reads lines that go on from the second `first`, and returns the track.
fn read_after(first: Int, coordinates: Str) -> Track {
  var track = Track()
  track.push(first, vec3(0.0, 0.0, 0.0))
  layout = layout_of("{first} {coordinates}\n") else panic("the line has a layout")
  text = List.filled_by(20, i => "{first + 1 + i} {coordinates}\n").join("")
  expect layout.read(text, edit track) == track.size() - 1
  track
}

test "usual lines are read here, in whole groups, and not left to the slower readers" {
  track = read_after(1_400_000_000, "-12345678.9012 999999999.999999 -7\r")
  expect track.seconds == List.filled_by(17, i => 1_400_000_000 + i)
  for at in 1..17 {
    expect track.position(at) == vec3(-12_345_678.9012, 999_999_999.999999, -7.0)
  }
}

expect read_after(max_second - 8, "1000000.5 2000000.5 3000000.5").size() == 9
expect layout_of("1 123456789.1234567 0 0\n") is none
expect layout_of("1400000000{" -123456789.123456".repeat(3)}\n") is none

test "a line in another form can't be given a layout" {
  for line in ["", "\n", "1 2 3\n", "1 2 3 4 5\n", "1 2 3  4\n", "1 2 3 4", "1 2 3 4e1\n"] {
    expect UsualLine.scan(line, 0) is none
  }
}
