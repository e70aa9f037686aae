import ./tally { track_of, upload_with }
import ./words { BadInput, Mistake }

test "every core that finishes after a mistake is told of that same one" {
  upload = upload_with()
  var tally = DenseTally(upload)
  (first, second) = (track_of(0, 5), track_of(5, 9))
  mistake = Mistake { message: "wrong" }
  for_first = tally.begin(0, Part { lines: 6, span: first.span(), mistake })
  for_second = tally.begin(1, Part { lines: 4, span: second.span() })
  expect tally.add(0, Findings(upload, for_first, first)) fails BadInput {
    line: 6,
    message: "wrong",
  }

  expect tally.add(1, Findings(upload, for_second, second)) fails BadInput {
    line: 6,
    message: "wrong",
  }
}

test "parts that overlap are refused, in whatever order they're begun and added" (turns: [u8; 6]) {
  upload = upload_with()
  tracks = [track_of(0, 5), track_of(5, 9), track_of(8, 12)]
  var tally = DenseTally(upload), begun = Map<Int, List<Size>>(), refusals = List<BadInput>()
  for step in List.filled_by(6, step => step).sorted_by(step => turns[step]) {
    number = step / 2
    track = tracks[number]
    if begun.swap_remove(number) is some(asked) {
      tally.add(number, Findings(upload, asked, track)) catch e { refusals.push(e) }
    } else {
      part = Part { lines: track.size(), span: track.span(), first_position_line: 1 }
      begun[number] = tally.begin(number, part)
    }
  }

  refusals.dedup()
  expect refusals == [BadInput { line: 10, message: "second 8 isn't after the one before it" }]
}
