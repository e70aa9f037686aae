import system { FakeDisk, FakeStdin }
import ./hovering { hovering_upload, track_line }
import ./plain_judge { as_shown, plain_judge }
import ./seconds { Period }
import ./track_file { FileCheck }
import ./usable { Verdict }

with Fs, Disk, FileInfo, FileControl = FakeDisk.new(), Stdin = FakeStdin.new("")

fn sample_upload() -> Frozen<Upload> {
  hovering_upload(Period { start: 0, end: 31 }, [9, 1, 1, 4, 16, 2], heights: 4)
}

// Most lines come a step after the last. A few come a second later, are comments or are mistakes.
fn track_text(choices: [u8], step: Int = 1) -> Text {
  var text = "", second = 0
  for choice in choices {
    match choice {
      200..=209 => text.add("#{"-".repeat(70 * Int(choice - 200))}\n")
      210..=214 => text.add("\n")
      215..=219 => second += 1
      220..=222 => text.add("{second + step - 1} 0 0 0\n")
      223 => text.add("7")
      else => {
        second += step
        text.add(track_line(second, up: Int(choice % 4)))
      }
    }
  }

  text
}

fn outcome(run: fn() -> List<Verdict> fails BadInput | io.Error) -> Text {
  "{run().map(as_shown)}" catch BadInput(bad) { "{bad.line else 0}: {bad.message}" }
}

fn survey_whole(upload: Upload, text: Str) -> List<Verdict> {
  var track = Track(), check = FileCheck()
  check.add(read_part(text, edit track))
  check.finish()
  upload.sets.map(set => plain_judge(set, track, upload.limit, upload.schedule.end))
}

type PartBytes = Int where 8 <= it <= 120

test "cores that share a track get the answer that one gets from all of it" (
  choices: [u8; 32],
  part_bytes: PartBytes,
) {
  upload = sample_upload()
  text = track_text(choices)
  Fs.files["track"] = copy text.bytes
  expected = outcome(() => survey_whole(upload, text))
  simulate(only: [], () => {
    expect outcome(() => survey(upload, "track", none, part_bytes).list) == expected
    expect expected == outcome(() => {
      survey_stream(upload, Stream { input: io.reader("track"), part_bytes }).list
    })
  })
}

test "cores that share a sparse track get the answer that one gets from all of it" (
  choices: [u8; 24],
  part_bytes: PartBytes,
) {
  upload = sample_upload()
  text = track_text(choices, 2)
  Fs.files["track"] = copy text.bytes
  expected = outcome(() => {
    var given = Track(), tally = SparseTally(upload, 2, usual_piece_seconds)
    part = read_part(text, edit given, 2)
    tally.add(part, given)
    tally.finish().list
  })

  simulate(only: [], () => {
    expect outcome(() => survey(upload, "track", 2, part_bytes).list) == expected
  })
}
