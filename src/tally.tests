import ./elements { Element }
import ./plain
import ./seconds { Period }
import ./upload { OrbitSet }

pub fn upload_with(changes: [(Element, F64)] = [], limit: F64 = 2.0) -> Frozen<Upload> {
  set = OrbitSet { name: "a", start: 0, epoch: 0, elements: plain.sample_elements(changes) }
  Frozen.of(Upload { schedule: Period { start: 0, end: 20 }, limit, sets: [set] })
}

pub fn track_of(start: Int, end: Int) -> Track {
  var track = Track()
  for second in start..end {
    track.push(second, plain.position(plain.sample_elements(), second))
  }

  track
}

test "findings are taken only if they're the ones that were asked for" {
  upload = upload_with()
  var tally = Tally(upload)
  track = track_of(0, 5)
  expect tally.begin(0, track.span()) == [0]

  for wrong in [
    Findings(upload, [], track),
    Findings(upload, [0], track_of(0, 4)),
    Findings(upload_with(limit: 3.0), [0], track),
    Findings(upload_with([(:node_rate, -0.0)]), [0], track),
  ] {
    expect not tally.is_expecting(0, wrong)
  }

  right = Findings(upload, [0], track)
  expect tally.is_expecting(0, right) and not tally.is_expecting(1, right)
  tally.add(0, right)
  expect not tally.is_expecting(0, right)
  expect tally.finish().list[0].period == Period { start: 0, end: 5 }
}

test "a set isn't judged against the parts after one that ends it, but still is before it" {
  upload = upload_with()
  var tally = Tally(upload), holed = track_of(5, 7)
  holed.push(9, holed.position(0))
  sets = tally.begin(1, holed.span())
  tally.add(1, Findings(upload, sets, holed))
  expect tally.begin(2, track_of(10, 15).span()) == []
  expect tally.begin(0, track_of(0, 5).span()) == [0]
}
