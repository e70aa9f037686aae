import random
import vectors { vec3 }
import ./hovering { geostationary, hovering_upload }
import ./plain_filling { plain_fill }
import ./plain_judge { plain_verdict }
import ./track { Sample }
import ./usable { Verdict }
import ./words { BadInput }

// Cuts the track after each position for which `is_cut` is true.
fn added(take tally: SparseTally, given: [Sample], is_cut: fn(Int) -> Bool) -> SparseTally {
  var track = Track()
  for at, sample in given {
    track.push(sample.second, sample.position)
    if at + 1 < given.size and not is_cut(at) { continue }
    tally.add(Part { span: track.span() }, track)
    track.clear()
  }

  tally
}

fn figures(verdict: Verdict) -> [F64; 4] {
  largest = [verdict.largest.distance, verdict.largest_doubt]
  match verdict.ending {
    :too_far(error, doubt) => [largest[0], largest[1], error.distance, doubt else -1.0]
    else => [largest[0], largest[1], -2.0, -2.0]
  }
}

type Few = Int where 2 <= it <= 5

test "the verdicts are those of filling the whole track, and exactly alike however it's cut" (
  seed: u64,
  step: Few,
  piece_seconds: Few,
) {
  var rng = random.new(seed), given = List<Sample>(), second = rng.below(30)
  roughness = [0.01, 0.3, 2.0][rng.below(3)]
  for _ in 0..1 + rng.below(40) {
    position = vec3(geostationary, roughness * rng.float(), 0.0)
    given.push(Sample { second, position, doubt: none })
    second += step + if rng.below(14) == 0 { 1 + rng.below(2 * step) } else { 0 }
  }

  schedule = Period { start: rng.below(20), end: 20 + rng.below(second + 5) }
  starts = List.filled_by(rng.below(6), _ => schedule.start + rng.below(schedule.size()))
  upload = hovering_upload(schedule, starts, heights: 3)
  is_cut = List.filled_by(given.size, _ => rng.below(3) == 0)

  var whole = added(SparseTally(upload, step, usual_piece_seconds), given, _ => false)
  var cut = added(SparseTally(upload, step, piece_seconds - 1), given, at => is_cut[at])
  verdicts = whole.finish().list
  expect cut.finish().list == verdicts

  samples = plain_fill(given, step)
  for set, verdict in verdicts {
    expected = plain_verdict(upload.sets[set], samples, upload.limit, schedule.end)
    expect verdict.period == expected.period
    expect verdict.ending is :too_far(_, _) or verdict.ending == expected.ending
    for k in 0..4 {
      expect figures(verdict)[k].is_near(figures(expected)[k], 1e-6)
    }
  }
}

test "only the seconds that a set may need are filled" {
  given = List.filled_by(1000, at => Sample {
    second: at * 3600,
    position: vec3(geostationary, 3.0, 0.0),
    doubt: none,
  })

  upload = hovering_upload(Period { start: 0, end: 3_600_000 }, [1_000_001, 2_000_000], heights: 2)
  var tally = added(SparseTally(upload, 3600, 10), given, at => at % 100 == 0)
  expect tally.finish().list.all(verdict => verdict.ending is :too_far(_, some(_)))
  expect tally.pieces == 2 and tally.run.size() == 1000
}

test "a track with no positions is refused, but one that no set needs isn't" {
  var tally = SparseTally(hovering_upload(Period { start: 50, end: 60 }, [50], heights: 1), 2, 10)
  expect tally.finish() fails BadInput { line: none, .. }

  tally =
    added(tally, [Sample { second: 0, position: vec3(0.0, 0.0, 0.0), doubt: none }], _ => true)
  expect tally.finish().list[0].ending == :no_position
}
