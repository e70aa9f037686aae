// A plain version of `judge`, which uses the full solver on one second after another. It measures
// errors by itself, so that a slip in src/full_solver.stet isn't in both.
import vectors { Vec3 }
import ./orbit { Orbit }
import ./position_error { PositionError }
import ./seconds { Period }
import ./track { Sample, Track }
import ./upload { OrbitSet }
import ./usable { Ending, Verdict }

fn plain_error(orbit: Orbit, age: Int, precise: Vec3<F64>) -> PositionError {
  fix = orbit.fix(F64(age))
  offset = fix.up * fix.radius - precise
  PositionError {
    distance: offset.length(),
    up: offset.dot(fix.up),
    forward: offset.dot(fix.sideways.cross(fix.up)),
    sideways: offset.dot(fix.sideways),
  }
}

pub fn plain_judge(set: OrbitSet, track: Track, limit: F64, schedule_end: Int) -> Verdict {
  samples = List.filled_by(track.size(), at => Sample {
    second: track.seconds[at],
    position: track.position(at),
    doubt: track.doubt(at),
  })

  plain_verdict(set, samples, limit, schedule_end)
}

pub fn plain_verdict(set: OrbitSet, samples: [Sample], limit: F64, schedule_end: Int) -> Verdict {
  orbit = Orbit(set.elements)
  var at = samples.count(sample => sample.second < set.start)
  var verdict = Verdict {
    period: Period { start: set.start, end: set.start },
    ending: :schedule_over,
    largest: PositionError { distance: 0.0, up: 0.0, forward: 0.0, sideways: 0.0 },
    largest_doubt: 0.0,
  }

  for second in set.start..schedule_end {
    if second - set.epoch > 30 * 86_400 { return Verdict { ..verdict, ending: :out_of_reach } }
    if samples.get(at)?.second != second { return Verdict { ..verdict, ending: :no_position } }
    found = plain_error(orbit, second - set.epoch, samples[at].position)
    doubt = samples[at].doubt
    if not (found.distance + (doubt else 0.0) <= limit - 0.001) {
      return Verdict { ..verdict, ending: :too_far(found, doubt) }
    }

    edit largest = verdict.largest
    largest.distance = max(largest.distance, found.distance)
    largest.up = max(largest.up, found.up.abs())
    largest.forward = max(largest.forward, found.forward.abs())
    largest.sideways = max(largest.sideways, found.sideways.abs())
    verdict.largest_doubt = max(verdict.largest_doubt, doubt else 0.0)
    verdict.period = Period { start: set.start, end: second + 1 }
    at += 1
  }

  verdict
}

// The whole verdict, with its largest errors rounded as the report rounds them.
pub fn as_shown(verdict: Verdict) -> (Period, Ending, List<Text>, F64) {
  largest = verdict.largest
  figures = [largest.distance, largest.up, largest.forward, largest.sideways]
  (verdict.period, verdict.ending, figures.map(figure => figure.to_fixed(3)), verdict.largest_doubt)
}
