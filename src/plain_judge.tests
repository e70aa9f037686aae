// A plain version of `judge`, which uses the full solver on one second after another.
import ./deviation { deviation, no_deviation }
import ./orbit { Orbit }
import ./seconds { Period }
import ./track { Track }
import ./usable { Ending, OrbitSet, Verdict }

pub fn plain_judge(set: OrbitSet, track: Track, limit: F64, schedule_end: Int) -> Verdict {
  orbit = Orbit(set.elements)
  var at = track.seconds.count(second => second < set.start)
  var verdict = Verdict {
    period: Period { start: set.start, end: set.start },
    ending: :schedule_over,
    largest: no_deviation,
  }

  for second in set.start..schedule_end {
    if second - set.epoch > 30 * 86_400 { return Verdict { ..verdict, ending: :out_of_reach } }
    if track.seconds.get(at) != second { return Verdict { ..verdict, ending: :no_position } }
    found = deviation(orbit, second - set.epoch, track.position(at))
    if not (found.distance <= limit - 0.001) {
      return Verdict { ..verdict, ending: :too_far(found) }
    }

    verdict.largest.widen(found)
    verdict.period = Period { start: set.start, end: second + 1 }
    at += 1
  }

  verdict
}

// The whole verdict, with its largest errors rounded as the report rounds them.
pub fn as_shown(verdict: Verdict) -> (Period, Ending, List<Text>) {
  largest = verdict.largest
  figures = [largest.distance, largest.up, largest.forward, largest.sideways]
  (verdict.period, verdict.ending, figures.map(figure => figure.to_fixed(3)))
}
