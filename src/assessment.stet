// Judges a whole upload against the track.
import parallel
import ./coverage { Stretch, divide }
import ./track { Track }
import ./upload { Upload }
import ./usable { Verdict, judge, passes }

// There's a verdict for each of the upload's sets, in the same order.
pub data Assessment { verdicts: List<Verdict>, stretches: List<Stretch> }

pub fn assess(upload: Upload, track: Track) -> Assessment {
  claim every second: Int {
    result.stretches.count(stretch => stretch.period.has(second))
      == if upload.schedule.has(second) { 1 } else { 0 }
  }

  // Nobody is told to broadcast a set at a second that wasn't checked, or that failed its check.
  claim every stretch in result.stretches {
    if stretch.set is some(set) {
      (every second in stretch.period.start..stretch.period.end { track.seconds.has(second) })
        and every at in 0..track.size() {
          if stretch.period.has(track.seconds[at]) {
            passes(upload.sets[set], track, at, upload.limit)
          }
        }
    }
  }

  verdicts = parallel.map(upload.sets, set => judge(set, track, upload.limit, upload.schedule.end))
  Assessment {
    stretches: divide(upload.schedule, verdicts.map(verdict => verdict.period)),
    verdicts,
  }
}

pub fn Assessment.gaps(self) -> Int { @stretches.count(stretch => stretch.set is none) }

pub fn Assessment.unusable_sets(self) -> Int {
  @verdicts.count(verdict => verdict.period.is_empty())
}

// A set that's never usable fails the upload even if others cover for it, as it mustn't be sent.
pub fn Assessment.is_pass(self) -> Bool { @gaps() == 0 and @unusable_sets() == 0 }
