// Builds up each set's verdict as the track goes by, a part at a time.
import ./deviation { no_deviation }
import ./seconds { Boundary, Period }
import ./track { Track }
import ./upload { Upload }
import ./usable { Verdict, judge }

// How the upload's set number `set` did in one part of the track, whatever came before that part.
pub data Finding { set: Size, verdict: Verdict }

// A set that may be usable from `start`, but is known not to be from `stop` on.
type Candidate { set: Size, start: Boundary, stop: Boundary }

// `verdicts` are what they'd be if the track ended with the parts that have been added. So those
// that can still grow end with `:no_position`.
pub type Tally {
  pub readonly verdicts: List<Verdict>,
  waiting: List<Candidate>,  // The last of these starts first.
  open: List<Candidate> = [],
}

pub fn Tally.new(upload: Upload) -> Tally {
  var waiting = List.filled_by(upload.sets.size, set => Candidate {
    set,
    start: upload.sets[set].start,
    stop: upload.sets[set].stop(upload.schedule.end),
  })

  waiting.sort_by_int(candidate => -candidate.start)
  verdicts = upload.sets.map(set => Verdict {
    period: Period { start: set.start, end: set.start },
    ending: :no_position,
    largest: no_deviation,
  })

  Tally { verdicts, waiting }
}

// Returns the sets to judge against a part with this span, which hasn't been added yet.
pub fn Tally.candidates(edit self, span: Period) -> List<Size> {
  while @waiting.last() is some(next) and next.start < span.end {
    @open.push(next)
    _ = @waiting.pop()
  }

  @open.filter_map(each => if each.start < span.end and span.start < each.stop {
    each.set
  } else {
    none
  })
}

// Judges those sets against a part's positions, which have that span.
pub fn findings_for(upload: Upload, sets: [Size], track: Track, span: Period) -> List<Finding> {
  sets.map(set => Finding {
    set,
    verdict: judge(upload.sets[set], track, upload.limit, upload.schedule.end, span.start),
  })
}

// Adds the next part. A finding only counts if its set was usable right up to where it begins.
pub fn Tally.add(edit self, span: Period, findings: [Finding]) {
  for finding in findings {
    edit verdict = @verdicts[finding.set]
    if verdict.ending is :no_position and verdict.period.end == finding.verdict.period.start {
      verdict.period = Period { start: verdict.period.start, end: finding.verdict.period.end }
      verdict.ending = finding.verdict.ending
      verdict.largest.widen(finding.verdict.largest)
    }
  }

  @open.retain(each => span.end <= @verdicts[each.set].period.end)
}
