// Builds up each set's verdict from the parts of the track, which may be finished in any order.
import ./deviation { no_deviation }
import ./findings { Findings }
import ./seconds { Boundary, Period }
import ./track_file { FileCheck, Part }
import ./upload { Upload }
import ./usable { Verdict }

// `verdicts` are what they'd be if the track ended with the parts that have been joined. So those
// that can still grow end with `:no_position`.
pub type Tally {
  verdicts: List<Verdict>,
  stops: List<Boundary>,  // Each set is known not to be usable from this second on.
  waiting: List<Size>,    // The sets that no part has reached. The last of them starts first.
  open: List<Size> = [],  // The others that may still grow.
  check: FileCheck = FileCheck(),
  joined: Int = 0,
  early: Map<Int, (Part, Findings)> = Map(),  // The parts that wait for an earlier one.
}

pub fn Tally.new(upload: Upload) -> Tally {
  var waiting: List<Size> = List.filled_by(upload.sets.size, set => set)
  waiting.sort_by_int(set => -upload.sets[set].start)
  verdicts = upload.sets.map(set => Verdict {
    period: Period { start: set.start, end: set.start },
    ending: :no_position,
    largest: no_deviation,
  })

  Tally { verdicts, stops: upload.sets.map(set => set.stop(upload.schedule.end)), waiting }
}

// Returns the sets to judge against a part with this span, which hasn't been added yet. Some may
// turn out to have failed in an earlier part.
pub fn Tally.candidates(edit self, span: Period) -> List<Size> {
  while @waiting.last() is some(next) and @verdicts[next].period.start < span.end {
    @open.push(next)
    _ = @waiting.pop()
  }

  @open.filter(set => @verdicts[set].period.start < span.end and span.start < @stops[set])
}

// A finding only counts if its set was usable right up to where it begins.
fn Tally.join(edit self, next: Part, findings: Findings) {
  @check.add(next)
  @joined += 1
  for k, finding in findings.verdicts {
    edit verdict = @verdicts[findings.sets[k]]
    if verdict.ending is :no_position and verdict.period.end == finding.period.start {
      verdict.period = Period { start: verdict.period.start, end: finding.period.end }
      verdict.ending = finding.ending
      verdict.largest.widen(finding.largest)
    }
  }

  if next.span is some(span) { @open.retain(set => span.end <= @verdicts[set].period.end) }
}

// Adds a part, where the file's first has the number 0. This fails with the file's first mistake,
// once every part up to it has been added, and no part after that one is ever joined.
pub fn Tally.add(edit self, number: Int, take found: Part, take findings: Findings) {
  if found.span is some(span) {
    for k, finding in findings.verdicts {
      edit stop = @stops[findings.sets[k]]
      if finding.period.end < span.end { stop = min(stop, span.end) }
    }
  }

  @early[number] = (found, findings)
  while @early.swap_remove(@joined) is some(next) { @join(next.0, next.1) }
}

// Returns each set's verdict, once every part has been added.
pub fn Tally.finish(edit self) -> List<Verdict> {
  if not @early.is_empty() { panic("a part of the track was never added") }
  @check.finish()
  replace(edit @verdicts, [])
}
