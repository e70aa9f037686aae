// Builds up the sets' verdicts from the parts of the track, which may be finished in any order. It
// knows nothing of the track's file, which src/dense.stet and src/sparse.stet check.
import ./findings { Findings }
import ./seconds { Period, Second }
import ./track { Track }
import ./upload { Upload }
import ./verdicts { Verdicts, is_apart }

// The seconds that a part spans, the sets to judge against it, and what came of that.
type Pending { span: Period?, sets: List<Size>, findings: Findings? = none }

// Its findings, if they're in, are the ones that were asked for.
spec fn Pending.is_answered_rightly(self, upload: Upload) -> Bool {
  if @findings is some(found) {
    found.span == @span and found.sets == @sets and found.are_for(upload)
  } else {
    true
  }
}

// The findings show that the set isn't usable to the end of their part.
spec fn ends(findings: Findings, set: Size) -> Bool {
  findings.span is some(span)
    and any k, each in findings.sets { each == set and findings.verdicts[k].period.end < span.end }
}

pub type Tally {
  verdicts: Verdicts,
  last_parts: List<Int?>,  // For each set, the number of a part that it's known not to get past.
  waiting: List<Size>,     // The sets that no part has reached. The last of them starts first.
  open: List<Size> = [],   // The others that may still grow.
  joined: Int = 0,
  pending: Map<Int, Pending> = Map(),  // The parts that haven't been joined, by their numbers.
}
  claim @last_parts.size == @verdicts.list.size
  claim @verdicts.parts.size == @joined
  claim every number, _ in @pending { @joined <= number }
  claim every _, next in @pending { next.is_answered_rightly(@verdicts.upload) }
  claim is_latest_first(@waiting, @verdicts.upload)
  // No set that could still grow is lost from the lists, or left out of a part.
  claim every set in 0..@last_parts.size {
    @waiting.has(set) or @open.has(set) or @verdicts.has_ended(set)
  }
  claim every number, next in @pending { has_all_sets(next, number, @verdicts, @last_parts) }
  claim every set, last in @last_parts {
    if last is some(number) {
      @verdicts.has_ended(set)
        or (@pending.get(number) is some(next)
          and next.findings is some(found)
          and ends(found, set))
    }
  }
  // The verdicts stay about the same upload, and no part that was added is dropped or changed.
  claim every method {
    identical(@verdicts.upload, old @verdicts.upload) and keeps_tracks(old self, self)
  }

// The positions that were added as this part, whether or not they've been joined yet.
spec fn Tally.track(self, number: Int) -> Track? {
  if 0 <= number < @verdicts.parts.size { return @verdicts.parts[number] }
  if @pending.get(number) is some(next) and next.findings is some(found) {
    found.track
  } else {
    none
  }
}

spec fn keeps_tracks(before: Tally, after: Tally) -> Bool {
  every number: Int {
    before.track(number) is none or identical(after.track(number), before.track(number))
  }
}

spec fn is_latest_first(sets: [Size], upload: Upload) -> Bool {
  (every set in sets { set < upload.sets.size }) and every k in 0..sets.size {
    every j in 0..k { upload.sets[sets[k]].start <= upload.sets[sets[j]].start }
  }
}

// The part is to be judged against every set that could be usable in it.
spec fn has_all_sets(next: Pending, number: Int, verdicts: Verdicts, last_parts: [Int?]) -> Bool {
  every set, last in last_parts {
    if next.span is some(span) {
      next.sets.has(set)
        or verdicts.has_ended(set)
        or is_apart(verdicts.upload, set, span)
        or (last is some(earlier) and earlier < number)
    }
  }
}

pub fn Tally.new(take upload: Frozen<Upload>) -> Tally {
  var waiting: List<Size> = List.filled_by(upload.sets.size, set => set)
  prove every set in 0..upload.sets.size { waiting[set] == set }
  waiting.sort_by_int(set => -upload.sets[set].start)
  Tally { last_parts: List.filled(upload.sets.size, none), waiting, verdicts: Verdicts(upload) }
}

// Returns a second before which no more parts can add to a verdict, or none if no more can at all.
pub fn Tally.first_needed(self) -> Second? {
  claim every set in 0..@verdicts.list.size {
    @verdicts.has_ended(set)
      or (result is some(first) and first <= @verdicts.upload.sets[set].start)
  }

  if not @open.is_empty() { return 0 }
  @verdicts.upload.sets[try @waiting.last()].start
}

// Takes note of a part's span, where the first part has the number 0. Returns the sets to judge
// against it. Some may turn out to have failed in an earlier part.
pub fn Tally.begin(edit self, number: Int, part_span: Period?) -> List<Size> {
  require number >= @joined, not @pending.has(number)

  var sets = List<Size>()
  if part_span is some(span) {
    upload = @verdicts.upload
    open_sets(edit @waiting, edit @open, upload, span.end)
    sets = @open.filter(set => {
      upload.sets[set].start < span.end
        and span.start < upload.sets[set].stop(upload.schedule.end)
        and number <= (@last_parts[set] else number)
    })
  }

  @pending[number] = Pending { span: part_span, sets }
  sets
}

// Moves the sets that start before `end` from `waiting` to `open`.
fn open_sets(edit waiting: List<Size>, edit open: List<Size>, upload: Upload, end: Int) {
  proved require is_latest_first(waiting, upload)

  claim is_latest_first(waiting, upload)
  claim every set in waiting { end <= upload.sets[set].start }
  claim every set in old waiting + old open { waiting.has(set) or open.has(set) }

  while waiting.last() is some(next) and upload.sets[next].start < end {
    open.push(next)
    _ = waiting.pop()
  }
}

// Adds the findings that `begin` asked for, and joins the parts that were waiting for them.
pub fn Tally.add(edit self, number: Int, take findings: Findings) {
  claim @track(number) is some(track) and identical(track, findings.track)

  spec added = findings.track
  @record(number, findings)
  loop {
    invariant @track(number) is some(track) and identical(track, added)

    if not @join_next() { break }
  }
}

// A proof can't tell what comes back through the lock that cores share, so this is checked.
fn Tally.is_expecting(self, number: Int, findings: Findings) -> Bool {
  asked = @pending.get(number) else return false
  asked.findings is none
    and findings.span == asked.span
    and findings.sets == asked.sets
    and findings.match_upload(@verdicts.upload)
}

fn Tally.record(edit self, number: Int, take findings: Findings) {
  claim @track(number) is some(track) and identical(track, findings.track)

  if not @is_expecting(number, findings) {
    panic("a part's findings are the ones that were asked for")
  }

  note_ends(edit @last_parts, number, findings)
  @pending[number].findings = findings
}

fn note_ends(edit last_parts: List<Int?>, number: Int, findings: Findings) {
  claim last_parts.size == (old last_parts).size
  claim every set, last in last_parts {
    last == (old last_parts)[set]
      or (last == number and number <= ((old last_parts)[set] else number) and ends(findings, set))
  }

  span = findings.span else return
  for k, set in findings.sets {
    if findings.verdicts[k].period.end < span.end {
      last_parts[set] = min(last_parts[set] else number, number)
    }
  }
}

// Returns false if the next part's findings aren't in yet.
fn Tally.join_next(edit self) -> Bool {
  next = @pending.get(@joined) else return false
  findings = next.findings else return false
  if next.span is some(span) and span.start < @verdicts.reached {
    panic("a track that's out of order is refused before its parts are joined")
  }

  @verdicts.join(findings)
  _ = @pending.swap_remove(@joined)
  @joined += 1
  @open.retain(set => @verdicts.reached <= @verdicts.list[set].period.end)
  true
}

// Returns the verdicts, once every part that was begun has been added.
pub fn Tally.finish(self) -> Verdicts {
  claim identical(result, @verdicts)
  claim every number: Int { @track(number) is none or 0 <= number < result.parts.size }

  if not @pending.is_empty() { panic("a part of the track was never added") }
  @verdicts
}
