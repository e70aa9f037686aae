// Why joining a part's findings keeps every verdict right.
part of verdicts

// The verdict says that the track has no position at a second where it has one.
spec fn is_waiting(verdict: Verdict, parts: [Track]) -> Bool {
  opaque

  verdict.ending is :no_position and has_second(whole(parts), verdict.period.end)
}

// The verdict is right, except that it may be waiting.
spec fn is_sound(terms: Terms, verdict: Verdict, samples: [Sample], is_margin_kept: Bool) -> Bool {
  opaque

  has_positions(verdict.period, samples)
    and verdict.largest.is_sizes()
    and is_largest_doubt(verdict.largest_doubt, verdict.period, samples)
    and (if verdict.ending is :no_position {
      verdict.period.end < terms.stop()
    } else {
      terms.ends_rightly(verdict, samples)
    })
    and if is_margin_kept {
      terms.all_pass(verdict.period, samples)
        and terms.are_largest(verdict.largest, verdict.period, samples)
    } else {
      true
    }
}

spec fn is_growing(verdict: Verdict, upload: Upload, set: Size, parts: [Track]) -> Bool {
  set < upload.sets.size
    and verdict.period.start == upload.sets[set].start
    and verdict.period.end <= upload.schedule.end
    and is_sound(upload.terms(set), verdict, whole(parts), margin_holds_on(upload, set, parts))
}

proof fn whole_grows(earlier: [Track], track: Track) {
  claim identical(whole(earlier + [track]), whole(earlier) + track.samples())
}

proof fn period_is_reached(period: Period, samples: [Sample], reached: Int) {
  require has_positions(period, samples), every sample in samples { sample.second < reached }

  claim period.end <= max(Int(period.start), reached)
}

proof fn verdict_carries_over(
  verdict: Verdict,
  upload: Upload,
  set: Size,
  earlier: [Track],
  track: Track,
  reached: Int,
) {
  require is_verdict(verdict, upload, set, earlier)
  require every sample in whole(earlier) { sample.second < reached }
  require every sample in track.samples() { reached <= sample.second }

  claim is_growing(verdict, upload, set, earlier + [track])
  claim verdict.period.end <= max(Int(verdict.period.start), reached)
  claim if is_waiting(verdict, earlier + [track]) {
    track.span() is some(span) and span.has(verdict.period.end) and not is_apart(upload, set, span)
  }

  whole_grows(earlier, track)
  period_is_reached(verdict.period, whole(earlier), reached)
}

// Two sound periods that touch make a sound one.
proof fn touching_join(
  terms: Terms,
  first: Verdict,
  second: Verdict,
  samples: [Sample],
  is_kept: Bool,
) {
  require is_sound(terms, first, samples, is_kept), is_sound(terms, second, samples, is_kept)

  claim is_sound(terms, extended(first, second), samples, is_kept)

  both = extended(first, second)
  if first.ending is :no_position and first.period.end == second.period.start {
    prove is_larger_of(both.largest, first.largest, second.largest)
    if is_kept { prove terms.are_largest(both.largest, both.period, samples) }
  }
}

proof fn finding_extends(
  verdict: Verdict,
  finding: Verdict,
  upload: Upload,
  set: Size,
  earlier: [Track],
  track: Track,
  reached: Int,
) {
  (parts, both) = (earlier + [track], extended(verdict, finding))

  require is_growing(verdict, upload, set, parts), is_finding(finding, upload, set, track)
  require every sample in whole(earlier) { sample.second < reached }
  require track.span() is some(span) and reached <= span.start
  require not is_waiting(verdict, parts) or verdict.period.end == finding.period.start

  claim is_growing(both, upload, set, parts)
  claim not is_waiting(both, parts)
  claim both.period.end
    == if is_waiting(verdict, parts) { finding.period.end } else { verdict.period.end }

  (terms, is_kept) = (upload.terms(set), margin_holds_on(upload, set, parts))
  touching_join(terms, verdict, finding, whole(parts), is_kept)
}

proof fn done_growing(verdict: Verdict, upload: Upload, set: Size, parts: [Track]) {
  require is_growing(verdict, upload, set, parts), not is_waiting(verdict, parts)

  claim is_verdict(verdict, upload, set, parts)
}

proof fn is_no_longer(terms: Terms, a: Verdict, b: Verdict, samples: [Sample]) {
  require terms.is_right(a, samples, true), terms.is_right(b, samples, true)
  require a.period.start == b.period.start

  claim a.period.end <= b.period.end
  claim if a.period == b.period {
    every figure: Figure { a.largest.shown(figure) <= b.largest.shown(figure) }
  }

  prove every figure: Figure { b.largest.shown(figure) >= 0.0 } by {
    rounding_keeps_order(b.largest, b.largest, figure)
  }
}

proof fn only_one_is_right(terms: Terms, a: Verdict, b: Verdict, samples: [Sample]) {
  require terms.is_right(a, samples, true), terms.is_right(b, samples, true)
  require a.period.start == b.period.start, is_in_order(samples)

  claim a.period == b.period and identical(a.ending, b.ending)
  claim every figure: Figure { a.largest.shown(figure) == b.largest.shown(figure) }
  claim a.largest_doubt == b.largest_doubt

  is_no_longer(terms, a, b, samples)
  is_no_longer(terms, b, a, samples)
}
