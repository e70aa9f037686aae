// Each set's verdict on the track so far, which grows by a part at a time.
part proofs/verdicts

import ./findings { Findings, is_finding }
import ./position_error { Figure, is_larger_of, no_error, rounding_keeps_order }
import ./rules { Terms, has_positions, has_second, is_largest_doubt, margin_holds }
import ./seconds { Boundary, Period }
import ./track { Sample, Track }
import ./upload { Upload }
import ./usable { Verdict }

// All of the parts' positions, one part after another.
pub spec fn whole(parts: [Track]) -> [Sample] { parts.flat_map(part => part.samples()) }

spec fn is_in_order(samples: [Sample]) -> Bool {
  every k in 0..samples.size {
    every j in 0..k { samples[j].second < samples[k].second }
  }
}

pub spec fn margin_holds_on(upload: Upload, set: Size, parts: [Track]) -> Bool {
  require set < upload.sets.size

  every part in parts { margin_holds(upload.sets[set], upload.limit, part) }
}

// The verdict is right for the upload's set number `set`, from its start, on all of these parts.
pub spec fn is_verdict(verdict: Verdict, upload: Upload, set: Size, parts: [Track]) -> Bool {
  set < upload.sets.size
    and verdict.period.start == upload.sets[set].start
    and verdict.period.end <= upload.schedule.end
    and upload.terms(set).is_right(verdict, whole(parts), margin_holds_on(upload, set, parts))
}

// `list` has a verdict for each of the upload's sets, as if the track ended with these parts. So
// those that can still grow end with `:no_position`. `reached` is the second after the last
// position.
pub type Verdicts {
  pub readonly upload: Frozen<Upload>,
  pub readonly list: List<Verdict>,
  pub readonly reached: Boundary = 0,
  pub readonly parts: ProofOnly<List<Track>> = proof_only([]),
}
  // Rules 1 and 2, and the largest errors, for the whole track.
  claim @list.size == @upload.sets.size
  claim every set, verdict in @list { is_verdict(verdict, @upload, set, @parts) }
  claim every sample in whole(@parts) { sample.second < @reached }
  claim is_in_order(whole(@parts))

pub fn Verdicts.new(take upload: Frozen<Upload>) -> Verdicts {
  claim identical(result.upload, upload) and result.reached == 0 and result.parts.size == 0

  list = upload.sets.map(set => Verdict {
    period: Period { start: set.start, end: set.start },
    ending: :no_position,
    largest: no_error,
    largest_doubt: 0.0,
  })

  Verdicts { upload, list }
}

// The set's period ended before the last position so far, so no later part can add to it.
pub spec fn Verdicts.has_ended(self, set: Int) -> Bool {
  0 <= set < @list.size and @list[set].period.end < @reached
}

// The span has no second that the set could be usable for, on any track.
pub spec fn is_apart(upload: Upload, set: Int, span: Period) -> Bool {
  0 <= set < upload.sets.size
    and (span.end <= upload.sets[set].start or upload.terms(set).stop() <= span.start)
}

// A finding only counts if its set was usable right up to where it begins.
fn extended(verdict: Verdict, finding: Verdict) -> Verdict {
  if verdict.ending is not :no_position or verdict.period.end != finding.period.start {
    return verdict
  }

  var largest = verdict.largest
  largest.widen(finding.largest)
  Verdict {
    period: Period { start: verdict.period.start, end: finding.period.end },
    ending: finding.ending,
    largest,
    largest_doubt: max(verdict.largest_doubt, finding.largest_doubt),
  }
}

// Adds the next part, given the findings of every set that it could add to.
pub fn Verdicts.join(edit self, findings: Findings) {
  proved require findings.are_for(@upload)
  proved require if findings.span is some(span) {
    @reached <= span.start and every set in 0..@list.size {
      findings.sets.has(set) or @has_ended(set) or is_apart(@upload, set, span)
    }
  }

  claim identical(@upload, old @upload) and identical(@parts, old @parts + [findings.track])
  claim @reached == if findings.span is some(span) { span.end } else { old @reached }
  claim every set in 0..@list.size {
    if (old self).has_ended(set) { @has_ended(set) }
  }

  claim every k, set in findings.sets {
    if findings.verdicts[k].period.end < @reached { @has_ended(set) }
  }

  spec (earlier, track, upload, before) = (@parts, findings.track, @upload, @list)
  spec parts = earlier + [track]
  spec reached = @reached
  prove every set, verdict in before {
    is_growing(verdict, upload, set, parts)
      and verdict.period.end <= max(Int(verdict.period.start), reached)
      and if is_waiting(verdict, parts) {
        track.span() is some(span)
          and span.has(verdict.period.end)
          and not is_apart(upload, set, span)
      } else {
        true
      }
  } by {
    verdict_carries_over(verdict, upload, set, earlier, track, reached)
  }

  for k, set in findings.sets {
    invariant every other, verdict in @list { is_growing(verdict, upload, other, parts) }
    invariant every other, verdict in @list {
      if is_waiting(verdict, parts) { is_waiting(before[other], parts) }
    }

    invariant every other, verdict in @list {
      if is_waiting(verdict, parts) or not is_waiting(before[other], parts) {
        verdict.period.end == before[other].period.end
      }
    }

    invariant every done in 0..k { not is_waiting(@list[findings.sets[done]], parts) }

    proof finding_extends(@list[set], findings.verdicts[k], upload, set, earlier, track, reached)
    @list[set] = extended(@list[set], findings.verdicts[k])
  }

  prove every set, verdict in @list { is_verdict(verdict, upload, set, parts) } by {
    done_growing(verdict, upload, set, parts)
  }

  @parts = proof_only(parts)
  if findings.span is some(span) { @reached = span.end }
}

// Rule 7: the rules allow only one verdict, as it's shown, and they speak only of the full solver.
// So it doesn't matter how the track was cut, or which blocks the estimator took.
pub proof fn cuts_change_nothing(one: Verdicts, other: Verdicts, set: Size) {
  require identical(one.upload, other.upload), identical(whole(one.parts), whole(other.parts))
  require set < one.list.size
  require margin_holds_on(one.upload, set, one.parts),
    margin_holds_on(other.upload, set, other.parts)

  (a, b) = (one.list[set], other.list[set])
  claim a.period == b.period and identical(a.ending, b.ending)
  claim every figure: Figure { a.largest.shown(figure) == b.largest.shown(figure) }
  claim a.largest_doubt == b.largest_doubt

  only_one_is_right(one.upload.terms(set), a, b, whole(one.parts))
}
