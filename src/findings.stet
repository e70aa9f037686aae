// Judges some of an upload's sets against one part of the track, whatever came before that part.
import parallel
import ./rules { margin_holds }
import ./seconds { Period }
import ./track { Track }
import ./upload { Upload }
import ./usable { Verdict, judge }

// The verdict is right for set number `set`, followed from where the track's span begins.
pub spec fn is_finding(verdict: Verdict, upload: Upload, set: Size, track: Track) -> Bool {
  set < upload.sets.size
    and track.span() is some(span)
    and verdict.period.start == max(Int(upload.sets[set].start), span.start)
    and verdict.period.end <= upload.schedule.end
    and upload.terms(set)
      .is_right(verdict, track.samples(), margin_holds(upload.sets[set], upload.limit, track))
}

// There's a verdict for each of `sets`, which are positions in the upload.
pub type Findings {
  pub readonly upload: Frozen<Upload>,
  pub readonly sets: List<Size>,
  pub readonly verdicts: List<Verdict>,
  pub readonly span: Period?,
  pub readonly track: ProofOnly<Track>,
}
  claim @span == @track.span() and @verdicts.size == @sets.size
  claim every k, set in @sets { is_finding(@verdicts[k], @upload, set, @track) }
  claim every k, set in @sets {
    every j in 0..k {
      if @sets[j] == set { @verdicts[j].period == @verdicts[k].period }
    }
  }

// The seconds to solve that make it worth calling on idle cores, which a short track leaves.
pub const usual_work_to_share = 1_000_000

pub fn Findings.new(
  take upload: Frozen<Upload>,
  take sets: List<Size>,
  track: Track,
  work_to_share: Int = usual_work_to_share,
) -> Findings {
  claim identical(result.upload, upload) and result.sets == sets and identical(result.track, track)

  verdicts = if sets.size * track.size() < work_to_share {
    sets.map(set => finding_for(upload, set, track))
  } else {
    parallel.map(sets, set => finding_for(upload, set, track))
  }

  Findings { upload, sets, verdicts, span: track.span(), track: proof_only(track) }
}

// They're findings on this upload's sets, too.
pub spec fn Findings.are_for(self, upload: Upload) -> Bool {
  @verdicts.size == @sets.size
    and every k, set in @sets { is_finding(@verdicts[k], upload, set, @track) }
}

// Compares all that these verdicts depend on.
pub fn Findings.match_upload(self, upload: Upload) -> Bool {
  claim if result { @are_for(upload) }

  upload.limit.bits() == @upload.limit.bits()
    and upload.schedule == @upload.schedule
    and upload.sets.size == @upload.sets.size
    and @sets.all(set => upload.sets[set].is_same(@upload.sets[set]))
}

fn finding_for(upload: Upload, set: Size, track: Track) -> Verdict {
  claim is_finding(result, upload, set, track)

  span = track.span() else panic("no set is judged against a part that has no positions")
  judge(upload.sets[set], track, upload.limit, upload.schedule.end, span.start)
}
