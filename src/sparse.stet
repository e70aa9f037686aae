// Builds up the sets' verdicts from a track that's given every few seconds or minutes. Its runs are
// filled in pieces, each of which is one of the tally's parts. Seconds that no set could still be
// usable for are passed over, so that they cost nothing.
import parallel
import ./findings { Findings, usual_work_to_share }
import ./parts { Part }
import ./run { Run }
import ./seconds { Period, Step }
import ./tally { Tally }
import ./track { Track }
import ./track_file { FileCheck }
import ./upload { Upload }
import ./verdicts { Verdicts }

// A piece's positions fit in a core's second-level cache.
pub const usual_piece_seconds = 4096

// The cores share this many pieces at most.
const batch_pieces = 16

// A piece that the tally has begun, and the sets to judge against it.
type Piece { number: Int, period: Period, sets: List<Size> }

pub type SparseTally {
  upload: Frozen<Upload>,
  tally: Tally,
  check: FileCheck,
  run: Run,  // The one that the last position is in.
  piece_seconds: Size,
  pieces: Int = 0,
  next: Int = 0,    // Earlier seconds have been in a piece, or been passed over.
  streak: Int = 0,  // How many pieces there have been since a second was left out.
}

pub fn SparseTally.new(
  take upload: Frozen<Upload>,
  step: Step,
  piece_seconds: Size,
) -> SparseTally {
  SparseTally {
    tally: Tally(upload),
    upload,
    check: FileCheck(step),
    run: Run(step),
    piece_seconds,
  }
}

// Adds the file's next part, or fails with its mistake. `given` has the part's positions.
pub fn SparseTally.add(edit self, part: Part, given: Track) {
  @check.add(part)
  for at, second in given.seconds {
    if second != @run.second(@run.size()) {
      @judge_run(is_over: true)
      @run.restart(second)
    }

    @run.push(given.position(at))
  }

  @judge_run(is_over: false)
  @run.drop_earliest()
}

// Returns the verdicts, once every part has been added.
pub fn SparseTally.finish(edit self) -> Verdicts {
  @check.finish()
  @judge_run(is_over: true)
  @tally.finish()
}

// Judges the sets against as much of the run as can be filled by now.
fn SparseTally.judge_run(edit self, is_over: Bool) {
  loop {
    batch = @begin_batch(is_over)
    if batch.is_empty() { return }
    (upload, run) = (@upload, @run)
    found = parallel.map(batch, piece => Findings(upload, piece.sets, run.fill(piece.period)))
    for k, findings in take found { @tally.add(batch[k].number, findings) }
  }
}

// A batch is all filled even if every set ends in its first piece. So batches start small, and
// double while there's no break between them.
fn SparseTally.begin_batch(edit self, is_over: Bool) -> List<Piece> {
  var batch = List<Piece>(), work = 0
  while batch.size < batch_pieces and work < usual_work_to_share {
    first_needed = @tally.first_needed() else break
    period = @run.next_piece(max(@next, first_needed), @piece_seconds, is_over) else break
    @streak = if period.start == @next { @streak + 1 } else { 1 }
    sets = @tally.begin(@pieces, period)
    work += sets.size * period.size()
    batch.push(Piece { number: @pieces, period, sets })
    (@pieces, @next) = (@pieces + 1, period.end)
    if 2 * batch.size > @streak { break }
  }

  batch
}
