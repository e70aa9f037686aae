// Reads a track on every core, and judges an upload's sets against each part while it's in the
// cache.
import cores
import io
import ./dense { DenseTally }
import ./findings { Findings }
import ./input_file { Source, read_one_version }
import ./parts { Part, SplitFile, Stream }
import ./seconds { Step }
import ./sparse { SparseTally, usual_piece_seconds }
import ./track { Track }
import ./track_file { read_part }
import ./upload { Upload }
import ./verdicts { Verdicts }
import ./words { BadInput }

// A part's text and its positions fit in a core's second-level cache.
const usual_part_bytes = 256 << 10

// This only says how much room to start with.
const usual_line_bytes = 48

// What the cores share, unless the track is sparse.
type Shared { tally: DenseTally, parts_dealt: Int = 0, is_refused: Bool = false }

locked port Board = Shared { deal, begin, add, finish }

// Returns the number of a part that no core has taken, out of `count`.
fn Shared.deal(edit self, count: Int) -> Int? {
  if @is_refused or @parts_dealt >= count { return none }
  @parts_dealt += 1
  @parts_dealt - 1
}

fn Shared.begin(edit self, number: Int, take part: Part) -> List<Size> {
  @tally.begin(number, part)
}

fn Shared.add(edit self, number: Int, take findings: Findings) fails BadInput {
  @tally.add(number, findings) catch e {
    @is_refused = true
    fail e
  }
}

fn Shared.finish(self) -> Verdicts fails BadInput { @tally.finish() }

// `track` is only scratch space.
fn survey_part(upload: Frozen<Upload>, number: Int, text: [u8], edit track: Track) {
  sets = Board.begin(number, read_part(text, edit track))
  Board.add(number, Findings(upload, sets, track))
}

// Each core reads parts of the file for itself.
fn survey_file(upload: Frozen<Upload>, file: SplitFile) -> Verdicts {
  with Board = Shared { tally: DenseTally(upload) } {
    cores.each(min(cores.count(), file.count()), _ => {
      var buffer = file.new_buffer(), track = Track(file.part_bytes / usual_line_bytes)
      while Board.deal(file.count()) is some(number) {
        (start, end) = file.read(number, edit buffer)
        survey_part(upload, number, buffer[start..end], edit track)
      }
    })

    Board.finish()
  }
}

// The cores take turns to read the next part.
fn survey_stream(upload: Frozen<Upload>, take stream: Stream) -> Verdicts {
  with Board = Shared { tally: DenseTally(upload) } {
    // A fold is the only way that `cores` has to deal out a stream, but this one has nothing to add
    // up. A core has to ask the board which sets to judge, and leaves its findings there too.
    _ = cores.fold_stream(
      stream,
      Stream.next,
      :any_order,
      0,
      ((number, text)) => {
        var track = Track(text.size / usual_line_bytes)
        survey_part(upload, number, text, edit track)
      },
      (edit _, take _) => {},
    )

    Board.finish()
  }
}

// Filling needs the positions on both sides of a cut, so the parts are added in order. The fold
// only lets the cores read a few parts ahead.
fn survey_sparse(upload: Frozen<Upload>, take stream: Stream, step: Step) -> Verdicts {
  var (tally, _) = cores.fold_stream(
    stream,
    Stream.next,
    :in_order,
    SparseTally(upload, step, usual_piece_seconds),
    ((_, text)) => {
      var given = Track(text.size / usual_line_bytes)
      part = read_part(text, edit given, step)
      (part, given)
    },
    (edit so_far, take next) => so_far.add(next.0, next.1),
  )

  tally.finish()
}

// Chooses the track's route. Only a file that has several parts is worth splitting.
fn survey_source(
  upload: Frozen<Upload>,
  source: Source,
  step: Step?,
  part_bytes: Size,
) -> Verdicts {
  if step is some(seconds) {
    survey_sparse(upload, Stream { input: source.reader(), part_bytes }, seconds)
  } else if source is :file(file)
      and file.stat() is io.Stat { kind: :file, size, .. }
      and size > part_bytes {
    survey_file(upload, SplitFile { file, size, part_bytes })
  } else {
    survey_stream(upload, Stream { input: source.reader(), part_bytes })
  }
}

// The periods can only show some changes to a track, so it's the later verdicts that are reported.
fn have_same_periods(earlier: Verdicts, later: Verdicts) -> Bool {
  earlier.list.map(each => each.period) == later.list.map(each => each.period)
}

// Returns a verdict for each set. With no path, the track is standard input.
pub fn survey(
  upload: Frozen<Upload>,
  path: Path?,
  step: Step?,
  part_bytes: Size = usual_part_bytes,
) -> Verdicts {
  read_one_version(
    path,
    source => survey_source(upload, source, step, part_bytes),
    have_same_periods,
  )
}
