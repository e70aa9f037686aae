// Reads a track on every core, and judges an upload's sets against each part while it's in the
// cache.
import cores
import io
import ./findings { Findings }
import ./input_file { Source, read_one_version }
import ./parts { SplitFile, Stream }
import ./seconds { Step }
import ./sparse { SparseTally, usual_piece_seconds }
import ./tally { Tally }
import ./track { Track }
import ./track_file { Part, read_part }
import ./upload { Upload }
import ./verdicts { Verdicts }
import ./words { BadInput }

// A part's text and its positions fit in a core's second-level cache.
const usual_part_bytes = 256 << 10

// This only says how much room to start with.
const usual_line_bytes = 48

// What the cores share.
type Shared { tally: Tally, parts_dealt: Int = 0, is_refused: Bool = false }

locked port Board = Shared { deal, begin, add, finish }

// Returns the number of a part that no core has taken, out of `count`.
fn Shared.deal(edit self, count: Int) -> Int? {
  if @is_refused or @parts_dealt >= count { return none }
  @parts_dealt += 1
  @parts_dealt - 1
}

fn Shared.begin(edit self, number: Int, take part: Part) -> List<Size> {
  @tally.begin(number, part)
}

fn Shared.add(edit self, number: Int, take findings: Findings) fails BadInput {
  @tally.add(number, findings) catch e {
    @is_refused = true
    fail e
  }
}

fn Shared.finish(self) -> Verdicts fails BadInput { @tally.finish() }

// `track` is only scratch space.
fn survey_part(upload: Frozen<Upload>, number: Int, text: [u8], edit track: Track) {
  sets = Board.begin(number, read_part(text, edit track))
  Board.add(number, Findings(upload, sets, track))
}

fn survey_file(upload: Frozen<Upload>, file: SplitFile) -> Verdicts {
  with Board = Shared { tally: Tally(upload) } {
    cores.each(min(cores.count(), file.count()), _ => {
      var buffer = file.new_buffer(), track = Track(file.part_bytes / usual_line_bytes)
      while Board.deal(file.count()) is some(number) {
        (start, end) = file.read(number, edit buffer)
        survey_part(upload, number, buffer[start..end], edit track)
      }
    })

    Board.finish()
  }
}

fn survey_stream(upload: Frozen<Upload>, take stream: Stream, step: Step?) -> Verdicts {
  if step is some(seconds) { return survey_sparse(upload, stream, seconds) }
  with Board = Shared { tally: Tally(upload) } {
    _ = cores.fold_stream(
      stream,
      Stream.next,
      :any_order,
      0,
      ((number, text)) => {
        var track = Track(text.size / usual_line_bytes)
        survey_part(upload, number, text, edit track)
      },
      (edit _, take _) => {},
    )

    Board.finish()
  }
}

// Filling needs the positions on both sides of a cut, so the parts are added in order. The fold
// only lets the cores read a few parts ahead.
fn survey_sparse(upload: Frozen<Upload>, take stream: Stream, step: Step) -> Verdicts {
  var (tally, _) = cores.fold_stream(
    stream,
    Stream.next,
    :in_order,
    SparseTally(upload, step, usual_piece_seconds),
    ((_, text)) => {
      var given = Track(text.size / usual_line_bytes)
      part = read_part(text, edit given, step)
      (part, given)
    },
    (edit so_far, take next) => so_far.add(next.0, next.1),
  )

  tally.finish()
}

fn survey_source(
  upload: Frozen<Upload>,
  source: Source,
  step: Step?,
  part_bytes: Size,
) -> Verdicts {
  if step is none and source is :file(file) {
    stat = file.stat()
    if stat.kind is :file and stat.size > part_bytes {
      return survey_file(upload, SplitFile { file, size: stat.size, part_bytes })
    }
  }

  survey_stream(upload, Stream { input: source.reader(), part_bytes }, step)
}

// The periods can only show some changes to a track, so it's the later verdicts that are reported.
fn have_same_periods(earlier: Verdicts, later: Verdicts) -> Bool {
  earlier.list.map(each => each.period) == later.list.map(each => each.period)
}

// Returns a verdict for each set. With no path, the track is standard input.
pub fn survey(
  upload: Frozen<Upload>,
  path: Path?,
  step: Step?,
  part_bytes: Size = usual_part_bytes,
) -> Verdicts {
  read_one_version(
    path,
    source => survey_source(upload, source, step, part_bytes),
    have_same_periods,
  )
}
