// orbitcheck UPLOAD TRACK
//
// Reads the two files and prints the report. This is the only module that uses ports.
import cli
import io
import system
import ./assessment { assess }
import ./report
import ./track { Track }
import ./track_file { TrackReader }
import ./upload
import ./words { BadInput }

// Compares proposed orbit sets with a precise track, and reports how long each can be broadcast.
// Exits with 0 if every set is usable and there's no gap, 1 if not, and 2 for bad input.
data Options {
  upload: cli.File,       // the schedule, the error limit and the sets
  track: cli.FileOrDash,  // a line "SECOND X Y Z" for each second, or - for standard input
}

Options is cli.Cli { upload as "UPLOAD", track as "TRACK" }

// How much of the track's text is read at a time.
const batch_bytes = 4 << 20

fn read_track(path: Path?) -> Track {
  var input = io.reader_or_stdin(path), reader = TrackReader()
  loop {
    // What's left over is part of a line. Doubling it keeps a very long line from taking long.
    wanted = 2 * input.buffered().size + batch_bytes
    is_last = input.fill(wanted) < wanted
    used = reader.add(input.buffered())
    input.skip(used)
    if is_last { return reader.finish(input.buffered()) }
  }
}

type Refusal { message: Text }

// Runs `read`, and says which input was at fault if it fails.
fn load<T>(input_name: Str, read: fn() -> T fails BadInput | io.Error) -> T {
  read() catch failure {
    reason = match failure {
      BadInput(bad) => if bad.line is some(line) {
        "line {line}: {bad.message}"
      } else {
        bad.message
      }
      io.Error(error) => "{error}"
    }

    fail Refusal { message: "{input_name}: {reason}" }
  }
}

fn refuse(refusal: Refusal) -> u8 {
  io.report(2, "orbitcheck: {system.unquoted_line(refusal.message)}")
}

fn main() -> u8 {
  options = cli.read<Options>("orbitcheck") catch e { return cli.report(e) }
  proposal = load("upload", () => upload.parse(io.read(options.upload.path()))) catch e {
    return refuse(e)
  }

  track = load("track", () => read_track(options.track.path())) catch e { return refuse(e) }
  assessment = assess(proposal, track)
  io.write_stdout(report.write(proposal, assessment)) catch e {
    return io.report(3, "orbitcheck: the report is incomplete: {e}")
  }

  if assessment.is_pass() { 0 } else { 1 }
}
