// orbitcheck [--step N] [--frame N] UPLOAD TRACK
//
// Reads the two files and prints the report.
import cli
import io
import system
import ./assessment { assess, deserves_pass }
import ./input_file { with_one_version }
import ./report
import ./seconds { Frame, Step }
import ./survey { survey }
import ./upload
import ./words { BadInput }

// Compares proposed orbit sets with a precise track, and reports how long each can be broadcast.
// Exits with 0 if every set is usable and there's no gap, 1 if not, and 2 for bad input.
data Options {
  upload: cli.File,       // the schedule, the error limit and the sets
  track: cli.FileOrDash,  // a line "SECOND X Y Z" for each second, or - for standard input
  step: Step?,            // the track has a position every N seconds, so fill in the rest
  frame: Frame = 1,       // move each handover back to the start of its N-second message frame
}

Options is cli.Cli {
  upload as "UPLOAD", track as "TRACK", step as "--step N", frame as "--frame N"
}

type Refusal { message: Text }

// Runs `read`, and says which input was at fault if it fails.
fn load<T>(input_name: Str, read: fn() -> T fails BadInput | io.Error | Refusal) -> T {
  read() catch failure {
    reason = match failure {
      BadInput(bad) => if bad.line is some(line) {
        "line {line}: {bad.message}"
      } else {
        bad.message
      }
      io.Error(error) => "{error}"
      Refusal(refusal) => fail refusal  // It's about another input, which it already names.
    }

    fail Refusal { message: "{input_name}: {reason}" }
  }
}

fn refuse(refusal: Refusal) -> u8 {
  io.report(2, "orbitcheck: {system.unquoted_line(refusal.message)}")
}

fn main() -> u8 {
  // Once the track has been judged, the exit code says whether the upload passes, or else that the
  // report is incomplete, or that the upload's file has changed.
  claim every survey returned verdicts {
    if report.write returned _ {
      result == if deserves_pass(verdicts) { 0 } else { 1 }
    } else {
      result == if input_file.InputFile.confirm failed _ { 2 } else { 3 }
    }
  }

  claim if io.write_stdout failed _ { result == 3 }

  // Nothing else exits with 0 or 1, apart from --help.
  claim result == 2 or survey returned _ or cli.read<Options> failed _

  // Rule 6: input that's refused gets no report.
  claim before survey(judged, _, _, _) {
    last upload.parse returned parsed and identical(judged.value, parsed)
  }

  claim before report.write(assessment, _, _) {
    last survey returned verdicts and identical(assessment.verdicts, verdicts)
  }

  claim before report.write(assessment, _, _) {
    last cli.read<Options> returned given and assessment.frame == given.frame
  }

  // Rule 8: the upload's file is looked at again once the track has been judged.
  claim after survey returned _ { input_file.InputFile.confirm called }
  claim before report.write(_, _, _) { input_file.InputFile.confirm never failed _ }

  options = cli.read<Options>("orbitcheck") catch e { return cli.report(e) }
  verdicts = load(
    "upload",
    () => with_one_version(
      options.upload.path(),
      file => Frozen.of(upload.parse(file.read_all())),
      proposal => load("track", () => survey(proposal, options.track.path(), options.step)),
    ),
  ) catch e {
    return refuse(e)
  }

  assessment = assess(verdicts, options.frame)
  shows_doubt = options.step is not none
  report.write(assessment, shows_doubt, piece => io.write_stdout(piece)) catch e {
    return io.report(3, "orbitcheck: the report is incomplete: {e}")
  }

  if assessment.is_pass() { 0 } else { 1 }
}
