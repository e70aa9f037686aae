// These tests change the files of the real main, at every moment of its run on a simulated machine.
import sim
import server/scenarios { CommandResult, run_command, write_file }
import ./hovering { hovering, track_line }
import ./main { passing_report, passing_upload, refused, short_track, with_tool }

// These put the lines on either side of them in different parts.
const comments = "#{"-".repeat(98)}\n".repeat(2700)

// Seconds 0 to 2, with these sideways offsets, each in a part of its own.
fn spread_track(offsets: [Int; 3]) -> Text {
  List.filled_by(3, second => track_line(second, sideways: F64(offsets[second]))).join(comments)
}

fn refused_as_changed(name: Str) -> CommandResult {
  refused("{name}: \"{name}\": it has changed since it was read")
}

fn must_work(step: fn() fails io.Error) {
  step() catch e { expect "{e}" == "no error" }
}

// Runs the command once for each of its file operations, and calls `disturb` just before that one.
// Returns the outcomes in order, without repeats in a row.
//
// The files are `age` old, since two changes within a tick of the disk's clock get the same time.
fn disturbed_runs(
  command: Str,
  track: Str,
  disturb: concurrent fn(),
  age: Duration = 1s,
) -> List<CommandResult> {
  var outcomes = List<CommandResult>()
  loop {
    for name in ["upload", "track", "other"] { must_work(() => io.remove("./{name}")) }
    write_file("upload", passing_upload)
    write_file("track", track)
    scenarios.wait(age)
    (outcome, disturbed) =
      sim.pause_at_file_operation(outcomes.size + 1, 1m, () => run_command(command), _ => disturb())

    if disturbed is none {
      expect outcome == run_command(command)  // The run ended first, so nothing was left out.
      break
    }

    outcomes.push(outcome)
  }

  outcomes.dedup()
  outcomes
}

test "two tracks that fail don't pass when one is copied over the other during the run"
    with scenarios {
  with_tool(() => {
    (before, after) = (spread_track([0, 0, 9]), spread_track([9, 0, 0]))
    outcomes =
      disturbed_runs("STET_CORES=1 upload track", before, () => write_file("track", after), age: 0s)
    for outcome in outcomes {
      expect not outcome.stdout.contains("PASS") and outcome.exit_code != 0
    }
  })
}

test "a report is about one version of a file, however and whenever it's overwritten"
    with scenarios {
  set_time_limit(120s)
  long = spread_track([0, 0, 9])
  (track, name, after) = each([
    (long, "track", spread_track([9, 0, 0])),
    (long, "track", spread_track([1, 1, 1]) + "3 0 0 0\n"),
    (long, "track", "# a new first line\n" + long),
    (long, "track", long + "3 0 0"),
    (long, "track", short_track),
    (long, "track", ""),
    (short_track, "track", spread_track([9, 0, 0])),
    (short_track, "upload", "schedule 0 1\nlimit 0.25\n" + hovering("later", 1, 100)),
  ])
  command = "STET_CORES={each(1, 2)} upload track"
  refusal = refused_as_changed(name)
  with_tool(() => {
    write_file("track", track)
    on_old = run_command(command)
    write_file(name, after)
    on_new = run_command(command)

    outcomes = disturbed_runs(command, track, () => write_file(name, after), age: 0s)
    for outcome in outcomes { expect [on_old, on_new, refusal].has(outcome) }
  })
}

test "a sparse track that's overwritten during the run is refused" with scenarios {
  (before, after) = ("{track_line(0)}{comments}2 0 0 0\n", "0 0 0 0\n{comments}{track_line(2)}")
  command = "STET_CORES={each(1, 2)} --step 2 upload track"
  with_tool(() => {
    write_file("track", before)
    on_old = run_command(command)
    write_file("track", after)
    on_new = run_command(command)

    // The last few operations are on the upload, once the track has been judged.
    expect disturbed_runs(command, before, () => write_file("track", after))
      == [on_new, refused_as_changed("track"), on_old]
  })
}

// These change what the system records about a file, but not its bytes.
type Touch = replace | move | remove | link | protect

fn Touch.apply(self, path: Path) {
  must_work(() => match self {
    :replace => io.save(path, "x\n")
    :move => io.rename(path, "other")
    :remove => io.remove(path)
    :link => file_details.make_hard_link(path, "other")
    :protect => file_details.chmod(path, 0o400)
  })
}

fn write_keeping_time(path: Path, contents: Str) {
  must_work(() => {
    before = file_details.metadata(path, true) else panic("it's there")
    io.open_to_write(path).write_at(0, contents)
    file_details.set_times(path, before.modified, before.accessed)
  })
}

test "a write that keeps a file's size and time is refused, whenever it comes" with scenarios {
  set_time_limit(120s)
  track = spread_track([0, 0, 9])
  (name, after) = each([
    ("track", spread_track([9, 0, 0])),
    ("upload", passing_upload.replace("limit 2", "limit 1")),
  ])
  command = "STET_CORES={each(1, 2)} upload track"
  refusal = refused_as_changed(name)
  with_tool(() => {
    write_file("track", track)
    on_old = run_command(command)
    write_file(name, after)
    on_new = run_command(command)

    // The write comes before the file is read, during the run, or after the last look at it.
    expect disturbed_runs(command, track, () => write_keeping_time("./{name}", after))
      == [on_new, refusal, on_old]
  })
}

test "a rename or a chmod doesn't hide a write" with scenarios {
  set_time_limit(120s)
  (before, after) = (spread_track([0, 0, 9]), spread_track([9, 0, 0]))
  touch = each(Touch.all)
  with_tool(() => {
    versions = [before, after].map(version => run_command("upload -", input: version))
    outcomes = disturbed_runs("STET_CORES=1 upload track", before, () => {
      write_keeping_time("track", after)
      touch.apply("track")
    })

    expect outcomes.has(refused_as_changed("track"))
    for outcome in outcomes {
      expect versions.has(outcome) or (outcome.exit_code, outcome.stdout) == (2, "")
    }
  })
}

test "a file that's renamed, replaced or removed is judged as it was opened" with scenarios {
  set_time_limit(120s)
  (name, touch) = (each("upload", "track"), each(Touch.all))
  with_tool(() => {
    touch.apply("./{name}")
    var expected: List<CommandResult> = [
      run_command("upload track"),
      CommandResult { stdout: passing_report },
    ]
    expected.dedup()
    expect disturbed_runs("upload track", short_track, () => touch.apply("./{name}")) == expected
  })
}

test "a file that's open for writing is refused, by any of its names" with scenarios {
  name = each("upload", "track")
  command = "upload track".replace(name, each(name, "soft", "hard"))
  with_tool(() => must_work(() => {
    file_details.make_symlink(system.any_path(name), "soft")
    file_details.make_hard_link("./{name}", "hard")
    writer = io.open_to_write("./{name}")
    expect run_command(command) == refused("{name}: a program has it open for writing")
    writer.close()
    expect run_command(command) == CommandResult { stdout: passing_report }
  }))
}
