// These tests run the real main on a simulated machine.
import file_details
import sim
import server/scenarios { CommandResult, run_command, start_command, write_file }
import ./hovering { hovering, track_line }

const short_track = track_line(0)
  + track_line(1, forward: 0.5)
  + track_line(2, up: 1, sideways: -0.25)
  + track_line(3, up: 3, forward: -4.0, sideways: 12.0)
  + track_line(4, up: 5)
  + track_line(5, up: 5)
  + track_line(7, up: 5)
  + track_line(8, up: 5, sideways: 1.9995)

const passing_upload = "schedule 0 2\nlimit 2\n" + hovering("low", 0, 0)

const passing_report = """
  Sets, with a limit of 2 m
    low: usable 0 to 2 (0:00:03)
      largest errors: 1.031 m (up 1.000, forward 0.500, sideways 0.250)
      the schedule ends

  Schedule, 0 to 2 (0:00:03)
    covered   0 to 2 (0:00:03) by low

  PASS: 3 s covered, 0 s uncovered, 0 gaps, 0 unusable sets

  """

fn with_tool(scene: fn()) {
  scenarios.run(
    main,
    autostart: false,
    files: [("upload", passing_upload), ("track", short_track)],
    scene,
  )
}

test "an upload that covers its schedule passes, with the track in a file or a pipe"
    with scenarios {
  with_tool(() => {
    expect run_command("upload track") == CommandResult { stdout: passing_report }
    expect run_command("upload -", input: short_track) == CommandResult { stdout: passing_report }
  })
}

test "the report gives each set's period and each gap" with scenarios {
  expected = """
    Sets, with a limit of 2 m
      low: usable 0 to 2 (0:00:03)
        largest errors: 1.031 m (up 1.000, forward 0.500, sideways 0.250)
        over the limit at 3: 13.000 m (up -3.000, forward 4.000, sideways -12.000)
      high: usable 4 to 5 (0:00:02)
        largest errors: 0.000 m (up 0.000, forward 0.000, sideways 0.000)
        the track has no position at 6
      edge: not usable
        within 0.001 m of the limit at 8: 2.000 m (up 0.000, forward 0.000, sideways -2.000)

    Schedule, 0 to 3666 (1:01:07)
      covered   0 to 2 (0:00:03) by low
      uncovered 3 to 3 (0:00:01)
      covered   4 to 5 (0:00:02) by high
      uncovered 6 to 3666 (1:01:01)

    FAIL: 5 s covered, 3662 s uncovered, 2 gaps, 1 unusable set

    """
  with_tool(() => {
    sets = hovering("low", 0, 0) + hovering("high", 4, 5) + hovering("edge", 8, 5)
    write_file("upload", "schedule 0 3666\nlimit 2\n{sets}")
    expect run_command("upload track") == CommandResult { exit_code: 1, stdout: expected }
  })
}

test "an unusable set fails the upload, even with no gap" with scenarios {
  with_tool(() => {
    write_file("upload", passing_upload + hovering("wrong", 1, 100))
    outcome = run_command("upload track")
    expect outcome.exit_code == 1
    expect outcome.stdout.ends_with("FAIL: 3 s covered, 0 s uncovered, 0 gaps, 1 unusable set\n")
  })
}

// This is one of the owner's cases. Its line would be longer than all of test/cases.jsonl.
test "a thousand unusable sets are counted without a comma" with scenarios {
  keys = "start 0\nepoch 0\nsemi_major_axis 7e6\neccentricity 0\n"
    + "inclination 0\nnode 0\nperigee 0\nmean_anomaly 0\n"
  sets = List.filled_by(1000, at => "set s{at}\n{keys}").join("")
  verdicts = List.filled_by(1000, at => "  s{at}: not usable\n    the track has no position at 0\n")
  expected = "Sets, with a limit of 2 m\n{verdicts.join("")}\n"
    + "Schedule, 0 to 1199 (0:20:00)\n  uncovered 0 to 1199 (0:20:00)\n\n"
    + "FAIL: 0 s covered, 1200 s uncovered, 1 gap, 1000 unusable sets\n"
  track = "1 7000000 0 0\n"
  with_tool(() => {
    write_file("upload", "schedule 0 1199\nlimit 2\n{sets}")
    write_file("track", track)
    outcome = run_command("upload track")
    expect outcome == CommandResult { exit_code: 1, stdout: expected }
    expect run_command("upload -", input: track) == outcome
  })
}

test "a script can read each of the last line's figures, whatever its size" with scenarios {
  (gaps, unusable, wait) = each([(1, 0, 1), (2, 1, 999), (999, 1001, 1), (1001, 999, 2500)])

  // Each position is covered by a set of its own, and is followed by a gap of `wait` seconds.
  starts = List.filled_by(gaps, at => at * (wait + 1))
  sets = starts.map(start => hovering("good{start}", start, 0, epoch: start))
    + List.filled_by(unusable, at => hovering("bad{at}", 0, 100))
  with_tool(() => {
    write_file("upload", "schedule 0 {gaps * (wait + 1) - 1}\nlimit 2\n{sets.join("")}")
    write_file("track", starts.map(start => track_line(start)).join(""))
    report = run_command("upload track").stdout
    last_line = report.lines().last() else panic("there's a report")
    expect last_line.words().filter_map(word => word.parse_digits(10))
      == [gaps, gaps * wait, gaps, unusable]
  })
}

test "a set expires 30 days after its epoch" with scenarios {
  with_tool(() => {
    write_file("upload", "schedule 2592000 2592001\nlimit 2\n" + hovering("old", 2_592_000, 0))
    report = run_command("upload -", input: track_line(2_592_000) + track_line(2_592_001)).stdout
    expect report.contains("old: usable 2592000 to 2592000 (0:00:01)\n")
    expect report.contains("2592001 is more than 30 days after the epoch\n")
  })
}

fn refused(message: Str) -> CommandResult {
  CommandResult { exit_code: 2, stderr: "orbitcheck: {message}\n" }
}

test "bad input gets a message and no report" with scenarios {
  with_tool(() => {
    expect run_command("x track") == refused("upload: \"x\": no such file or folder")
    expect run_command("upload x") == refused("track: \"x\": no such file or folder")
    expect run_command("track upload") == refused("upload: line 1: expected schedule, limit or set")
    expect run_command("upload -", input: "") == refused("track: the track has no positions")
    expect run_command("upload -", input: short_track + "9 1 2\n")
      == refused("track: line 9: expected SECOND X Y Z")
    expect run_command("upload").exit_code == 2
    expect run_command("--help").stdout.contains("usage")
  })
}

test "a step is a whole number from 2 to 3600" with scenarios {
  with_tool(() => {
    for step in ["1", "0", "-2", "3601", "2.5", "5m", "x", "", "99999999999999999999"] {
      outcome = run_command("--step={step} upload track")
      expect (outcome.exit_code, outcome.stdout) == (2, "") and outcome.stderr.contains("--step")
    }

    for step in [2, 3600] {
      track = List.filled_by(10, at => track_line(at * step, forward: 0.5)).join("")
      outcome = run_command("--step {step} upload -", input: track)
      expect outcome.exit_code == 0
      expect outcome.stdout.contains(
        "sideways 0.000)\n    largest doubt: 0.000 m\n    the schedule"
      )
      expect run_command("--step {step} upload track")
        == refused("track: line 2: second 1 is less than {step} s after the one before it")
    }
  })
}

test "a frame is a whole number from 1 to 3600" with scenarios {
  with_tool(() => {
    for frame in ["0", "-30", "3601", "2.5", "30s", "x", "", "99999999999999999999"] {
      outcome = run_command("--frame={frame} upload track")
      expect (outcome.exit_code, outcome.stdout) == (2, "") and outcome.stderr.contains("--frame")
    }

    for frame in [1, 3600] {
      expect run_command("--frame {frame} upload track") == CommandResult { stdout: passing_report }
    }
  })
}

test "a frame changes only the handovers, and never puts a set on the air early" with scenarios {
  // The satellite climbs a meter a second, so each set lasts until it's 3 m too low.
  track = List.filled_by(12, second => track_line(second, up: second)).join("")
  sets = hovering("a", 0, 2) + hovering("b", 3, 5) + hovering("c", 7, 9)
  with_tool(() => {
    write_file("upload", "schedule 0 11\nlimit 2.5\n{sets}")
    write_file("track", track)
    unmoved = run_command("upload track")
    before = "0 to 4 (0:00:05) by a\n  covered   5 to 7 (0:00:03) by b\n  covered   8 to 11"
    expect unmoved.exit_code == 0 and unmoved.stdout.contains(before)
    expect run_command("--frame 1 upload track") == unmoved

    // The frame in which c takes over begins at 6, before c starts.
    after = "0 to 2 (0:00:03) by a\n  covered   3 to 7 (0:00:05) by b\n  covered   8 to 11"
    flagged = "by c\n    takes over in mid-frame: needs a start no later than 6\n"
    expect run_command("--frame 3 upload track")
      == CommandResult { stdout: unmoved.stdout.replace(before, after).replace("by c\n", flagged) }
  })
}

test "a report that nobody received isn't a pass" with scenarios {
  with_tool(() => {
    process = start_command("upload track")
    process.close_output()
    expect process.wait_for_exit(1m) == 3
  })
}

// Seconds 0 to 2, with these sideways offsets. Comments put each in a part of its own.
fn spread_track(offsets: [Int; 3]) -> Text {
  comments = "#{"-".repeat(98)}\n".repeat(2700)
  List.filled_by(3, second => track_line(second, sideways: F64(offsets[second]))).join(comments)
}

test "two tracks that fail don't pass when one is copied over the other during the run"
    with scenarios {
  with_tool(() => {
    write_file("track", spread_track([0, 0, 9]))
    operation = each(1..=48)
    (outcome, copied) = sim.pause_at_file_operation(
      operation,
      1m,
      () => run_command("STET_CORES=1 upload track"),
      _ => write_file("track", spread_track([9, 0, 0])),
    )

    if operation == 48 { expect copied is none }  // So no operation was left out.
    expect not outcome.stdout.contains("PASS") and outcome.exit_code != 0
  })
}

test "a report is about one version of a file, however and whenever it's overwritten"
    with scenarios {
  set_time_limit(120s)
  long = spread_track([0, 0, 9])
  (name, before, after) = each([
    ("track", long, spread_track([9, 0, 0])),
    ("track", long, spread_track([1, 1, 1]) + "3 0 0 0\n"),
    ("track", long, "# a new first line\n" + long),
    ("track", long, long + "3 0 0"),
    ("track", long, short_track),
    ("track", long, ""),
    ("track", short_track, spread_track([9, 0, 0])),
    ("upload", passing_upload, "schedule 0 1\nlimit 0.25\n" + hovering("later", 1, 100)),
  ])
  command = "STET_CORES={each(1, 2)} upload track"
  refusal = refused("{name}: \"{name}\": it has changed since it was read")
  with_tool(() => {
    write_file(name, after)
    on_new = run_command(command)
    write_file(name, before)
    on_old = run_command(command)

    for operation in 1..=48 {
      write_file(name, before)
      (outcome, overwritten) = sim.pause_at_file_operation(
        operation,
        1m,
        () => run_command(command),
        _ => write_file(name, after),
      )

      if overwritten is none {
        expect outcome == on_old
        return
      }

      expect [on_old, on_new, refusal].has(outcome)
    }

    panic("a run has fewer file operations than that")
  })
}

test "a sparse track that's overwritten during the run is refused" with scenarios {
  comments = "#{"-".repeat(98)}\n".repeat(2700)
  (before, after) = ("{track_line(0)}{comments}2 0 0 0\n", "0 0 0 0\n{comments}{track_line(2)}")
  command = "STET_CORES={each(1, 2)} --step 2 upload track"
  with_tool(() => {
    write_file("track", before)
    on_old = run_command(command)
    write_file("track", after)
    on_new = run_command(command)

    // The last few operations are on the upload, once the track has been judged.
    expect disturbed_runs(command, before, () => write_file("track", after))
      == [on_new, refused("track: \"track\": it has changed since it was read"), on_old]
  })
}

fn must_work(step: fn() fails io.Error) {
  step() catch e { expect "{e}" == "no error" }
}

// Runs the command once for each of its file operations, and calls `disturb` just before that one.
// Returns the outcomes in order, without repeats in a row.
fn disturbed_runs(command: Str, track: Str, disturb: concurrent fn()) -> List<CommandResult> {
  var outcomes = List<CommandResult>()
  loop {
    for name in ["upload", "track", "other"] { must_work(() => io.remove("./{name}")) }
    write_file("upload", passing_upload)
    write_file("track", track)
    scenarios.wait(1s)  // Two changes within a tick of the disk's clock get the same time.
    (outcome, disturbed) =
      sim.pause_at_file_operation(outcomes.size + 1, 1m, () => run_command(command), _ => disturb())

    if disturbed is none { break }
    outcomes.push(outcome)
  }

  outcomes.dedup()
  outcomes
}

// These change what the system records about a file, but not its bytes.
type Touch = replace | move | remove | link | protect

fn Touch.apply(self, path: Path) {
  must_work(() => match self {
    :replace => io.save(path, "x\n")
    :move => io.rename(path, "other")
    :remove => io.remove(path)
    :link => file_details.make_hard_link(path, "other")
    :protect => file_details.chmod(path, 0o400)
  })
}

fn write_keeping_time(path: Path, contents: Str) {
  must_work(() => {
    before = file_details.metadata(path, true) else panic("it's there")
    io.open_to_write(path).write_at(0, contents)
    file_details.set_times(path, before.modified, before.accessed)
  })
}

test "a write that keeps a file's size and time is refused, whenever it comes" with scenarios {
  set_time_limit(120s)
  track = spread_track([0, 0, 9])
  (name, after) = each([
    ("track", spread_track([9, 0, 0])),
    ("upload", passing_upload.replace("limit 2", "limit 1")),
  ])
  command = "STET_CORES={each(1, 2)} upload track"
  refusal = refused("{name}: \"{name}\": it has changed since it was read")
  with_tool(() => {
    write_file("track", track)
    on_old = run_command(command)
    write_file(name, after)
    on_new = run_command(command)

    // The write comes before the file is read, during the run, or after the last look at it.
    expect disturbed_runs(command, track, () => write_keeping_time("./{name}", after))
      == [on_new, refusal, on_old]
  })
}

test "a rename or a chmod doesn't hide a write" with scenarios {
  set_time_limit(120s)
  (before, after) = (spread_track([0, 0, 9]), spread_track([9, 0, 0]))
  touch = each(Touch.all)
  with_tool(() => {
    versions = [before, after].map(version => run_command("upload -", input: version))
    outcomes = disturbed_runs("STET_CORES=1 upload track", before, () => {
      write_keeping_time("track", after)
      touch.apply("track")
    })

    expect outcomes.has(refused("track: \"track\": it has changed since it was read"))
    for outcome in outcomes {
      expect versions.has(outcome) or (outcome.exit_code, outcome.stdout) == (2, "")
    }
  })
}

test "a file that's renamed, replaced or removed is judged as it was opened" with scenarios {
  set_time_limit(120s)
  (name, touch) = (each("upload", "track"), each(Touch.all))
  with_tool(() => {
    touch.apply("./{name}")
    var expected: List<CommandResult> = [
      run_command("upload track"),
      CommandResult { stdout: passing_report },
    ]
    expected.dedup()
    expect disturbed_runs("upload track", short_track, () => touch.apply("./{name}")) == expected
  })
}

test "a file that's open for writing is refused, by any of its names" with scenarios {
  name = each("upload", "track")
  command = "upload track".replace(name, each(name, "soft", "hard"))
  with_tool(() => must_work(() => {
    file_details.make_symlink(system.any_path(name), "soft")
    file_details.make_hard_link("./{name}", "hard")
    writer = io.open_to_write("./{name}")
    expect run_command(command) == refused("{name}: a program has it open for writing")
    writer.close()
    expect run_command(command) == CommandResult { stdout: passing_report }
  }))
}
