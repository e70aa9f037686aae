// These tests run the real main on a simulated machine. Those on files that change are in
// src/input_file.tests.
import server/scenarios { CommandResult, run_command, start_command, write_file }
import ./hovering { hovering, track_line }

pub const short_track = track_line(0)
  + track_line(1, forward: 0.5)
  + track_line(2, up: 1, sideways: -0.25)
  + track_line(3, up: 3, forward: -4.0, sideways: 12.0)
  + track_line(4, up: 5)
  + track_line(5, up: 5)
  + track_line(7, up: 5)
  + track_line(8, up: 5, sideways: 1.9995)

pub const passing_upload = "schedule 0 2\nlimit 2\n" + hovering("low", 0, 0)

pub const passing_report = """
  Sets, with a limit of 2 m
    low: usable 0 to 2 (0:00:03)
      largest errors: 1.031 m (up 1.000, forward 0.500, sideways 0.250)
      the schedule ends

  Schedule, 0 to 2 (0:00:03)
    covered   0 to 2 (0:00:03) by low

  PASS: 3 s covered, 0 s uncovered, 0 gaps, 0 unusable sets

  """

pub fn with_tool(scene: fn()) {
  scenarios.run(
    main,
    autostart: false,
    files: [("upload", passing_upload), ("track", short_track)],
    scene,
  )
}

test "an upload that covers its schedule passes, with the track in a file or a pipe"
    with scenarios {
  with_tool(() => {
    expect run_command("upload track") == CommandResult { stdout: passing_report }
    expect run_command("upload -", input: short_track) == CommandResult { stdout: passing_report }
  })
}

test "the report gives each set's period and each gap" with scenarios {
  expected = """
    Sets, with a limit of 2 m
      low: usable 0 to 2 (0:00:03)
        largest errors: 1.031 m (up 1.000, forward 0.500, sideways 0.250)
        over the limit at 3: 13.000 m (up -3.000, forward 4.000, sideways -12.000)
      high: usable 4 to 5 (0:00:02)
        largest errors: 0.000 m (up 0.000, forward 0.000, sideways 0.000)
        the track has no position at 6
      edge: not usable
        within 0.001 m of the limit at 8: 2.000 m (up 0.000, forward 0.000, sideways -2.000)

    Schedule, 0 to 3666 (1:01:07)
      covered   0 to 2 (0:00:03) by low
      uncovered 3 to 3 (0:00:01)
      covered   4 to 5 (0:00:02) by high
      uncovered 6 to 3666 (1:01:01)

    FAIL: 5 s covered, 3662 s uncovered, 2 gaps, 1 unusable set

    """
  with_tool(() => {
    sets = hovering("low", 0, 0) + hovering("high", 4, 5) + hovering("edge", 8, 5)
    write_file("upload", "schedule 0 3666\nlimit 2\n{sets}")
    expect run_command("upload track") == CommandResult { exit_code: 1, stdout: expected }
  })
}

test "an unusable set fails the upload, even with no gap" with scenarios {
  with_tool(() => {
    write_file("upload", passing_upload + hovering("wrong", 1, 100))
    outcome = run_command("upload track")
    expect outcome.exit_code == 1
    expect outcome.stdout.ends_with("FAIL: 3 s covered, 0 s uncovered, 0 gaps, 1 unusable set\n")
  })
}

// This is one of the owner's cases. Its line would be longer than all of test/cases.jsonl.
test "a thousand unusable sets are counted without a comma" with scenarios {
  keys = "start 0\nepoch 0\nsemi_major_axis 7e6\neccentricity 0\n"
    + "inclination 0\nnode 0\nperigee 0\nmean_anomaly 0\n"
  sets = List.filled_by(1000, at => "set s{at}\n{keys}").join("")
  verdicts = List.filled_by(1000, at => "  s{at}: not usable\n    the track has no position at 0\n")
  expected = "Sets, with a limit of 2 m\n{verdicts.join("")}\n"
    + "Schedule, 0 to 1199 (0:20:00)\n  uncovered 0 to 1199 (0:20:00)\n\n"
    + "FAIL: 0 s covered, 1200 s uncovered, 1 gap, 1000 unusable sets\n"
  track = "1 7000000 0 0\n"
  with_tool(() => {
    write_file("upload", "schedule 0 1199\nlimit 2\n{sets}")
    write_file("track", track)
    outcome = run_command("upload track")
    expect outcome == CommandResult { exit_code: 1, stdout: expected }
    expect run_command("upload -", input: track) == outcome
  })
}

test "a script can read each of the last line's figures, whatever its size" with scenarios {
  (gaps, unusable, wait) = each([(1, 0, 1), (2, 1, 999), (999, 1001, 1), (1001, 999, 2500)])

  // Each position is covered by a set of its own, and is followed by a gap of `wait` seconds.
  starts = List.filled_by(gaps, at => at * (wait + 1))
  sets = starts.map(start => hovering("good{start}", start, 0, epoch: start))
    + List.filled_by(unusable, at => hovering("bad{at}", 0, 100))
  with_tool(() => {
    write_file("upload", "schedule 0 {gaps * (wait + 1) - 1}\nlimit 2\n{sets.join("")}")
    write_file("track", starts.map(start => track_line(start)).join(""))
    report = run_command("upload track").stdout
    last_line = report.lines().last() else panic("there's a report")
    expect last_line.words().filter_map(word => word.parse_digits(10))
      == [gaps, gaps * wait, gaps, unusable]
  })
}

test "a set expires 30 days after its epoch" with scenarios {
  with_tool(() => {
    write_file("upload", "schedule 2592000 2592001\nlimit 2\n" + hovering("old", 2_592_000, 0))
    report = run_command("upload -", input: track_line(2_592_000) + track_line(2_592_001)).stdout
    expect report.contains("old: usable 2592000 to 2592000 (0:00:01)\n")
    expect report.contains("2592001 is more than 30 days after the epoch\n")
  })
}

pub fn refused(message: Str) -> CommandResult {
  CommandResult { exit_code: 2, stderr: "orbitcheck: {message}\n" }
}

test "bad input gets a message and no report" with scenarios {
  with_tool(() => {
    expect run_command("x track") == refused("upload: \"x\": no such file or folder")
    expect run_command("upload x") == refused("track: \"x\": no such file or folder")
    expect run_command("track upload") == refused("upload: line 1: expected schedule, limit or set")
    expect run_command("upload -", input: "") == refused("track: the track has no positions")
    expect run_command("upload -", input: short_track + "9 1 2\n")
      == refused("track: line 9: expected SECOND X Y Z")
    expect run_command("upload").exit_code == 2
    expect run_command("--help").stdout.contains("usage")
  })
}

test "a step is a whole number from 2 to 3600" with scenarios {
  with_tool(() => {
    for step in ["1", "0", "-2", "3601", "2.5", "5m", "x", "", "99999999999999999999"] {
      outcome = run_command("--step={step} upload track")
      expect (outcome.exit_code, outcome.stdout) == (2, "") and outcome.stderr.contains("--step")
    }

    for step in [2, 3600] {
      track = List.filled_by(10, at => track_line(at * step, forward: 0.5)).join("")
      outcome = run_command("--step {step} upload -", input: track)
      expect outcome.exit_code == 0
      expect outcome.stdout.contains(
        "sideways 0.000)\n    largest doubt: 0.000 m\n    the schedule"
      )
      expect run_command("--step {step} upload track")
        == refused("track: line 2: second 1 is less than {step} s after the one before it")
    }
  })
}

test "a frame is a whole number from 1 to 3600" with scenarios {
  with_tool(() => {
    for frame in ["0", "-30", "3601", "2.5", "30s", "x", "", "99999999999999999999"] {
      outcome = run_command("--frame={frame} upload track")
      expect (outcome.exit_code, outcome.stdout) == (2, "") and outcome.stderr.contains("--frame")
    }

    for frame in [1, 3600] {
      expect run_command("--frame {frame} upload track") == CommandResult { stdout: passing_report }
    }
  })
}

test "a frame changes only the handovers, and never puts a set on the air early" with scenarios {
  // The satellite climbs a meter a second, so each set lasts until it's 3 m too low.
  track = List.filled_by(12, second => track_line(second, up: second)).join("")
  sets = hovering("a", 0, 2) + hovering("b", 3, 5) + hovering("c", 7, 9)
  with_tool(() => {
    write_file("upload", "schedule 0 11\nlimit 2.5\n{sets}")
    write_file("track", track)
    unmoved = run_command("upload track")
    before = "0 to 4 (0:00:05) by a\n  covered   5 to 7 (0:00:03) by b\n  covered   8 to 11"
    expect unmoved.exit_code == 0 and unmoved.stdout.contains(before)
    expect run_command("--frame 1 upload track") == unmoved

    // The frame in which c takes over begins at 6, before c starts.
    after = "0 to 2 (0:00:03) by a\n  covered   3 to 7 (0:00:05) by b\n  covered   8 to 11"
    flagged = "by c\n    takes over in mid-frame: needs a start no later than 6\n"
    expect run_command("--frame 3 upload track")
      == CommandResult { stdout: unmoved.stdout.replace(before, after).replace("by c\n", flagged) }
  })
}

test "a report that nobody received isn't a pass" with scenarios {
  with_tool(() => {
    process = start_command("upload track")
    process.close_output()
    expect process.wait_for_exit(1m) == 3
  })
}
