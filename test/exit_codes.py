#!/usr/bin/env -S python3 -B
"""Checks the built program's exit codes."""
import pathlib

from hovering import hovering, track_line
from program import run

pathlib.Path("upload").write_text("schedule 0 1\nlimit 2\n" + hovering("a"))
pathlib.Path("track").write_text(track_line(0) + track_line(1))

passed = run("upload track")
assert passed.code == 0 and "PASS: 2 s covered" in passed.stdout, passed

failed = run("upload -", piped=track_line(0) + track_line(1, forward=3))
assert failed.code == 1 and "uncovered 1 to 1" in failed.stdout, failed

refused = run("upload missing")
assert refused.code == 2 and "no such file or folder" in refused.stderr, refused

helped = run("--help")
assert helped.code == 0 and "usage" in helped.stdout, helped
