#!/usr/bin/env python3
"""Runs the README's example, and works out its report again with the plain solver."""
import math
import os
import pathlib
import re
import subprocess
import sys

sys.dont_write_bytecode = True
import reference

example = pathlib.Path(__file__).resolve().parent.parent / "example"
track_text = subprocess.check_output([sys.executable, example / "track.py"], text=True)
run = subprocess.run(
    [os.environ["PROGRAM"], example / "upload.txt", "-"], input=track_text, text=True, capture_output=True
)
assert (run.returncode, run.stderr) == (1, ""), run

track = [tuple(map(float, line.split()[1:])) for line in track_text.splitlines()[1:]]
is_covered = [False] * len(track)
for name, values in reference.read_sets((example / "upload.txt").read_text()).items():
    start = end = int(values["start"])
    while end < len(track) and math.dist(reference.position(values, end), track[end]) <= 1.999:
        is_covered[end] = True
        end += 1
    assert f"  {name}: usable {start} to {end - 1} (" in run.stdout, (name, end, run.stdout)

listed = []
for kind, first, last in re.findall(r"^  (covered|uncovered) +(\d+) to (\d+)", run.stdout, re.M):
    listed += [(second, kind == "covered") for second in range(int(first), int(last) + 1)]
assert listed == list(enumerate(is_covered)), run.stdout

# With frames, it gets the README's third schedule, and the rest of its report is the same.
command = [os.environ["PROGRAM"], "--frame", "30", example / "upload.txt", "-"]
framed = subprocess.run(command, input=track_text, text=True, capture_output=True)
assert (framed.returncode, framed.stderr) == (1, ""), framed
sets, schedule, summary = framed.stdout.split("\n\n")
assert [sets, summary] == run.stdout.split("\n\n")[::2], framed.stdout
assert f"```text\n{schedule}\n```" in (example.parent / "README.md").read_text(), schedule

# Given every 15 minutes, it gets the README's second report, and passes nothing that failed above.
sparse_text = "".join(track_text.splitlines(keepends=True)[1::900])
command = [os.environ["PROGRAM"], "--step", "900", example / "upload.txt", "-"]
run = subprocess.run(command, input=sparse_text, text=True, capture_output=True)
assert (run.returncode, run.stderr) == (1, ""), run
assert f"```text\n{run.stdout}```" in (example.parent / "README.md").read_text(), run.stdout
for first, last in re.findall(r"^  covered +(\d+) to (\d+)", run.stdout, re.M):
    assert all(is_covered[int(first) : int(last) + 1]), run.stdout
