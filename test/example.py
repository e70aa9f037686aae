#!/usr/bin/env -S python3 -B
"""Runs the README's example, and works out its report again with the plain solver."""
import math
import pathlib
import re
import subprocess
import sys

import reference
from program import run

example = pathlib.Path(__file__).resolve().parent.parent / "example"
track_text = subprocess.check_output([sys.executable, example / "track.py"], text=True)
readme = (example.parent / "README.md").read_text()
upload_text = (example / "upload.txt").read_text()
pathlib.Path("upload").write_text(upload_text)


def report(options, track):
    outcome = run(f"{options} upload -", piped=track)
    assert (outcome.code, outcome.stderr) == (1, ""), outcome
    return outcome.stdout


plain = report("", track_text)
assert f"```text\n{plain}```" in readme, plain

track = [tuple(map(float, line.split()[1:])) for line in track_text.splitlines()[1:]]
is_covered = [False] * len(track)
for name, values in reference.read_sets(upload_text).items():
    start = end = int(values["start"])
    while end < len(track) and math.dist(reference.position(values, end), track[end]) <= 1.999:
        is_covered[end] = True
        end += 1
    assert f"  {name}: usable {start} to {end - 1} (" in plain, (name, end, plain)

listed = []
for kind, first, last in re.findall(r"^  (covered|uncovered) +(\d+) to (\d+)", plain, re.M):
    listed += [(second, kind == "covered") for second in range(int(first), int(last) + 1)]
assert listed == list(enumerate(is_covered)), plain

# With frames, it gets the README's third schedule, and the rest of its report is the same.
framed = report("--frame 30", track_text)
sets, schedule, summary = framed.split("\n\n")
assert [sets, summary] == plain.split("\n\n")[::2], framed
assert f"```text\n{schedule}\n```" in readme, schedule

# Given every 15 minutes, it gets the README's second report, and passes nothing that failed above.
sparse = report("--step 900", "".join(track_text.splitlines(keepends=True)[1::900]))
assert f"```text\n{sparse}```" in readme, sparse
for first, last in re.findall(r"^  covered +(\d+) to (\d+)", sparse, re.M):
    assert all(is_covered[int(first) : int(last) + 1]), sparse
