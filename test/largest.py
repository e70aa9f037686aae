#!/usr/bin/env -S python3 -B
"""Follows sets over their whole reach: 60 days of track, which is about 250 MB."""
import math
import os
import pathlib

from hovering import GEOSTATIONARY, hovering
from program import run

REACH = 30 * 86400
LAST = 2 * REACH + 1
SETS = 24

# The spot is 30 degrees east, so that every coordinate has digits to read.
sets = "".join(hovering(f"s{number}", number, epoch=REACH, node=30) for number in range(SETS))
pathlib.Path("upload").write_text(f"schedule 0 {LAST}\nlimit 2\n{sets}")
spot = "%.4f %.4f -0.2500" % (GEOSTATIONARY * math.cos(math.pi / 6), GEOSTATIONARY * math.sin(math.pi / 6))
with open("track", "w") as track:
    track.writelines(f"{second} {spot}\n" for second in range(LAST + 1))

outcome = run("upload track")
assert (outcome.code, outcome.stderr) == (1, ""), outcome
assert outcome.stdout.count("largest errors: 0.250 m (up 0.000, forward 0.000, sideways 0.250)") == SETS
assert outcome.stdout.endswith(
    "  covered   0 to 5184000 (1440:00:01) by s0\n"
    "  uncovered 5184001 to 5184001 (0:00:01)\n\n"
    "FAIL: 5184001 s covered, 1 s uncovered, 1 gap, 0 unusable sets\n"
), outcome.stdout

# The report is the same however the track arrives.
os.mkfifo("fifo")
for before, arguments in [
    ("", "upload - < track"),
    ("cat track |", "upload -"),
    ("cat track > fifo &", "upload fifo"),
    ("STET_CORES=1", "upload track"),
]:
    other = run(arguments, before)
    assert other == outcome, (before, arguments, other)

# A mistake at the far end is still reported with its line.
with open("track", "a") as track:
    track.write("7 0 0 0\n")
outcome = run("upload track")
message = f"orbitcheck: track: line {LAST + 2}: second 7 isn't after the one before it\n"
assert outcome == (2, "", message), outcome
