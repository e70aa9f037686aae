#!/usr/bin/env python3
"""Follows sets over their whole reach: 60 days of track, which is about 250 MB."""
import os
import pathlib
import subprocess

REACH = 30 * 86400
LAST = 2 * REACH + 1
SETS = 24

# A geostationary satellite stays in one place, so its track is quick to write.
upload = f"schedule 0 {LAST}\nlimit 2\n"
for number in range(SETS):
    upload += f"set s{number}\nstart {number}\nepoch {REACH}\nsemi_major_axis 42164174.4178045\n"
    upload += "eccentricity 0\ninclination 0\nnode 30\nperigee 0\nmean_anomaly 0\n"
pathlib.Path("upload").write_text(upload)
with open("track", "w") as track:
    track.writelines(f"{second} 36515246.1754 21082087.2089 -0.2500\n" for second in range(LAST + 1))

run = subprocess.run([os.environ["PROGRAM"], "upload", "track"], text=True, capture_output=True)
assert (run.returncode, run.stderr) == (1, ""), run
assert run.stdout.count("largest errors: 0.250 m (up 0.000, forward 0.000, sideways 0.250)") == SETS
assert run.stdout.endswith(
    "  covered   0 to 5184000 (1440:00:01) by s0\n"
    "  uncovered 5184001 to 5184001 (0:00:01)\n\n"
    "FAIL: 5184001 s covered, 1 s uncovered, 1 gap, 0 unusable sets\n"
), run.stdout

# The report is the same however the track arrives.
os.mkfifo("fifo")
for command in [
    '"$PROGRAM" upload - < track',
    'cat track | "$PROGRAM" upload -',
    'cat track > fifo & "$PROGRAM" upload fifo',
    'STET_CORES=1 "$PROGRAM" upload track',
]:
    other = subprocess.run(command, shell=True, text=True, capture_output=True)
    assert (other.returncode, other.stdout, other.stderr) == (1, run.stdout, ""), other

# A mistake at the far end is still reported with its line.
with open("track", "a") as track:
    track.write("7 0 0 0\n")
run = subprocess.run([os.environ["PROGRAM"], "upload", "track"], text=True, capture_output=True)
message = f"orbitcheck: track: line {LAST + 2}: second 7 isn't after the one before it\n"
assert (run.returncode, run.stdout, run.stderr) == (2, "", message), run
