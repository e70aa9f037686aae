#!/usr/bin/env python3
"""Fills tracks that are cut into many parts, and checks the reports with exact fractions."""
import math
import pathlib
import re
import subprocess
import sys
from fractions import Fraction

sys.dont_write_bytecode = True
import reference

REACH = 30 * 86400
LAST_SECOND = 9_999_999_999
ORBIT = (
    "semi_major_axis 42164174.4\neccentricity 0.001\ninclination 1\nnode 30\nperigee 0\nmean_anomaly 0\n"
)


def report(step):
    """Returns the report, which must be the same however the track arrives."""
    runs = [
        subprocess.run(command % step, shell=True, text=True, capture_output=True)
        for command in [
            '"$PROGRAM" --step %d upload track',
            '"$PROGRAM" --step %d upload - < track',
            '(echo "# This moves every cut."; cat track) | "$PROGRAM" --step %d upload -',
            'STET_CORES=1 "$PROGRAM" --step %d upload track',
        ]
    ]
    for run in runs:
        assert (run.returncode, run.stdout, run.stderr) == (1, runs[0].stdout, ""), run
    return runs[0].stdout


def polynomial(given, count, second):
    nearest = sorted(given, key=lambda time: abs(time - second))[:count]
    weights = [
        math.prod(Fraction(second - other, time - other) for other in nearest if other != time)
        for time in nearest
    ]
    return [sum(w * Fraction(given[time][axis]) for w, time in zip(weights, nearest)) for axis in range(3)]


# Each set drifts from the track at its own pace, so that they end all over it. Long comments make
# parts of about five positions.
STEP = 1800
upload = "schedule 0 199999\nlimit 2\n"
for number in range(40):
    start = 4801 * number
    days = (start + 1000 + 97 * number) / 86400
    upload += f"set s{number}\nstart {start}\nepoch 0\n{ORBIT}motion_offset {2.718e-6 / days}\n"
truth = reference.read_sets(f"set truth\nepoch 0\n{ORBIT}")["truth"]
given = {t: ["%.3f" % x for x in reference.position(truth, t)] for t in range(0, 210000, STEP)}
pathlib.Path("upload").write_text(upload)
pathlib.Path("track").write_text("".join(f"{t} {' '.join(at)} #{'-' * 50000}\n" for t, at in given.items()))


def error_and_doubt(values, second):
    filled = polynomial(given, 10, second)
    doubt = math.dist(filled, polynomial(given, 8, second))
    return math.dist(reference.position(values, second), filled), doubt


sets = reference.read_sets(upload)
ends = re.findall(r"  (s\d+): usable \d+ to (\d+) .*\n.*\n.*\n.* at \d+: (\S+) m .*, doubt (\S+) m", report(STEP))
assert len(ends) == len(sets), ends
for name, last, shown_error, shown_doubt in ends:
    assert sum(error_and_doubt(sets[name], int(last))) <= 1.999 + 1e-6, name
    error, doubt = error_and_doubt(sets[name], int(last) + 1)
    assert error + doubt > 1.999 - 1e-6, name
    assert abs(error - float(shown_error)) < 0.000501 and abs(doubt - float(shown_doubt)) < 0.000501, name

# A geostationary satellite stays in one place, so its track is quick to write. The longest step has
# the whole clock of 317 years, and the shortest has a set's whole reach.
for step, first in [(3600, LAST_SECOND % 3600), (2, LAST_SECOND - 2 * REACH)]:
    start = LAST_SECOND - 2 * REACH
    pathlib.Path("upload").write_text(
        f"schedule 0 {LAST_SECOND}\nlimit 2\nset s\nstart {start}\nepoch {start + REACH}\n"
        "semi_major_axis 42164174.4178045\neccentricity 0\ninclination 0\nnode 0\nperigee 0\nmean_anomaly 0\n"
    )
    with open("track", "w") as track:
        track.writelines(f"{second} 42164174.4178 0 -0.25\n" for second in range(first, LAST_SECOND + 1, step))
    assert (
        f"  s: usable {start} to {LAST_SECOND} (1440:00:01)\n"
        "    largest errors: 0.250 m (up 0.000, forward 0.000, sideways 0.250)\n"
        "    largest doubt: 0.000 m\n"
        "    the schedule ends\n"
    ) in report(step)
