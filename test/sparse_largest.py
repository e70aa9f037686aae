#!/usr/bin/env -S python3 -B
"""Fills tracks that are cut into many parts, and checks the reports with exact fractions."""
import math
import pathlib
import re
from fractions import Fraction

import reference
from hovering import hovering, track_line
from program import run

REACH = 30 * 86400
LAST_SECOND = 9_999_999_999

# These make the satellite wander around its spot, so that there's a curve to fill.
WANDERING = dict(eccentricity=0.001, inclination=1, node=30)


def report(step):
    """Returns the report, which must be the same however the track arrives."""
    outcomes = [
        run(f"--step {step} {arguments}", before)
        for before, arguments in [
            ("", "upload track"),
            ("", "upload - < track"),
            ('(echo "# This moves every cut."; cat track) |', "upload -"),
            ("STET_CORES=1", "upload track"),
        ]
    ]
    for outcome in outcomes:
        assert outcome == (1, outcomes[0].stdout, ""), outcome
    return outcomes[0].stdout


def polynomial(given, count, second):
    nearest = sorted(given, key=lambda time: abs(time - second))[:count]
    weights = [
        math.prod(Fraction(second - other, time - other) for other in nearest if other != time)
        for time in nearest
    ]
    return [sum(w * Fraction(given[time][axis]) for w, time in zip(weights, nearest)) for axis in range(3)]


# Each set drifts from the track at its own pace, so that they end all over it. Long comments make
# parts of about five positions.
STEP = 1800
upload = "schedule 0 199999\nlimit 2\n"
for number in range(40):
    start = 4801 * number
    days = (start + 1000 + 97 * number) / 86400
    upload += hovering(f"s{number}", start, **WANDERING, motion_offset=2.718e-6 / days)
truth = reference.read_sets(hovering("truth", **WANDERING))["truth"]
given = {t: ["%.3f" % x for x in reference.position(truth, t)] for t in range(0, 210000, STEP)}
pathlib.Path("upload").write_text(upload)
pathlib.Path("track").write_text("".join(f"{t} {' '.join(at)} #{'-' * 50000}\n" for t, at in given.items()))


def error_and_doubt(values, second):
    filled = polynomial(given, 10, second)
    doubt = math.dist(filled, polynomial(given, 8, second))
    return math.dist(reference.position(values, second), filled), doubt


sets = reference.read_sets(upload)
ends = re.findall(r"  (s\d+): usable \d+ to (\d+) .*\n.*\n.*\n.* at \d+: (\S+) m .*, doubt (\S+) m", report(STEP))
assert len(ends) == len(sets), ends
for name, last, shown_error, shown_doubt in ends:
    assert sum(error_and_doubt(sets[name], int(last))) <= 1.999 + 1e-6, name
    error, doubt = error_and_doubt(sets[name], int(last) + 1)
    assert error + doubt > 1.999 - 1e-6, name
    assert abs(error - float(shown_error)) < 0.000501 and abs(doubt - float(shown_doubt)) < 0.000501, name

# The longest step has the whole clock of 317 years, and the shortest has a set's whole reach.
for step, first in [(3600, LAST_SECOND % 3600), (2, LAST_SECOND - 2 * REACH)]:
    start = LAST_SECOND - 2 * REACH
    only_set = hovering("s", start, epoch=start + REACH)
    pathlib.Path("upload").write_text(f"schedule 0 {LAST_SECOND}\nlimit 2\n{only_set}")
    with open("track", "w") as track:
        track.writelines(track_line(second, sideways=-0.25) for second in range(first, LAST_SECOND + 1, step))
    assert (
        f"  s: usable {start} to {LAST_SECOND} (1440:00:01)\n"
        "    largest errors: 0.250 m (up 0.000, forward 0.000, sideways 0.250)\n"
        "    largest doubt: 0.000 m\n"
        "    the schedule ends\n"
    ) in report(step)
