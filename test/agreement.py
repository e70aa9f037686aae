#!/usr/bin/env -S python3 -B
"""Checks the built program's vector instructions against the plain solver, on extreme sets."""
import pathlib
import random
import re

import reference
from program import run

REACH = 30 * 86400
SETS = 800
SECONDS = 300  # This is more than a block, and doesn't fill its last vector.
RANGES = {"semi_major_axis": (6.5e6, 5e7), "eccentricity": (0, 0.5), "inclination": (0, 180)}
for bound, names in [
    (360, "node perigee mean_anomaly"),
    (20, "motion_offset node_rate inclination_rate"),
    (1e4, "radius_sin radius_cos"),
    (0.1, "latitude_sin latitude_cos inclination_sin inclination_cos"),
]:
    RANGES.update({name: (-bound, bound) for name in names.split()})

# Each set has its own stretch of the track. The lowest limit allows 1 mm.
rng = random.Random(1)
upload = [f"schedule {REACH} {REACH + SETS * SECONDS - 1}", "limit 0.002"]
track = []
for number in range(SETS):
    start = REACH + number * SECONDS
    age = rng.choice([-REACH, REACH - SECONDS, rng.randrange(-REACH, REACH - SECONDS)])
    values = {"start": start, "epoch": start - age}
    for name, (low, high) in RANGES.items():
        values[name] = rng.choice([low, high, rng.uniform(low, high), rng.uniform(low, high)])
    line = "{} {} {} {}\n"
    if number >= SETS // 2:
        # These suit the estimator, and their lines are short enough to be read in groups.
        for name in "latitude_sin latitude_cos inclination_sin inclination_cos inclination_rate".split():
            values[name] *= 0.03
        values["eccentricity"] *= rng.choice([1, 0.1, 0.01])
        line = "{} {:.5f} {:.4f} {:.6f}\n"
    upload += [f"set s{number}"] + [f"{name} {value}" for name, value in values.items()]
    for second in range(start, start + SECONDS):
        track.append(line.format(second, *reference.position(values, second)))

pathlib.Path("upload").write_text("\n".join(upload))
pathlib.Path("track").write_text("".join(track))
outcome = run("upload track")
assert (outcome.code, outcome.stderr) == (0, ""), outcome
assert re.findall(r"largest errors: (\S+) m", outcome.stdout) == ["0.000"] * SETS, outcome.stdout
