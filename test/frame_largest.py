#!/usr/bin/env python3
"""Moves tens of thousands of handovers at the end of the clock, and checks them second by second."""
import os
import random
import re
import subprocess

LAST = 9_999_999_999
SECONDS = 190_000
FIRST = LAST - SECONDS + 1
ORBIT = "semi_major_axis 42164174.4178045\neccentricity 0\ninclination 0\nnode 0\nperigee 0\nmean_anomaly 0\n"

# A geostationary satellite climbs 10 cm a second, so a set lasts until it's 2 m too low, which is 40
# seconds at most. The track has some holes, and several sets may start together.
rng = random.Random(1)
with open("upload", "w") as upload:
    upload.write(f"schedule {FIRST} {LAST}\nlimit 2\n")
    for number in range(100_000):
        at = rng.randrange(SECONDS)
        upload.write(f"set s{number}\nstart {FIRST + at}\nepoch {FIRST + at}\n{ORBIT}")
        upload.write(f"radius_cos {at / 10 - 9500 + rng.uniform(-2.1, 2.1):.3f}\n")
with open("track", "w") as track:
    given = (at for at in range(SECONDS) if rng.random() > 0.002)
    track.writelines(f"{FIRST + at} {42164174.4178 + at / 10 - 9500:.4f} 0 0\n" for at in given)


def report(*options):
    """Returns the schedule's stretches, and all the rest of the result."""
    run = subprocess.run([os.environ["PROGRAM"], *options, "upload", "track"], text=True, capture_output=True)
    sets, schedule, summary = run.stdout.split("\n\n")
    found = re.findall(r"^  (?:un)?covered +(\d+) to (\d+) \S+(?: by (\S+))?$", schedule, re.M)
    stretches = [(int(first), int(last), name) for first, last, name in found]
    return stretches, (sets, summary, run.returncode, run.stderr)


def by_second(stretches):
    return [(second, name) for first, last, name in stretches for second in range(first, last + 1)]


unmoved, rest = report()
usable = {name: range(int(a), int(b) + 1) for name, a, b in re.findall(r"(\S+): usable (\d+) to (\d+)", rest[0])}
assert len(unmoved) > 20_000, len(unmoved)

for frame in [1, 6, 30, 3600]:
    expected = dict(by_second(unmoved))
    covered_from = FIRST
    for first, last, name in unmoved:
        earlier = max(first // frame * frame, covered_from)
        if not name:
            covered_from = last + 1
        elif earlier in usable[name]:
            expected.update((second, name) for second in range(earlier, first))

    moved, moved_rest = report("--frame", str(frame))
    assert moved_rest == rest, frame
    assert by_second(moved) == list(expected.items()), frame
    assert all(first <= last for first, last, _ in moved), frame
    assert all(second in usable[name] for second, name in by_second(moved) if name), frame
    assert (moved == unmoved) == (frame == 1), frame
