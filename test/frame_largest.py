#!/usr/bin/env -S python3 -B
"""Moves tens of thousands of handovers at the end of the clock, and checks them second by second."""
import random
import re

from hovering import hovering, track_line
from program import run

LAST = 9_999_999_999
SECONDS = 190_000
FIRST = LAST - SECONDS + 1

# A geostationary satellite climbs 10 cm a second, so a set lasts until it's 2 m too low, which is 40
# seconds at most. The track has some holes, and several sets may start together.
rng = random.Random(1)
with open("upload", "w") as upload:
    upload.write(f"schedule {FIRST} {LAST}\nlimit 2\n")
    for number in range(100_000):
        at = rng.randrange(SECONDS)
        height = round(at / 10 - 9500 + rng.uniform(-2.1, 2.1), 3)
        upload.write(hovering(f"s{number}", FIRST + at, height, epoch=FIRST + at))
with open("track", "w") as track:
    given = (at for at in range(SECONDS) if rng.random() > 0.002)
    track.writelines(track_line(FIRST + at, up=at / 10 - 9500) for at in given)


def report(options=""):
    """Returns the schedule's stretches, the flags by their stretches' first seconds, and all the rest."""
    outcome = run(f"{options} upload track")
    sets, schedule, summary = outcome.stdout.split("\n\n")
    found = re.findall(r"^  (?:un)?covered +(\d+) to (\d+) \S+(?: by (\S+))?$", schedule, re.M)
    stretches = [(int(first), int(last), name) for first, last, name in found]
    flag = r"^  covered +(\d+) .*\n    takes over in mid-frame: needs a start no later than (\d+)$"
    flags = {int(first): int(needed) for first, needed in re.findall(flag, schedule, re.M)}
    assert schedule.count("\n") == len(stretches) + len(flags), options
    return stretches, flags, (sets, summary, outcome.code, outcome.stderr)


def by_second(stretches):
    return [(second, name) for first, last, name in stretches for second in range(first, last + 1)]


unmoved, flags, rest = report()
assert not flags
usable = {name: range(int(a), int(b) + 1) for name, a, b in re.findall(r"(\S+): usable (\d+) to (\d+)", rest[0])}
assert len(unmoved) > 20_000, len(unmoved)

for frame in [1, 6, 30, 3600]:
    expected = dict(by_second(unmoved))
    covered_from = FIRST
    for first, last, name in unmoved:
        earlier = max(first // frame * frame, covered_from)
        if not name:
            covered_from = last + 1
        elif earlier in usable[name]:
            expected.update((second, name) for second in range(earlier, first))

    moved, flags, moved_rest = report(f"--frame {frame}")
    assert moved_rest == rest, frame
    assert by_second(moved) == list(expected.items()), frame
    assert all(first <= last for first, last, _ in moved), frame
    assert all(second in usable[name] for second, name in by_second(moved) if name), frame
    assert (moved == unmoved) == (frame == 1), frame

    expected_flags, covered_from = {}, FIRST
    for (_, last, old), (first, _, new) in zip(moved, moved[1:]):
        if not old:
            covered_from = last + 1
        elif new and first % frame:
            expected_flags[first] = max(first // frame * frame, covered_from)
    assert flags == expected_flags and bool(flags) == (frame > 1), frame
