#!/usr/bin/env python3
"""Runs the owner's cases for --step. Their tracks are in tracks/, and most sets are the example's."""
import sys

sys.dont_write_bytecode = True
from cases import ALPHA, BRAVO, CHARLIE, check, track

LOW = (
    "epoch 4500\nsemi_major_axis 7200000.0\neccentricity 0.001\n"
    "inclination 50\nnode 10\nperigee 20\nmean_anomaly 30\n"
)

# The example, given every 15 minutes.
sets = [("alpha", 0, ALPHA), ("bravo", 14400, BRAVO), ("charlie", 30600, CHARLIE)]
check("--step 900", "0 43199", sets, track("every_900"), 1, """\
Sets, with a limit of 2 m
  alpha: usable 0 to 15212 (4:13:33)
    largest errors: 1.994 m (up 1.355, forward 1.419, sideways 0.354)
    largest doubt: 0.264 m
    may be over the limit at 15213: 1.996 m (up -1.357, forward -1.420, sideways -0.354), doubt 0.004 m
  bravo: usable 14400 to 30000 (4:20:01)
    largest errors: 1.990 m (up 0.981, forward 1.731, sideways 0.058)
    largest doubt: 0.014 m
    may be over the limit at 30001: 1.992 m (up -0.982, forward -1.733, sideways 0.039), doubt 0.008 m
  charlie: usable 30600 to 43199 (3:30:00)
    largest errors: 0.555 m (up 0.102, forward 0.544, sideways 0.103)
    largest doubt: 0.221 m
    the schedule ends

Schedule, 0 to 43199 (12:00:00)
  covered   0 to 15212 (4:13:33) by alpha
  covered   15213 to 30000 (4:06:28) by bravo
  uncovered 30001 to 30599 (0:09:59)
  covered   30600 to 43199 (3:30:00) by charlie

FAIL: 42601 s covered, 599 s uncovered, 1 gap, 0 unusable sets
""")

# A run that begins at any second and reaches outside the schedule, and sets that start at filled seconds.
sets = [("alpha", 14410, ALPHA), ("bravo", 15000, BRAVO)]
check("--step 300", "14410 20000", sets, track("every_300"), 0, """\
Sets, with a limit of 2 m
  alpha: usable 14410 to 15214 (0:13:25)
    largest errors: 1.998 m (up 1.358, forward 1.422, sideways 0.355)
    largest doubt: 0.000 m
    may be over the limit at 15215: 1.999 m (up -1.359, forward -1.423, sideways -0.355), doubt 0.000 m
  bravo: usable 15000 to 20000 (1:23:21)
    largest errors: 0.168 m (up 0.071, forward 0.163, sideways 0.026)
    largest doubt: 0.000 m
    the schedule ends

Schedule, 14410 to 20000 (1:33:11)
  covered   14410 to 15214 (0:13:25) by alpha
  covered   15215 to 20000 (1:19:46) by bravo

PASS: 5591 s covered, 0 s uncovered, 0 gaps, 0 unusable sets
""")

# Runs of eleven, ten and nine positions, with holes between them.
sets = [("a", 5000, ALPHA), ("b", 6500, ALPHA), ("c", 7050, ALPHA), ("d", 13500, ALPHA)]
check("--step 600", "5000 14000", sets, track("holes_600"), 1, """\
Sets, with a limit of 2 m
  a: usable 5000 to 6000 (0:16:41)
    largest errors: 0.100 m (up 0.043, forward 0.094, sideways 0.017)
    largest doubt: 0.011 m
    the track has no position at 6001
  b: not usable
    the track has no position at 6500
  c: usable 7050 to 12450 (1:30:01)
    largest errors: 0.273 m (up 0.130, forward 0.244, sideways 0.030)
    largest doubt: 0.011 m
    the track has no position at 12451
  d: usable 13500 to 13500 (0:00:01)
    largest errors: 0.068 m (up 0.012, forward 0.064, sideways 0.021)
    largest doubt: 0.000 m
    the track has no position at 13501

Schedule, 5000 to 14000 (2:30:01)
  covered   5000 to 6000 (0:16:41) by a
  uncovered 6001 to 7049 (0:17:29)
  covered   7050 to 12450 (1:30:01) by c
  uncovered 12451 to 13499 (0:17:29)
  covered   13500 to 13500 (0:00:01) by d
  uncovered 13501 to 14000 (0:08:20)

FAIL: 6403 s covered, 2598 s uncovered, 3 gaps, 1 unusable set
""")

# A low orbit turns too far in a step for the guess to be any good.
check("--step 900", "4500 5399", [("low", 4500, LOW)], track("low_900"), 1, """\
Sets, with a limit of 2 m
  low: usable 4500 to 4500 (0:00:01)
    largest errors: 0.000 m (up 0.000, forward 0.000, sideways 0.000)
    largest doubt: 0.000 m
    may be over the limit at 4501: 2.081 m (up 1.493, forward 0.974, sideways 1.075), doubt 8.651 m

Schedule, 4500 to 5399 (0:15:00)
  covered   4500 to 4500 (0:00:01) by low
  uncovered 4501 to 5399 (0:14:59)

FAIL: 1 s covered, 899 s uncovered, 1 gap, 0 unusable sets
""")

# A given second and a filled one that are both over the limit.
sets = [("given", 27000, ALPHA), ("filled", 27450, ALPHA), ("bravo", 27000, BRAVO)]
check("--step 900", "27000 28799", sets, track("every_900", 20, 41), 1, """\
Sets, with a limit of 2 m
  given: not usable
    over the limit at 27000: 117.020 m (up -94.551, forward 61.744, sideways 30.684)
  filled: not usable
    over the limit at 27450: 126.753 m (up -97.873, forward 71.144, sideways 37.759), doubt 0.009 m
  bravo: usable 27000 to 28799 (0:30:00)
    largest errors: 0.637 m (up 0.240, forward 0.590, sideways 0.014)
    largest doubt: 0.009 m
    the schedule ends

Schedule, 27000 to 28799 (0:30:00)
  covered   27000 to 28799 (0:30:00) by bravo

FAIL: 1800 s covered, 0 s uncovered, 0 gaps, 2 unusable sets
""")

# Nothing is filled without the option.
sets = [("alpha", 0, ALPHA)]
check("", "0 1799", sets, track("every_900", 0, 11), 1, """\
Sets, with a limit of 2 m
  alpha: usable 0 to 0 (0:00:01)
    largest errors: 0.178 m (up 0.141, forward 0.063, sideways 0.089)
    the track has no position at 1

Schedule, 0 to 1799 (0:30:00)
  covered   0 to 0 (0:00:01) by alpha
  uncovered 1 to 1799 (0:29:59)

FAIL: 1 s covered, 1799 s uncovered, 1 gap, 0 unusable sets
""")

too_soon = track("every_900", 0, 11) + "9899 -11408024.952 15642479.817 17748648.691\n"
check("--step 900", "0 1799", sets, too_soon, 2, error="line 12")
check("--step 3601", "0 1799", sets, track("every_3601"), 2, error="--step")
