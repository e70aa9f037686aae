#!/usr/bin/env python3
"""Runs the owner's cases for --frame. In most, the track climbs away from one set and toward the next."""
import sys

sys.dont_write_bytecode = True
from cases import ALPHA, BRAVO, CHARLIE, check, track


def circular(epoch, *sets):
    """Each set is a name, a start and a correction to the radius."""
    keys = "semi_major_axis 26560000\neccentricity 0\ninclination 55\nnode 10\nperigee 0\nmean_anomaly 0\n"
    return [(name, start, f"epoch {epoch}\n{keys}radius_cos {meters}\n") for name, start, meters in sets]


# The example, given every 15 minutes.
sets = [("alpha", 0, ALPHA), ("bravo", 14400, BRAVO), ("charlie", 30600, CHARLIE)]
check("--step 900 --frame 30", "0 43199", sets, track("every_900"), 1, """\
Sets, with a limit of 2 m
  alpha: usable 0 to 15212 (4:13:33)
    largest errors: 1.994 m (up 1.355, forward 1.419, sideways 0.354)
    largest doubt: 0.264 m
    may be over the limit at 15213: 1.996 m (up -1.357, forward -1.420, sideways -0.354), doubt 0.004 m
  bravo: usable 14400 to 30000 (4:20:01)
    largest errors: 1.990 m (up 0.981, forward 1.731, sideways 0.058)
    largest doubt: 0.014 m
    may be over the limit at 30001: 1.992 m (up -0.982, forward -1.733, sideways 0.039), doubt 0.008 m
  charlie: usable 30600 to 43199 (3:30:00)
    largest errors: 0.555 m (up 0.102, forward 0.544, sideways 0.103)
    largest doubt: 0.221 m
    the schedule ends

Schedule, 0 to 43199 (12:00:00)
  covered   0 to 15209 (4:13:30) by alpha
  covered   15210 to 30000 (4:06:31) by bravo
  uncovered 30001 to 30599 (0:09:59)
  covered   30600 to 43199 (3:30:00) by charlie

FAIL: 42601 s covered, 599 s uncovered, 1 gap, 0 unusable sets
""")

# Frames begin at multiples of their length, wherever the schedule begins.
sets = circular(1007, ("a", 1007, 0.93), ("b", 1030, 2.88))
check("--frame 30", "1007 1096", sets, track("climb_1007"), 0, """\
Sets, with a limit of 2 m
  a: usable 1007 to 1065 (0:00:59)
    largest errors: 1.970 m (up 1.970, forward 0.000, sideways 0.000)
    over the limit at 1066: 2.020 m (up -2.020, forward 0.000, sideways 0.000)
  b: usable 1030 to 1096 (0:01:07)
    largest errors: 1.730 m (up 1.730, forward 0.000, sideways 0.000)
    the schedule ends

Schedule, 1007 to 1096 (0:01:30)
  covered   1007 to 1049 (0:00:43) by a
  covered   1050 to 1096 (0:00:47) by b

PASS: 90 s covered, 0 s uncovered, 0 gaps, 0 unusable sets
""")

# Nothing moves without the option.
check("", "1007 1096", sets, track("climb_1007"), 0, """\
Sets, with a limit of 2 m
  a: usable 1007 to 1065 (0:00:59)
    largest errors: 1.970 m (up 1.970, forward 0.000, sideways 0.000)
    over the limit at 1066: 2.020 m (up -2.020, forward 0.000, sideways 0.000)
  b: usable 1030 to 1096 (0:01:07)
    largest errors: 1.730 m (up 1.730, forward 0.000, sideways 0.000)
    the schedule ends

Schedule, 1007 to 1096 (0:01:30)
  covered   1007 to 1065 (0:00:59) by a
  covered   1066 to 1096 (0:00:31) by b

PASS: 90 s covered, 0 s uncovered, 0 gaps, 0 unusable sets
""")

# A handover that's at a frame's first second stays.
sets = circular(1000, ("a", 1000, 0.48), ("b", 1015, 1.93), ("c", 1040, 3.58))
check("--frame 6", "1000 1099", sets, track("climb_1000", 0, 100), 0, """\
Sets, with a limit of 2 m
  a: usable 1000 to 1049 (0:00:50)
    largest errors: 1.970 m (up 1.970, forward 0.000, sideways 0.000)
    over the limit at 1050: 2.020 m (up -2.020, forward 0.000, sideways 0.000)
  b: usable 1015 to 1078 (0:01:04)
    largest errors: 1.970 m (up 1.970, forward 0.000, sideways 0.000)
    over the limit at 1079: 2.020 m (up -2.020, forward 0.000, sideways 0.000)
  c: usable 1040 to 1099 (0:01:00)
    largest errors: 1.580 m (up 1.580, forward 0.000, sideways 0.000)
    the schedule ends

Schedule, 1000 to 1099 (0:01:40)
  covered   1000 to 1049 (0:00:50) by a
  covered   1050 to 1073 (0:00:24) by b
  covered   1074 to 1099 (0:00:26) by c

PASS: 100 s covered, 0 s uncovered, 0 gaps, 0 unusable sets
""")

# Two handovers fall in one frame.
sets = circular(1000, ("a", 1000, 0.73), ("b", 1010, 1.48), ("c", 1030, 2.98))
check("--frame 30", "1000 1089", sets, track("climb_1000", 0, 90), 0, """\
Sets, with a limit of 2 m
  a: usable 1000 to 1054 (0:00:55)
    largest errors: 1.970 m (up 1.970, forward 0.000, sideways 0.000)
    over the limit at 1055: 2.020 m (up -2.020, forward 0.000, sideways 0.000)
  b: usable 1010 to 1069 (0:01:00)
    largest errors: 1.970 m (up 1.970, forward 0.000, sideways 0.000)
    over the limit at 1070: 2.020 m (up -2.020, forward 0.000, sideways 0.000)
  c: usable 1030 to 1089 (0:01:00)
    largest errors: 1.480 m (up 1.480, forward 0.000, sideways 0.000)
    the schedule ends

Schedule, 1000 to 1089 (0:01:30)
  covered   1000 to 1049 (0:00:50) by a
  covered   1050 to 1089 (0:00:40) by c

PASS: 90 s covered, 0 s uncovered, 0 gaps, 0 unusable sets
""")

# The edges of a gap stay.
sets = circular(1003, ("a", 1003, 1.33), ("b", 1043, 2.23), ("c", 1055, 4.08))
check("--frame 30", "1003 1112", sets, track("climb_with_hole"), 1, """\
Sets, with a limit of 2 m
  a: usable 1003 to 1036 (0:00:34)
    largest errors: 1.330 m (up 1.330, forward 0.000, sideways 0.000)
    the track has no position at 1037
  b: usable 1043 to 1087 (0:00:45)
    largest errors: 1.971 m (up 1.971, forward 0.000, sideways 0.000)
    over the limit at 1088: 2.021 m (up -2.021, forward 0.000, sideways 0.000)
  c: usable 1055 to 1112 (0:00:58)
    largest errors: 1.480 m (up 1.480, forward 0.000, sideways 0.000)
    the schedule ends

Schedule, 1003 to 1112 (0:01:50)
  covered   1003 to 1036 (0:00:34) by a
  uncovered 1037 to 1042 (0:00:06)
  covered   1043 to 1079 (0:00:37) by b
  covered   1080 to 1112 (0:00:33) by c

FAIL: 104 s covered, 6 s uncovered, 1 gap, 0 unusable sets
""")

# A handover that can't move is flagged.
sets = [("alpha", 0, ALPHA), ("bravo", 15212, BRAVO)]
check("--step 900 --frame 30", "0 29999", sets, track("every_900"), 0, """\
Sets, with a limit of 2 m
  alpha: usable 0 to 15212 (4:13:33)
    largest errors: 1.994 m (up 1.355, forward 1.419, sideways 0.354)
    largest doubt: 0.264 m
    may be over the limit at 15213: 1.996 m (up -1.357, forward -1.420, sideways -0.354), doubt 0.004 m
  bravo: usable 15212 to 29999 (4:06:28)
    largest errors: 1.989 m (up 0.980, forward 1.730, sideways 0.039)
    largest doubt: 0.013 m
    the schedule ends

Schedule, 0 to 29999 (8:20:00)
  covered   0 to 15212 (4:13:33) by alpha
  covered   15213 to 29999 (4:06:27) by bravo
    takes over in mid-frame: needs a start no later than 15210

PASS: 30000 s covered, 0 s uncovered, 0 gaps, 0 unusable sets
""")

# The new set starts one second too late.
sets = circular(1007, ("a", 1007, 0.93), ("b", 1051, 2.88))
check("--frame 30", "1007 1096", sets, track("climb_1007"), 0, """\
Sets, with a limit of 2 m
  a: usable 1007 to 1065 (0:00:59)
    largest errors: 1.970 m (up 1.970, forward 0.000, sideways 0.000)
    over the limit at 1066: 2.020 m (up -2.020, forward 0.000, sideways 0.000)
  b: usable 1051 to 1096 (0:00:46)
    largest errors: 1.571 m (up 1.571, forward 0.000, sideways 0.000)
    the schedule ends

Schedule, 1007 to 1096 (0:01:30)
  covered   1007 to 1065 (0:00:59) by a
  covered   1066 to 1096 (0:00:31) by b
    takes over in mid-frame: needs a start no later than 1050

PASS: 90 s covered, 0 s uncovered, 0 gaps, 0 unusable sets
""")

# Nothing is flagged without the option.
check("", "1007 1096", sets, track("climb_1007"), 0, """\
Sets, with a limit of 2 m
  a: usable 1007 to 1065 (0:00:59)
    largest errors: 1.970 m (up 1.970, forward 0.000, sideways 0.000)
    over the limit at 1066: 2.020 m (up -2.020, forward 0.000, sideways 0.000)
  b: usable 1051 to 1096 (0:00:46)
    largest errors: 1.571 m (up 1.571, forward 0.000, sideways 0.000)
    the schedule ends

Schedule, 1007 to 1096 (0:01:30)
  covered   1007 to 1065 (0:00:59) by a
  covered   1066 to 1096 (0:00:31) by b

PASS: 90 s covered, 0 s uncovered, 0 gaps, 0 unusable sets
""")

# The start that the flag names is early enough.
sets = circular(1007, ("a", 1007, 0.93), ("b", 1050, 2.88))
check("--frame 30", "1007 1096", sets, track("climb_1007"), 0, """\
Sets, with a limit of 2 m
  a: usable 1007 to 1065 (0:00:59)
    largest errors: 1.970 m (up 1.970, forward 0.000, sideways 0.000)
    over the limit at 1066: 2.020 m (up -2.020, forward 0.000, sideways 0.000)
  b: usable 1050 to 1096 (0:00:47)
    largest errors: 1.571 m (up 1.571, forward 0.000, sideways 0.000)
    the schedule ends

Schedule, 1007 to 1096 (0:01:30)
  covered   1007 to 1049 (0:00:43) by a
  covered   1050 to 1096 (0:00:47) by b

PASS: 90 s covered, 0 s uncovered, 0 gaps, 0 unusable sets
""")

# Two handovers stay in one frame, and the next is at a frame's first second by chance.
sets = circular(1000, ("a", 1000, 0.73), ("b", 1020, 1.08), ("c", 1058, 1.48), ("d", 1070, 1.98), ("e", 1080, 3.98))
check("--frame 30", "1000 1109", sets, track("climb_1000"), 0, """\
Sets, with a limit of 2 m
  a: usable 1000 to 1054 (0:00:55)
    largest errors: 1.970 m (up 1.970, forward 0.000, sideways 0.000)
    over the limit at 1055: 2.020 m (up -2.020, forward 0.000, sideways 0.000)
  b: usable 1020 to 1061 (0:00:42)
    largest errors: 1.970 m (up 1.970, forward 0.000, sideways 0.000)
    over the limit at 1062: 2.020 m (up -2.020, forward 0.000, sideways 0.000)
  c: usable 1058 to 1069 (0:00:12)
    largest errors: 1.970 m (up 1.970, forward 0.000, sideways 0.000)
    over the limit at 1070: 2.020 m (up -2.020, forward 0.000, sideways 0.000)
  d: usable 1070 to 1079 (0:00:10)
    largest errors: 1.971 m (up 1.971, forward 0.000, sideways 0.000)
    over the limit at 1080: 2.021 m (up -2.021, forward 0.000, sideways 0.000)
  e: usable 1080 to 1109 (0:00:30)
    largest errors: 1.472 m (up 1.472, forward 0.000, sideways 0.000)
    the schedule ends

Schedule, 1000 to 1109 (0:01:50)
  covered   1000 to 1049 (0:00:50) by a
  covered   1050 to 1061 (0:00:12) by b
  covered   1062 to 1069 (0:00:08) by c
    takes over in mid-frame: needs a start no later than 1050
  covered   1070 to 1079 (0:00:10) by d
    takes over in mid-frame: needs a start no later than 1050
  covered   1080 to 1109 (0:00:30) by e

PASS: 110 s covered, 0 s uncovered, 0 gaps, 0 unusable sets
""")

# A flag names no second before the schedule or in a gap.
sets = circular(1003, ("a", 1003, -1.57), ("b", 1008, 0.83), ("c", 1043, 0.18), ("d", 1045, 2.33))
check("--frame 30", "1003 1079", sets, track("climb_with_hole", 0, 71), 1, """\
Sets, with a limit of 2 m
  a: usable 1003 to 1011 (0:00:09)
    largest errors: 1.970 m (up 1.970, forward 0.000, sideways 0.000)
    over the limit at 1012: 2.020 m (up -2.020, forward 0.000, sideways 0.000)
  b: usable 1008 to 1036 (0:00:29)
    largest errors: 0.820 m (up 0.820, forward 0.000, sideways 0.000)
    the track has no position at 1037
  c: usable 1043 to 1046 (0:00:04)
    largest errors: 1.970 m (up 1.970, forward 0.000, sideways 0.000)
    over the limit at 1047: 2.020 m (up -2.020, forward 0.000, sideways 0.000)
  d: usable 1045 to 1079 (0:00:35)
    largest errors: 1.471 m (up 1.471, forward 0.000, sideways 0.000)
    the schedule ends

Schedule, 1003 to 1079 (0:01:17)
  covered   1003 to 1011 (0:00:09) by a
  covered   1012 to 1036 (0:00:25) by b
    takes over in mid-frame: needs a start no later than 1003
  uncovered 1037 to 1042 (0:00:06)
  covered   1043 to 1046 (0:00:04) by c
  covered   1047 to 1079 (0:00:33) by d
    takes over in mid-frame: needs a start no later than 1043

FAIL: 71 s covered, 6 s uncovered, 1 gap, 0 unusable sets
""")

sets = circular(1000, ("a", 1000, 0.48))
for frame in [0, 3601]:
    check(f"--frame {frame}", "1000 1002", sets, track("climb_1000", 0, 3), 2, error="--frame")
