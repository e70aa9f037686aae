# Orbit Upload Checker

`orbitcheck` compares a navigation satellite's proposed orbit sets with a precise predicted track.
It computes each set's position at every second with SIMD, and reports how long the set can be
broadcast and which seconds of the schedule no set covers.

    stet build -o tmp/orbitcheck
    python3 example/track.py > tmp/track.txt
    tmp/orbitcheck example/upload.txt tmp/track.txt

```text
Sets, with a limit of 2 m
  alpha: usable 0 to 15214 (4:13:35)
    largest errors: 1.998 m (up 1.358, forward 1.422, sideways 0.355)
    within 0.001 m of the limit at 15215: 2.000 m (up -1.359, forward -1.423, sideways -0.356)
  bravo: usable 14400 to 30005 (4:20:06)
    largest errors: 1.998 m (up 0.986, forward 1.737, sideways 0.058)
    within 0.001 m of the limit at 30006: 1.999 m (up -0.987, forward -1.738, sideways 0.039)
  charlie: usable 30600 to 43199 (3:30:00)
    largest errors: 0.555 m (up 0.102, forward 0.544, sideways 0.104)
    the schedule ends

Schedule, 0 to 43199 (12:00:00)
  covered   0 to 15214 (4:13:35) by alpha
  covered   15215 to 30005 (4:06:31) by bravo
  uncovered 30006 to 30599 (0:09:54)
  covered   30600 to 43199 (3:30:00) by charlie

FAIL: 42606 s covered, 594 s uncovered, 1 gap, 0 unusable sets
```

Give `-` as the track to read it from standard input. The exit code is 0 if every set is usable and
there's no gap, 1 if not, 2 for bad input, and 3 if the report couldn't be written.

## The report
- A set's **usable period** runs from its `start` until the error gets too large, the track has no
  position, the schedule ends, or 30 days have passed since its epoch. Both ends shown are included.
- The **error** is the set's position less the track's, and the limit applies to its length. *Up* is
  away from the Earth's center, *sideways* is at right angles to the set's orbital plane, to the
  satellite's left, and *forward* is at right angles to both. Each figure after "largest errors" is a
  size without a sign, and they may come from different seconds.
- SIMD positions are **within 1 mm** of a plain solver's. So a second passes only if its error is at
  least 1 mm under the limit.

## The input
In both files, words are separated by spaces or tabs, and `#` starts a comment. Times are whole
seconds from 0 to 9999999999 on a clock with no leap seconds, such as GPS time.

**The track** has a line `SECOND X Y Z` for each second, in increasing order. Positions are in meters
in the Earth-fixed frame, each coordinate within 1e9 of 0. Every line must end with a line break.

**The upload** (see [example/upload.txt](example/upload.txt)) begins with `schedule FIRST LAST` and
`limit METERS`, from 0.002 to 1000000. Each set is a line `set NAME` and then a line `KEY VALUE` for
each key below. Those down to `mean_anomaly` are required, and the rest are 0 if left out.

| Key | Meaning | Range |
|-|-|-|
| `start` | The first second that the set may be broadcast | in the schedule |
| `epoch` | The second at which the angles below hold | within 30 days of `start` |
| `semi_major_axis` | Meters | 6.5e6 to 5e7 |
| `eccentricity` | | 0 to 0.5 |
| `inclination` | Degrees | 0 to 180 |
| `node` | The ascending node's Earth-fixed longitude, in degrees | ±360 |
| `perigee` | The argument of perigee, in degrees | ±360 |
| `mean_anomaly` | Degrees | ±360 |
| `motion_offset` | Added to the mean motion, in degrees a day | ±20 |
| `node_rate`, `inclination_rate` | Degrees a day. The Earth's rotation isn't included | ±20 |
| `radius_sin`, `radius_cos` | Corrections to the radius, in meters | ±10000 |
| `latitude_sin`, `latitude_cos` | Corrections to the argument of latitude, in degrees | ±0.1 |
| `inclination_sin`, `inclination_cos` | Corrections to the inclination, in degrees | ±0.1 |

Positions follow the formulas and constants of GPS's broadcast ephemeris, which
[test/reference.py](test/reference.py) spells out. Each correction multiplies the sine or cosine of
twice the uncorrected argument of latitude. Kepler's equation gets three of Halley's refinements.

## What's proved, and what's tested
**Proved,** for any sets and track, once they've been read:
- The track has a position for every second of a usable period, and the error that the program's
  solver computes there is at least 1 mm under the limit. The same holds of every second that's
  listed as covered, for the set that it's listed with.
- A usable period starts at the set's start, and the second after it fails for the reason given.
- Every second of the schedule is in exactly one covered or uncovered stretch, and no other second is.
- The step that lists the schedule leaves a second uncovered only if it's in none of the usable
  periods that it was given.

**Only tested:**
- That the solver is right. Its positions are compared with two plain solvers' across the format's
  ranges, one of them against the built program. In 300,000 random sets near the end of their reach,
  the largest difference was 0.022 mm.
- The figures that are reported for errors and their parts, and which of two overlapping sets is listed.
- Reading the files, wording the report, PASS or FAIL, and the exit codes.

Ranges and the track's order are checked as the files are read.

## Speed
On a 4-core AMD EPYC with AVX-512, one set against 60 days of track (227 MB) takes 0.3 s, and 24 such
sets take 0.9 s, or 1.3 s with only AVX2. Sets are checked in parallel. The track takes 32 bytes of
memory for each second, so a year's takes 1 GB.
