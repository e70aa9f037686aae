# Orbit Upload Checker

`orbitcheck` compares a navigation satellite's proposed orbit sets with a precise predicted track.
It computes each set's position at every second with SIMD, and reports how long the set can be
broadcast and which seconds of the schedule no set covers.

    stet build -o tmp/orbitcheck
    python3 example/track.py > tmp/track.txt
    tmp/orbitcheck example/upload.txt tmp/track.txt

```text
Sets, with a limit of 2 m
  alpha: usable 0 to 15214 (4:13:35)
    largest errors: 1.998 m (up 1.358, forward 1.422, sideways 0.355)
    within 0.001 m of the limit at 15215: 2.000 m (up -1.359, forward -1.423, sideways -0.356)
  bravo: usable 14400 to 30005 (4:20:06)
    largest errors: 1.998 m (up 0.986, forward 1.737, sideways 0.058)
    within 0.001 m of the limit at 30006: 1.999 m (up -0.987, forward -1.738, sideways 0.039)
  charlie: usable 30600 to 43199 (3:30:00)
    largest errors: 0.555 m (up 0.102, forward 0.544, sideways 0.104)
    the schedule ends

Schedule, 0 to 43199 (12:00:00)
  covered   0 to 15214 (4:13:35) by alpha
  covered   15215 to 30005 (4:06:31) by bravo
  uncovered 30006 to 30599 (0:09:54)
  covered   30600 to 43199 (3:30:00) by charlie

FAIL: 42606 s covered, 594 s uncovered, 1 gap, 0 unusable sets
```

Give `-` as the track to read it from standard input. The exit code is 0 if every set is usable and
there's no gap, 1 if not, 2 for bad input, and 3 if the report couldn't be written.

## The report
- A set's **usable period** runs from its `start` until the error gets too large, the track has no
  position, the schedule ends, or 30 days have passed since its epoch. Both ends shown are included.
- The **error** is the set's position less the track's, and the limit applies to its length. *Up* is
  away from the Earth's center, *sideways* is at right angles to the set's orbital plane, to the
  satellite's left, and *forward* is at right angles to both. Each figure after "largest errors" is a
  size without a sign, and they may come from different seconds.
- SIMD positions are **within 1 mm** of a plain solver's. So a second passes only if its error is at
  least 1 mm under the limit.
- The **last line** has its figures in plain digits, with no commas.

## A track given every few minutes
`--step N` says that the track has a position every N seconds, from 2 to 3600, and fills in the
seconds between. Without it, a second that the track leaves out is never usable.

    awk '$1 % 900 == 0' tmp/track.txt > tmp/sparse.txt
    tmp/orbitcheck --step 900 example/upload.txt tmp/sparse.txt

```text
Sets, with a limit of 2 m
  alpha: usable 0 to 15212 (4:13:33)
    largest errors: 1.994 m (up 1.355, forward 1.419, sideways 0.354)
    largest doubt: 0.264 m
    may be over the limit at 15213: 1.996 m (up -1.356, forward -1.421, sideways -0.355), doubt 0.004 m
  bravo: usable 14400 to 30000 (4:20:01)
    largest errors: 1.990 m (up 0.981, forward 1.731, sideways 0.058)
    largest doubt: 0.014 m
    may be over the limit at 30001: 1.992 m (up -0.982, forward -1.732, sideways 0.039), doubt 0.008 m
  charlie: usable 30600 to 42300 (3:15:01)
    largest errors: 0.555 m (up 0.102, forward 0.544, sideways 0.040)
    largest doubt: 0.209 m
    the track has no position at 42301

Schedule, 0 to 43199 (12:00:00)
  covered   0 to 15212 (4:13:33) by alpha
  covered   15213 to 30000 (4:06:28) by bravo
  uncovered 30001 to 30599 (0:09:59)
  covered   30600 to 42300 (3:15:01) by charlie
  uncovered 42301 to 43199 (0:14:59)

FAIL: 41702 s covered, 1498 s uncovered, 2 gaps, 0 unusable sets
```

- Positions that are exactly N seconds apart form a **run**. A longer wait is a **hole**, and a shorter
  one is bad input. Every second within a run of ten or more positions is filled, and no other is. This
  track's last position is at 42300, so give one that reaches past the schedule.
- A **filled position** is on the polynomial of degree nine through the run's ten nearest positions:
  five on each side, or else its first or last ten. Its **doubt** is its distance from the position
  that the nearest eight give. A given position is used as it stands, and has no doubt.
- A filled second passes only if its error plus its doubt is at least 1 mm under the limit. One that
  fails is "over the limit" if its error less its doubt is, and otherwise "may be over the limit".
  The largest errors don't include the doubt.

**Doubt is an estimate, not a bound.** It misses the track's own rounding, and most of a thruster burn
between two positions. So give a track with a burn at every second.

**It can also miss the error of filling a smooth track, if the step is too long for the orbit.** With an
eccentricity of 0.5 and `--step 1800`, a set that's 5.251 m out passed a limit of 2 m, with a doubt of
0.596 m. `--step 900` failed it. The positions given can't show this, so choose a step that suits:

| Orbit | Semi-major axis | Eccentricity | Longest step that suits | Error, doubt with it | Doubt first fell short at |
|-|-:|-:|-:|-:|-:|
| Low | 6,800 km | 0.001 | **120** | 0.002 m, 0.033 m | 300, by 2.8 m |
| Low | 7,500 km | 0.05 | **120** | 0.009 m, 0.093 m | 900, by 19 km |
| GPS-like | 26,560 km | 0.02 | **900** | 0.029 m, 0.515 m | no step |
| Geostationary | 42,164 km | 0.001 | **1800** | 0.002 m, 0.030 m | no step |
| Inclined geosynchronous | 42,164 km | 0.075 | **900** | 0.001 m, 0.036 m | no step |
| Eccentric | 27,980 km | 0.16 | **300** | 0.000 m, 0.002 m | 3600, by 3.3 km |
| Eccentric | 26,560 km | 0.3 | **300** | 0.006 m, 0.068 m | 1800, by 49 m |
| Eccentric | 26,560 km | 0.5 | **120** | 0.000 m, 0.005 m | 900, by 41 m |
| Eccentric | 13,600 km | 0.5 | **60** | 0.003 m, 0.028 m | 600, by 72 km |

A step suits here if every filled position was within 5 cm of the true one, which is meant for a limit of
meters. The error and doubt are the largest anywhere in a run, including its ends. The last column is the
shortest step where an error exceeded its doubt by over 1 mm. Between the two, doubt grows quickly and
fails good sets.

`python3 bench/steps.py` measures these, with steps of 30, 60, 120, 300, 600, 900, 1800 and 3600, all the
way around six to nine orbits of each kind. They're samples, not bounds. Its tracks aren't rounded, and feel
only a flattened Earth and the Moon. A real low orbit is rougher, so may need a shorter step.

## Handing over between message frames
A satellite changes sets between message frames. `--frame N` gives a frame's length in seconds, from 1 to
3600, and moves each handover back to the first second of its frame. It works with or without `--step`.

    tmp/orbitcheck --frame 30 example/upload.txt tmp/track.txt

```text
Schedule, 0 to 43199 (12:00:00)
  covered   0 to 15209 (4:13:30) by alpha
  covered   15210 to 30005 (4:06:36) by bravo
  uncovered 30006 to 30599 (0:09:54)
  covered   30600 to 43199 (3:30:00) by charlie
```

- A **handover** is where one set's stretch is followed directly by another's. Frames begin at the
  multiples of N. Which set follows which is chosen before anything moves.
- A stretch that's left with no seconds isn't listed, and its set doesn't count as unusable.
- The schedule's ends and the edges of gaps stay, so a handover moves back no further than those. Each
  set's own lines, the last line and the exit code are the same as without the option.

**A handover stays in the middle of its frame if the new set isn't usable yet where it would move to,**
since nothing has checked that set before its `start`. Nobody can command such a switch, so the report
flags it, even if the last line says PASS. If bravo started at 15212, the schedule would have:

```text
  covered   15215 to 30005 (4:06:31) by bravo
    takes over in mid-frame: needs a start no later than 15210
```

The second named is where the handover would have moved to: its frame's first second or, if that's later,
the first of the schedule or the first after the last gap. A stretch that begins the schedule or follows a
gap isn't a handover, and is never flagged.

## The input
In both files, words are separated by spaces or tabs, and `#` starts a comment. Times are whole
seconds from 0 to 9999999999 on a clock with no leap seconds, such as GPS time.

**The track** has a line `SECOND X Y Z` for each second or step, in increasing order. Positions are in
meters in the Earth-fixed frame, each coordinate within 1e9 of 0. Every line must end with a line
break.

**The upload** (see [example/upload.txt](example/upload.txt)) begins with `schedule FIRST LAST` and
`limit METERS`, from 0.002 to 1000000. Each set is a line `set NAME` and then a line `KEY VALUE` for
each key below. Those down to `mean_anomaly` are required, and the rest are 0 if left out.

| Key | Meaning | Range |
|-|-|-|
| `start` | The first second that the set may be broadcast | in the schedule |
| `epoch` | The second at which the angles below hold | within 30 days of `start` |
| `semi_major_axis` | Meters | 6.5e6 to 5e7 |
| `eccentricity` | | 0 to 0.5 |
| `inclination` | Degrees | 0 to 180 |
| `node` | The ascending node's Earth-fixed longitude, in degrees | ±360 |
| `perigee` | The argument of perigee, in degrees | ±360 |
| `mean_anomaly` | Degrees | ±360 |
| `motion_offset` | Added to the mean motion, in degrees a day | ±20 |
| `node_rate`, `inclination_rate` | Degrees a day. The Earth's rotation isn't included | ±20 |
| `radius_sin`, `radius_cos` | Corrections to the radius, in meters | ±10000 |
| `latitude_sin`, `latitude_cos` | Corrections to the argument of latitude, in degrees | ±0.1 |
| `inclination_sin`, `inclination_cos` | Corrections to the inclination, in degrees | ±0.1 |

Positions follow the formulas and constants of GPS's broadcast ephemeris, which
[test/reference.py](test/reference.py) spells out. Each correction multiplies the sine or cosine of
twice the uncorrected argument of latitude.

There are two SIMD solvers. The **full solver** gives Kepler's equation three of Halley's refinements.
The **estimator** gives it one at each second, from a guess that the full solver supplies for a nearby
second. The two agree within a margin, which is about 0.1 mm for a GPS orbit and errors of 2 m.
Wherever that margin could change the report, the full solver decides. It also takes all of a set
that the estimator doesn't suit, such as one with corrections of over 0.0057 degrees, and every set
if `--step` is given.

## Files that change
Either file is refused, with exit code 2 and no report, if **any program has it open for writing** when
reading begins, even if nothing is written. A memory map counts as open. A file is also refused if it's
**written to during the run,** whatever its modification time says. So is a file on standard input that
was opened for writing too (`- <> track`), or that has been partly read. Pipes and terminals are read as
they come.

To replace a file safely, write a new one, close it and rename it over the old. A run that has begun
judges the version that it opened. A rename, a removal or a `chmod` could hide a write that kept the size
and the modification time, so the file is then read again, which takes as long again. It's refused if the
upload or any usable period comes out differently, and otherwise the report is of that second reading.

**The system can't always say whether a file is open for writing,** and the run then goes on. It can't:
- on anything but Linux with `/proc`, or on a disk that isn't local, such as NFS;
- for another user's file, unless you're root;
- for a file that has lost its name, as to a rename just after it was opened;
- for other programs that have standard input's file open (`- < track`), or for a name such as
  `/dev/stdin` or `/dev/fd/3`. The system only answers for the file's own name, and the checker may only
  use names that its command line gives.

**A mix of two versions can then pass,** if the writer was there before the run: with a write that's
already under way, or through a memory map. So can an upload whose writer hasn't finished. To be safe,
give both files by name, as their owner.

Writes during the run are told by the file's size and its times of modification and of last change.
Those can miss a write:
- within a tick of the disk's clock after the one before it, which is a few milliseconds on most disks;
- through a memory map that's opened during the run, on a disk in memory such as `/dev/shm`. That's only
  noticed if the system says that the writer is still there at the end;
- on a disk that keeps no time of last change or gives it late, as FAT and NFS may.

## What's proved, and what's tested
The proofs begin with the upload and the track's positions once they've been read, and end with the
figures that the report is written from. The cores share the track in parts, and the proofs hold however
it's cut and whichever part is finished first. An *error* here is the full solver's: that its positions
are within 1 mm of a plain solver's is only tested. With `--step`, *the track* here is the positions that
were filled in and judged. Nothing is proved of how close those are to where the satellite really is.
[src/rules.stet](src/rules.stet) says what a right verdict is, and
[src/errors.stet](src/errors.stet) defines the distance apart from the code that works it out.

**Proved,** for every set and the whole track:
- Its usable period begins at its `start` and lies in the schedule, and the track has a position for
  every second of it.
- The period isn't cut short: the second after it fails for the reason given. If the reason is its
  error, that error plus any doubt is over the limit or within 1 mm of it, and the figures are that
  second's.
- Its largest doubt is exactly the largest in the period.
- Every second of the schedule is in exactly one covered or uncovered stretch, and no other second is.
- A second is uncovered only if no set is usable then. Otherwise it's covered by the usable set that
  started first, or on a tie, the one that's first in the upload.
- `--frame` makes one exception to that order: a usable set may take over early from one that it
  outlasts, but only within the frame where that one stops being usable. The gaps don't change.
- With `--frame`, a handover is in the middle of a frame only if the new set's `start` is after that
  frame's first second, and isn't where the schedule begins or a gap ends.
- A stretch is flagged just when it's a handover in the middle of a frame. The second named is where it
  would have moved to, and is before its set's `start`. Printing the flag under its stretch is only tested.
- The last line is worded as PASS just when every second is covered and every set is usable. Once the
  report is written, the exit code is 0 if so and 1 if not. It's 3 if the report couldn't be written.
- If either file is refused, there's no report, and the exit code is 2.
- The full solver's SIMD loops give exactly the errors that it gives one second at a time.

**Proved,** for one run of positions under `--step` ([src/run.stet](src/run.stet)). A run is filled a piece
at a time.
- A piece has only seconds that are given or may be filled. It begins at the first of those from the
  second that's asked for.
- A given position is used as it stands, with no doubt. A filled one and its doubt are worked out from
  the run's ten nearest positions. The arithmetic that does so is only tested.
- A second is filled before its run has ended only if no later position could change it.

**Proved, on one assumption:**
- At every usable second, and so at every covered one, the error plus any doubt is at least 1 mm under
  the limit. No coordinate is out by more than the limit then.
- The largest errors are the largest in the period, to the nearest millimeter.
- The periods, the reasons, the largest doubts and those millimeters are the same however the track is
  cut, and whichever seconds the estimator takes.

The assumption is that **the estimator keeps its margin** for that set on that track: for each block
of up to 128 seconds, its largest errors are within the margin of the full solver's. It's
`Estimator.keeps_margin` in [src/estimate.stet](src/estimate.stet). It's only tested:
580,000 random sets used less than a third of the margin, and 54,500 extreme ones at most 36% of it.
All that's done with the estimates is proved. `--step` doesn't use the estimator, so nothing is assumed
with it.

**Checked on every run:**
- Ranges and the track's order and spacing, as the files are read.
- That neither file has a writer or is written to, within the limits under
  [Files that change](#files-that-change).
- That each core hands back results for the very sets and seconds that it was asked about, and that no
  part which was begun is left over. A proof can't follow a value through the lock that the cores share.

**Only tested:**
- That the solvers are right. Their positions are compared with two plain solvers' across the format's
  ranges, one of them against the built program. In 300,000 random sets near the end of their reach,
  the full solver's largest difference was 0.022 mm. The directions of an error's parts are tested too.
- Reading the files: that each number is read rightly, that bad input is refused, and that cutting the
  track into parts and dealing them out loses no line. Of the SIMD reader, it's proved only that
  working out a line's layout can't panic.
- That the sets, the limit and the positions that are judged are the ones that were read.
  [src/survey.stet](src/survey.stet) hands them over, and no proof covers it.
- That filled positions and doubts are the polynomials' values. They're compared with Lagrange's formula,
  to 0.02 mm across the track's whole range, and the built program's reports with exact fractions.
- Dividing a sparse track into runs, and handing over every piece that a set needs, which
  [src/sparse.stet](src/sparse.stet) does. Its verdicts are compared with those from filling the whole
  track, for many ways of cutting it.
- Reading the options, including that leaving out `--frame` means a frame of one second, which moves
  nothing.
- Putting the figures into words, including the last line's totals, and printing them.
- That valid input always gets a report. The proofs say nothing of a run that panics.

## Speed
    python3 bench/load.py tmp/load
    tmp/orbitcheck tmp/load/upload.txt tmp/load/track.txt

That's 2,160 sets against 180 days of track (835 MB). On a 4-core Intel Xeon with AVX-512, and with the
file in the system's cache, it takes about 0.11 s and 6.5 MB, or 40% longer with only AVX2. Over a
third of that time is the system's, copying the file. Memory doesn't grow with the number of lines.

From a pipe it takes about 0.8 s, which is the pipe's own speed. Lines are read fastest if they have
single spaces and a fixed number of decimal places, with at most 15 digits in a number and 64 bytes in
all.

With `--step 300`, the same 180 days take about 0.25 s and 10 MB. Seconds are filled 4,096 at a time, and
only while some set may be usable. Ten million lines that no set needs take about 0.3 s and 13 MB, or a
fifth longer than without `--step`. Every core reads, but until the last few megabytes of the track,
filling and judging mostly get one. So those 180 days take 0.8 s with `--step 30`, and 2.5 s with
`--step 2`.
