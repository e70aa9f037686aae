# Orbit Upload Checker

A navigation satellite broadcasts a **set** of numbers from which receivers work out where it is. Before a
controller uploads new sets, `orbitcheck` compares them with a precise predicted **track**, at every second.
It reports how long each set stays within an error limit, and which seconds of the schedule no set covers.

## A first check
Run these from the project's top. They build the program, write 12 hours of track, and check the three sets
in [example/upload.txt](example/upload.txt) against it.

    stet build -o tmp/orbitcheck
    python3 example/track.py > tmp/track.txt
    tmp/orbitcheck example/upload.txt tmp/track.txt

```text
Sets, with a limit of 2 m
  alpha: usable 0 to 15214 (4:13:35)
    largest errors: 1.998 m (up 1.358, forward 1.422, sideways 0.355)
    within 0.001 m of the limit at 15215: 2.000 m (up -1.359, forward -1.423, sideways -0.356)
  bravo: usable 14400 to 30005 (4:20:06)
    largest errors: 1.998 m (up 0.986, forward 1.737, sideways 0.058)
    within 0.001 m of the limit at 30006: 1.999 m (up -0.987, forward -1.738, sideways 0.039)
  charlie: usable 30600 to 43199 (3:30:00)
    largest errors: 0.555 m (up 0.102, forward 0.544, sideways 0.104)
    the schedule ends

Schedule, 0 to 43199 (12:00:00)
  covered   0 to 15214 (4:13:35) by alpha
  covered   15215 to 30005 (4:06:31) by bravo
  uncovered 30006 to 30599 (0:09:54)
  covered   30600 to 43199 (3:30:00) by charlie

FAIL: 42606 s covered, 594 s uncovered, 1 gap, 0 unusable sets
```

This upload fails because bravo's error reaches the limit ten minutes before charlie starts.

The exit code is 0 if every set is usable and there's no gap, 1 if not, 2 for bad input, and 3 if the report
couldn't be written. Give `-` as the track to read it from standard input. There are two options:
[`--step`](#a-track-given-every-few-minutes) is for a track that isn't given at every second, and
[`--frame`](#handing-over-between-message-frames) changes sets between message frames.

## What can be trusted
- **It's proved** that every second of the schedule is listed exactly once, and is covered only by a set
  that's usable then. It's also proved that no usable period is cut short, and that PASS means that there's
  no gap and every set is usable.
- **It's proved on one assumption** that no usable second has an error over the limit. The assumption is that
  the quicker of the program's two solvers stays close to the other, which is only tested.
- **It's only tested** that the calculated positions are within 1 mm of a plain solver's, that the files are
  read rightly, and that the report prints the figures that were worked out.
- **A PASS can be wrong** with `--step`, which has to guess between positions, as when the track has a thruster
  burn or the step is too long for the orbit. It can also be wrong if a file is being written and
  [the system can't say so](#files-that-change), so give both files by name, as their owner.

[The full account](#whats-proved-and-whats-tested) is below.

## The input
In both files, words are separated by spaces or tabs, and `#` starts a comment. Times are whole
seconds from 0 to 9999999999 on a clock with no leap seconds, such as GPS time.

**The track** has a line `SECOND X Y Z` for each second or step, in increasing order. Positions are in
meters in the Earth-fixed frame, each coordinate within 1e9 of 0. Every line must end with a line
break.

**The upload** (see [example/upload.txt](example/upload.txt)) begins with `schedule FIRST LAST` and
`limit METERS`, from 0.002 to 1000000. Each set is a line `set NAME` and then a line `KEY VALUE` for
each key below. Those down to `mean_anomaly` are required, and the rest are 0 if left out.

| Key | Meaning | Range |
|-|-|-|
| `start` | The first second that the set may be broadcast | in the schedule |
| `epoch` | The second at which the angles below hold | within 30 days of `start` |
| `semi_major_axis` | Meters | 6.5e6 to 5e7 |
| `eccentricity` | | 0 to 0.5 |
| `inclination` | Degrees | 0 to 180 |
| `node` | The ascending node's Earth-fixed longitude, in degrees | ±360 |
| `perigee` | The argument of perigee, in degrees | ±360 |
| `mean_anomaly` | Degrees | ±360 |
| `motion_offset` | Added to the mean motion, in degrees a day | ±20 |
| `node_rate`, `inclination_rate` | Degrees a day. The Earth's rotation isn't included | ±20 |
| `radius_sin`, `radius_cos` | Corrections to the radius, in meters | ±10000 |
| `latitude_sin`, `latitude_cos` | Corrections to the argument of latitude, in degrees | ±0.1 |
| `inclination_sin`, `inclination_cos` | Corrections to the inclination, in degrees | ±0.1 |

Positions follow the formulas and constants of GPS's broadcast ephemeris, which
[test/reference.py](test/reference.py) spells out. Each correction multiplies the sine or cosine of
twice the uncorrected argument of latitude.

## The report
- A set's **usable period** runs from its `start` until the error gets too large, the track has no
  position, the schedule ends, or 30 days have passed since its epoch. Both ends shown are included.
- The **error** is the set's position less the track's, and the limit applies to its length. *Up* is
  away from the Earth's center, *sideways* is at right angles to the set's orbital plane, to the
  satellite's left, and *forward* is at right angles to both. Each figure after "largest errors" is a
  size without a sign, and they may come from different seconds.
- SIMD positions are **within 1 mm** of a plain solver's. So a second passes only if its error is at
  least 1 mm under the limit.
- The **schedule** lists every second once, as covered by a set or as uncovered, which is a **gap**. Where
  usable periods overlap, a set stays on the air until its period ends. Then the usable set that started
  first takes over, and a tie goes to the one that's first in the upload.
- The **last line** says PASS if there's no gap and every set is usable for at least a second. Its figures
  are plain digits, with no commas.

## A track given every few minutes
`--step N` says that the track has a position every N seconds, from 2 to 3600, and fills in the
seconds between. Without it, a second that the track leaves out is never usable.

    awk '$1 % 900 == 0' tmp/track.txt > tmp/sparse.txt
    tmp/orbitcheck --step 900 example/upload.txt tmp/sparse.txt

```text
Sets, with a limit of 2 m
  alpha: usable 0 to 15212 (4:13:33)
    largest errors: 1.994 m (up 1.355, forward 1.419, sideways 0.354)
    largest doubt: 0.264 m
    may be over the limit at 15213: 1.996 m (up -1.356, forward -1.421, sideways -0.355), doubt 0.004 m
  bravo: usable 14400 to 30000 (4:20:01)
    largest errors: 1.990 m (up 0.981, forward 1.731, sideways 0.058)
    largest doubt: 0.014 m
    may be over the limit at 30001: 1.992 m (up -0.982, forward -1.732, sideways 0.039), doubt 0.008 m
  charlie: usable 30600 to 42300 (3:15:01)
    largest errors: 0.555 m (up 0.102, forward 0.544, sideways 0.040)
    largest doubt: 0.209 m
    the track has no position at 42301

Schedule, 0 to 43199 (12:00:00)
  covered   0 to 15212 (4:13:33) by alpha
  covered   15213 to 30000 (4:06:28) by bravo
  uncovered 30001 to 30599 (0:09:59)
  covered   30600 to 42300 (3:15:01) by charlie
  uncovered 42301 to 43199 (0:14:59)

FAIL: 41702 s covered, 1498 s uncovered, 2 gaps, 0 unusable sets
```

- Positions that are exactly N seconds apart form a **run**. A longer wait is a **hole**, and a shorter
  one is bad input. Every second within a run of ten or more positions is filled, and no other is. This
  track's last position is at 42300, so give one that reaches past the schedule.
- A **filled position** is on the polynomial of degree nine through the run's ten nearest positions:
  five on each side, or else its first or last ten. Its **doubt** is its distance from the position
  that the nearest eight give. A given position is used as it stands, and has no doubt.
- A filled second passes only if its error plus its doubt is at least 1 mm under the limit. One that
  fails is "over the limit" if its error less its doubt is, and otherwise "may be over the limit".
  The largest errors don't include the doubt.

**Doubt is an estimate, not a bound.** It misses the track's own rounding, and most of a thruster burn
between two positions. So give a track with a burn at every second.

**It can also miss the error of filling a smooth track, if the step is too long for the orbit.** With an
eccentricity of 0.5 and `--step 1800`, a set that's 5.251 m out passed a limit of 2 m, with a doubt of
0.596 m. `--step 900` failed it. The positions given can't show this, so choose a step that suits:

| Orbit | Semi-major axis | Eccentricity | Longest step that suits | Error, doubt with it | Doubt first fell short at |
|-|-:|-:|-:|-:|-:|
| Low | 6,800 km | 0.001 | **120** | 0.002 m, 0.033 m | 300, by 2.8 m |
| Low | 7,500 km | 0.05 | **120** | 0.009 m, 0.093 m | 900, by 19 km |
| GPS-like | 26,560 km | 0.02 | **900** | 0.029 m, 0.515 m | no step |
| Geostationary | 42,164 km | 0.001 | **1800** | 0.002 m, 0.030 m | no step |
| Inclined geosynchronous | 42,164 km | 0.075 | **900** | 0.001 m, 0.036 m | no step |
| Eccentric | 27,980 km | 0.16 | **300** | 0.000 m, 0.002 m | 3600, by 3.3 km |
| Eccentric | 26,560 km | 0.3 | **300** | 0.006 m, 0.068 m | 1800, by 49 m |
| Eccentric | 26,560 km | 0.5 | **120** | 0.000 m, 0.005 m | 900, by 41 m |
| Eccentric | 13,600 km | 0.5 | **60** | 0.003 m, 0.028 m | 600, by 72 km |

A step suits here if every filled position was within 5 cm of the true one, which is meant for a limit of
meters. The error and doubt are the largest anywhere in a run, including its ends. The last column is the
shortest step where an error exceeded its doubt by over 1 mm. Between the two, doubt grows quickly and
fails good sets.

`python3 bench/steps.py` measures these, with steps of 30, 60, 120, 300, 600, 900, 1800 and 3600, all the
way around six to nine orbits of each kind. They're samples, not bounds. Its tracks aren't rounded, and feel
only a flattened Earth and the Moon. A real low orbit is rougher, so may need a shorter step.

## Handing over between message frames
A satellite changes sets between message frames. `--frame N` gives a frame's length in seconds, from 1 to
3600, and moves each handover back to the first second of its frame. It works with or without `--step`.
`--frame 1` is the same as leaving it out.

    tmp/orbitcheck --frame 30 example/upload.txt tmp/track.txt

```text
Schedule, 0 to 43199 (12:00:00)
  covered   0 to 15209 (4:13:30) by alpha
  covered   15210 to 30005 (4:06:36) by bravo
  uncovered 30006 to 30599 (0:09:54)
  covered   30600 to 43199 (3:30:00) by charlie
```

- A **handover** is where one set's stretch is followed directly by another's. Frames begin at the
  multiples of N. Which set follows which is chosen before anything moves.
- A stretch that's left with no seconds isn't listed, and its set doesn't count as unusable.
- The schedule's ends and the edges of gaps stay, so a handover moves back no further than those. Each
  set's own lines, the last line and the exit code are the same as without the option.

**A handover stays in the middle of its frame if the new set isn't usable yet where it would move to,**
since nothing has checked that set before its `start`. Nobody can command such a switch, so the report
flags it, even if the last line says PASS. If bravo started at 15212, the schedule would have:

```text
  covered   15215 to 30005 (4:06:31) by bravo
    takes over in mid-frame: needs a start no later than 15210
```

The second named is where the handover would have moved to: its frame's first second or, if that's later,
the first of the schedule or the first after the last gap. A stretch that begins the schedule or follows a
gap isn't a handover, and is never flagged.

## Files that change
Either file is refused, with exit code 2 and no report, if **any program has it open for writing** when
reading begins, even if nothing is written. A memory map counts as open. A file is also refused if it's
**written to during the run,** whatever its modification time says. So is a file on standard input that
was opened for writing too (`- <> track`), or that has been partly read. Pipes and terminals are read as
they come.

To replace a file safely, write a new one, close it and rename it over the old. A run that has begun
judges the version that it opened. A rename, a removal or a `chmod` could hide a write that kept the size
and the modification time, so the file is then read again, which takes as long again. It's refused if the
upload or any usable period comes out differently, and otherwise the report is of that second reading.

**The system can't always say whether a file is open for writing,** and the run then goes on. It can't:
- on anything but Linux with `/proc`, or on a disk that isn't local, such as NFS;
- for another user's file, unless you're root;
- for a file that has lost its name, as to a rename just after it was opened;
- for other programs that have standard input's file open (`- < track`), or for a name such as
  `/dev/stdin` or `/dev/fd/3`. The system only answers for the file's own name, and the checker may only
  use names that its command line gives.

**A mix of two versions can then pass,** if the writer was there before the run: with a write that's
already under way, or through a memory map. So can an upload whose writer hasn't finished. To be safe,
give both files by name, as their owner.

Writes during the run are told by the file's size and its times of modification and of last change.
Those can miss a write:
- within a tick of the disk's clock after the one before it, which is a few milliseconds on most disks;
- through a memory map that's opened during the run, on a disk in memory such as `/dev/shm`. That's only
  noticed if the system says that the writer is still there at the end;
- on a disk that keeps no time of last change or gives it late, as FAT and NFS may.

## What's proved, and what's tested
The proofs begin with the upload and the track's positions once they've been read, and end with the
figures that the report is written from. They hold however the work is shared among the processor's cores.

There are two SIMD solvers. The **full solver** gives Kepler's equation three of Halley's refinements.
The **estimator** gives it one at each second, from a guess that the full solver supplies for a nearby
second. The two agree within a margin, which is about 0.1 mm for a GPS orbit and errors of 2 m.
Wherever that margin could change the report, the full solver decides. It also takes all of a set
that the estimator doesn't suit, such as one with corrections of over 0.0057 degrees, and every set
if `--step` is given.

An *error* below is the one that the full solver finds. With `--step`, *the track* is the positions that
were filled in and judged, and nothing is proved of how close those are to where the satellite really is.

### Proved
- A set's usable period begins at its `start` and lies in the schedule, and the track has a position for
  every second of it.
- The period isn't cut short: the second after it fails for the reason given. If the reason is its
  error, that error plus any doubt is over the limit or within 1 mm of it, and the figures are that
  second's.
- A set's largest doubt is exactly the largest in its period.
- Every second of the schedule is in exactly one covered or uncovered stretch, and no other second is.
- A second is uncovered only if no set is usable then. Otherwise it's covered by the usable set that
  started first, or on a tie, the one that's first in the upload.
- `--frame` makes one exception to that order: a usable set may take over early from one that it
  outlasts, but only within the frame where that one stops being usable. The gaps don't change.
- With `--frame`, a handover is in the middle of a frame only if the new set's `start` is after that
  frame's first second, and isn't where the schedule begins or a gap ends.
- A stretch is flagged just when it's a handover in the middle of a frame. The second named is where it
  would have moved to, and is before its set's `start`. Printing the flag under its stretch is only tested.
- The last line is worded as PASS just when every second is covered and every set is usable. Once the
  report is written, the exit code is 0 if so and 1 if not. It's 3 if the report couldn't be written.
- If either file is refused, there's no report, and the exit code is 2.
- The full solver's SIMD loops give exactly the errors that it gives one second at a time.
- Under `--step`, the seconds that are taken from a run to be judged are all given or may be filled, and
  begin at the first such second that was asked for. Asking for all that the sets need is only tested.
- A given position is used as it stands, with no doubt. A filled one and its doubt are worked out from
  its run's ten nearest positions. The arithmetic that does so is only tested.
- A second is filled before its run has ended only if no later position could change it.

### Proved on one assumption
- At every usable second, and so at every covered one, the error plus any doubt is at least 1 mm under
  the limit. No coordinate is out by more than the limit then.
- The largest errors are the largest in the period, to the nearest millimeter.
- The periods, the reasons, the largest doubts and those millimeters are the same however the work is
  shared, and whichever seconds the estimator takes.

The assumption is that **the estimator keeps its margin** for that set on that track. It takes up to 128
seconds at a time, and its largest errors for them must be within the margin of the full solver's. That's only
tested: 580,000 random sets used less than a third of the margin, and 54,500 extreme ones at most 36% of it.
All that's done with the estimates is proved. `--step` doesn't use the estimator, so nothing is assumed
with it.

### Checked on every run
- Every number must be in its range, and the track's positions must be in order and far enough apart.
- Neither file may have a writer or be written to, within the limits under
  [Files that change](#files-that-change).
- The results that come back from the cores must be for the very sets and seconds that they were asked about,
  and none may be missing or out of order. A proof can't follow a value from one core to another.

### Only tested
- The solvers' positions are compared with two plain solvers' across the format's ranges, one of them against
  the built program. In 300,000 random sets near the end of their reach, the full solver's largest difference
  was 0.022 mm. The directions of an error's up, forward and sideways parts are tested too.
- Tests show that each number in the files is read rightly, that bad input is refused, and that sharing the
  track among the cores loses no line. Of the SIMD reader, it's proved only that working out a line's layout
  can't panic.
- No proof says that the sets, the limit and the positions that are judged are the ones that were read.
- Filled positions and doubts are compared with Lagrange's formula, to 0.02 mm across the track's whole range.
  The built program's reports are compared with exact fractions.
- Under `--step`, the program divides the track into runs and fills only the seconds that a set may need. Its
  results are compared with those from filling the whole track, for many ways of sharing the work.
- Reading the options is only tested, including that leaving out `--frame` moves nothing.
- So is putting the figures into words, including the last line's totals, and printing them.
- The proofs say nothing of a run that panics, so only tests show that valid input always gets a report.

## Speed
    python3 bench/load.py tmp/load
    tmp/orbitcheck tmp/load/upload.txt tmp/load/track.txt

That's 2,160 sets against 180 days of track (835 MB). On a 4-core Intel Xeon with AVX-512, and with the
file in the system's cache, it takes about 0.11 s and 6.5 MB, or 40% longer with only AVX2. Over a
third of that time is the system's, copying the file. Memory doesn't grow with the number of lines.

From a pipe it takes about 0.8 s, which is the pipe's own speed. Lines are read fastest if they have
single spaces and a fixed number of decimal places, with at most 15 digits in a number and 64 bytes in
all.

With `--step 300`, the same 180 days take about 0.25 s and 10 MB. Seconds are filled 4,096 at a time, and
only while some set may be usable. Ten million lines that no set needs take about 0.3 s and 13 MB, or a
fifth longer than without `--step`. Every core reads, but until the last few megabytes of the track,
filling and judging mostly get one. So those 180 days take 0.8 s with `--step 30`, and 2.5 s with
`--step 2`.

## Working on the program
`stet prove --thorough` checks the proofs, and `stet test --thorough --scripts` runs the tests.
[NOTES.md](NOTES.md) has the rules that comments cite by number.

- [src/survey.stet](src/survey.stet) chooses how a track is read, and hands it to
  [src/dense.stet](src/dense.stet) or, with `--step`, to [src/sparse.stet](src/sparse.stet). That handing over
  is only tested.
- [src/rules.stet](src/rules.stet) says what a right result for a set is, and
  [src/errors.stet](src/errors.stet) defines an error apart from the code that works it out.
  [src/run.stet](src/run.stet) has the claims about filling.
- The one assumption is `Estimator.keeps_margin`, in [src/estimate.stet](src/estimate.stet).
- [test/cases.jsonl](test/cases.jsonl) has whole runs in the owner's format. To add a case, append its line.
