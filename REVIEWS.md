# Reviews
Each review describes the commit that it names. Since then, their bugs have been fixed, within the limits
under "Files that change" in README.md. A handover in mid-frame is flagged, the last line has no commas,
and README.md says which steps suit which orbits.

## 2027-01-07, at b476336
A second review of the same code, which looked where the one below didn't. Its two bugs are still open.

### Bugs
**1. A track that's overwritten through a memory map gets PASS and exit code 0, though both of its
versions fail.** This is a third way to the false PASS below, and the right answer is the same, by rule 8:
a refusal with exit code 2, or else one version's FAIL. The track is given by name, and no write is under
way when the run begins. The writer has had the file mapped since it last wrote to those pages, a second
earlier. It never touches the file's times, and the system changes neither of them. The program printed
`PASS: 15000 s covered` in 10 runs of 10, though the file never held a track that passes.

With `up`, `early` and `late` from the review below, in tmp/:

```sh
cp late t; python3 -c "
import mmap, subprocess, time
early, late = open('early', 'rb').read(), open('late', 'rb').read()
f = open('t', 'r+b'); m = mmap.mmap(f.fileno(), 0)
def put(new): m[:10**5] = new[:10**5]; m[-2 * 10**6:] = new[-2 * 10**6:]
put(late); time.sleep(1)
p = subprocess.Popen(['./main', 'up', 't']); time.sleep(0.01); put(early); p.wait()"
```

### Known gaps that could hurt, for the owner to decide
- **`--step` can pass a set that's well over the limit on a smooth track, with no burn.** It takes a long
  step on an eccentric orbit. Below, the set is 5.2 m out at every second, and the limit is 2 m. The track
  at every second gives FAIL, but `--step 1800` gives PASS, with errors up to 0.474 m and doubts up to
  0.596 m. That follows the ticket's rule, and README.md calls doubt an estimate. But it names only
  rounding and burns as what doubt misses.

  I fitted that set to the filled positions, and it's rare by chance. In 8,000 random uploads with errors
  near the limit, I found 8 with a usable second that was really over it, by up to 5%. All had a limit of
  100 m or more, a step of 900 s or more, and an eccentricity of 0.16 or more. None had a GPS-like,
  geostationary or low orbit.

```sh
printf '%s\n' 'schedule 300 599' 'limit 2' 'set a' 'start 300' 'epoch 0' 'semi_major_axis 26559998' \
  'eccentricity 0.5' 'inclination 63' 'node -0.000006' 'perigee 30.000005' 'mean_anomaly 137.999989' > oval
PYTHONPATH=../test python3 -B -c "
import collections, reference
o = collections.defaultdict(float, semi_major_axis=26560000, eccentricity=0.5, inclination=63,
                            perigee=30, mean_anomaly=138)
for t in range(16201): print('%d %.4f %.4f %.4f' % (t, *reference.position(o, t)))" > full
./main oval full                                      # FAIL: over the limit at 300: 5.251 m
awk '$1 % 1800 == 0' full | ./main --step 1800 oval - # PASS: 300 s covered
```

- **From 1,000 up, the last line's counts have commas, though its seconds don't:** `FAIL: 947 s covered,
  79999054 s uncovered, 947 gaps, 1,053 unusable sets`. A script that looks for the digits before
  "unusable" would read 53. Nothing specifies the form.

### Tried, and found right
- 17,000 runs that moved a mistake, a hole, a spike, a repeated stretch or the track's end across a cut
  between parts, a byte at a time. They used a file and a pipe, LF and CR LF, and steps of 2 and 900 or none.
- 1,800 sets on 1 to 256 threads, with good tracks and with several bad lines. The report or the first
  mistake was always the same. So was the report without AVX-512, under valgrind.
- The ticket's "as before, and no slower", against a build of 4e4f20f on 180 days of track.
- Tracks from a socket, a terminal, a non-blocking or named pipe, a deleted file and a connection that was
  reset. Uploads from slow pipes, odd file names, closed standard streams, and few file handles.
- Signals during a run. One that ends it leaves no report, and stopping and resuming it changes nothing.
- A track of 4.4 GB and 4.4 billion lines, with a mistake on the last. Forty million positions, with and
  without holes and `--step`, took under 30 MB.

## 2027-01-07, at 789c16a

### Bugs
In both, a track that's overwritten in place gets **PASS and exit code 0, though both of its versions
fail.** The right answer is a refusal with exit code 2, or else one version's FAIL. README.md says "A
track is refused if its file changes while it's being read", and rule 8 in NOTES.md says that a report
is about one version. Each happened in 10 runs of 10, on ext4 with four cores.

After `stet build`, this makes two tracks of one size, each with one position that's 50 m out. The 400 MB
of comments stand in for a long track.

```sh
cd tmp; python3 ../example/track.py > track
sed 's/^schedule .*/schedule 0 14999/; /^set bravo/,$d' ../example/upload.txt > up
spoil() { awk -v s=$1 'NR > 1 && $1 == s { $2 = sprintf("%.4f", $2 + 50) } 1
  NR == 7000 { for (i = 0; i < 4e6; i++) printf "#%098d\n", 0 }' track; }
spoil 100 > early; spoil 14000 > late
./main up early  # FAIL: 100 s covered
./main up late   # FAIL: 14000 s covered
```

**1. One long write is already under way when the run begins.** The track is given by name, and the
writer doesn't empty the file first. The program printed `PASS: 15000 s covered`, with no warning.

```sh
cp early t; python3 -c "
import subprocess, threading, time
threading.Thread(target=open('t', 'r+b').write, args=[open('late', 'rb').read()]).start()
time.sleep(0.01); subprocess.run(['./main', 'up', 't'])"
```

**2. The track is standard input, and is open for writing too,** as with the shell's `<> t`. The program
printed `PASS: 15000 s covered`, though the file's modification time changed during the run and nothing
had read from it before. With `'rb'` for `stdin`, the same change is refused.

```sh
cp late t; python3 -c "
import subprocess, time
new = open('early', 'rb').read(); f = open('t', 'r+b')
p = subprocess.Popen(['./main', 'up', '-'], stdin=open('t', 'r+b')); time.sleep(0.02)
f.write(new[:10**5]); f.seek(len(new) - 2 * 10**6); f.write(new[-2 * 10**6:]); f.close(); p.wait()"
```

### Known gaps that could hurt, for the owner to decide
- **A handover that stays in the middle of a frame isn't flagged.** Take the example without charlie,
  with `schedule 0 29999`, and with bravo starting at 15212. `--frame 30` hands over at 15215 and says
  PASS. A satellite can't change sets then: at 15210 bravo is unchecked, and until 15240 alpha would be
  on the air for 25 s after its usable period. This is NOTES.md's open question.
- **Two changes that NOTES.md says aren't noticed give the same false PASS as the bugs above.** One keeps
  the file's size and puts its modification time back. The other is on standard input that another
  program has read some of.
- **`--step` can pass a set across a thruster burn.** With `--step 900`, a burn of 1 cm/s made a set usable
  for 40 s longer than the full track does. Burns that took the satellite 7 m away and back between two
  positions gave PASS, with a largest doubt of 0.263 m. The owner has accepted this, and README.md warns
  of it.
- **An upload that's cut short can turn FAIL into PASS,** if it loses a whole unusable set that the
  schedule doesn't need. The owner has decided against an end mark.

### Tried, and found right
- 3,000 random uploads (19,000 sets and 1,100 handovers) against a second-by-second model, each from a file
  and a pipe. They had the ends of the elements', limit's and clock's ranges, holes, spikes, ties,
  `--step`, `--frame`, eleven ways of writing numbers, tabs, CR LF and long comments.
- 2,500 tracks with one byte changed, added or dropped, read by the quick readers and by the plain one.
- 700 smooth orbits with steps of 300 to 1800 s: no usable second was over the limit on the true track.
- Bad options and numbers, and files that were swapped, doubled, cut short, compressed or linked. A track
  that was renamed over, or overwritten after the run began. Pipes that paused for two minutes, the report
  piped back in, and an output that was full or closed.
- A million sets, a `--step 3600` track over the whole clock, and a line of 400 MB. None took over 5 s.
