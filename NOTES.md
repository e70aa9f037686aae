# Notes

## Open questions
SPEC.md leaves these open. Each says what the program does until the owner decides.

- **May the track be sparser than one position a second?** Tracks are often published every few
  minutes. The program doesn't interpolate, as that would add an error that it can't bound. A second
  that the track leaves out is never usable.
- **Is the limit on the whole error, or on each part?** It's on the straight-line distance, which is
  the stricter reading. The three parts are only reported.
- **Where does a usable period begin?** At the start that the controller gives for the set. It ends
  before the first second that fails, even if later ones would pass again.
- **Which orbits and times must it handle?** A fixed number of refinements only meets a stated
  distance within some range. The format allows eccentricities up to 0.5, and a set is good for at
  most 30 days either side of its epoch.
- **Should an upload have to mark its end?** One that's cut short among a set's optional keys, even in
  the middle of a number, is judged as it stands, with no warning. Its last line needs no line break,
  though the track's does. An `end` line would catch that, but would refuse today's uploads.
- **Should a byte-order mark be skipped?** Some editors put one at the start of a file. Either file is
  then refused at line 1, with a message that doesn't mention the mark.

## Rules that must always hold
1. A usable period never includes a second whose error exceeds the limit, or a second that the track
   has no position for.
2. A usable period is never cut short: the second after it fails for the reason that's reported.
3. Every second of the schedule is listed as covered or uncovered, exactly once.
4. A second is listed as covered only by a set that's usable then, and as uncovered only if no set
   is.
5. The SIMD solvers' positions are within 1 mm of a plain solver's, for every set that's accepted.
6. Input that's malformed or out of range is refused with the reason, and gets no report.
7. The report is what the full solver alone would give, however the track is cut into parts and
   however many cores read it.
8. A report is about one version of the track, even if its file is overwritten during the run.

## Other rules
- Where usable periods overlap, the schedule keeps a set on the air until its period ends. Then the
  usable set that started first takes over, and a tie goes to the one that's first in the upload.
- An upload with no sets is accepted, and its whole schedule is one gap. A track with no positions is
  refused.
- The track may reach outside the schedule. Those lines must be valid too, but aren't used.
- A change to the track's file is told by its size and modification time, so lines that are added
  count too. It's reported in place of any mistake in the track. It isn't noticed on standard input
  that another program has already read some of.
- A set's name has only ASCII letters, digits, `-`, `_` and `.`, and no two sets share one.
- A key that's unknown or given twice is refused, and so is `schedule` or `limit` after the first set.
- Only the first mistake in the input is reported. The upload is read before the track, and a bad line
  anywhere in it comes before what a set as a whole gets wrong, such as a missing key.
