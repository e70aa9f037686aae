# Notes

## Open questions
- **May the checker read any file, so as to ask whether standard input has another writer?** With
  `- < track`, the system only answers for the file's own name, so that needs `may read anything` in
  package.stet. The ticket allows only the access that tells what standard input is. So a write that's
  already under way, or a memory map that's already open, is missed there, and README.md says so.

## Rules that must always hold
1. A usable period never includes a second that is neither given nor filled, or whose error plus doubt
   exceeds the limit. A given position has no doubt, and only `--step` fills any.
2. A usable period is never cut short: the second after it fails for the reason that's reported.
3. Every second of the schedule is listed as covered or uncovered, exactly once.
4. A second is listed as covered only by a set that's usable then, and as uncovered only if no set
   is.
5. The SIMD solvers' positions are within 1 mm of a plain solver's, for every set that's accepted.
6. Input that's malformed or out of range is refused with the reason, and gets no report.
7. The report is what the full solver alone would give, however the track is cut into parts and
   however many cores read it.
8. A report is about one version of the track and one of the upload, within the limits that README.md
   gives. A file that's open for writing when reading begins, or is written to during the run, is refused.
9. A filled position depends only on its own run. Nothing is filled in a hole, in a run of fewer than
   ten positions, or before or after the track.
10. `--frame` only moves and flags handovers. Each set's own lines, the gaps, the last line and the exit
    code are the same with it as without.
11. With `--frame`, a listed handover is flagged just when it isn't at a frame's first second.

## Other rules
- Where usable periods overlap, the schedule keeps a set on the air until its period ends. Then the
  usable set that started first takes over, and a tie goes to the one that's first in the upload.
  `--frame` then moves each handover back to its frame's first second, if the new set is usable there.
- If the schedule begins or a gap ends within a handover's frame, the handover moves back only that far,
  and again only if the new set is usable there. The old set is then left with no stretch, so the new
  one's isn't a handover, and isn't flagged.
- A flag names the second that the handover would have moved to. It doesn't say that the set would be
  usable from there, as nothing has checked it before its `start`.
- `--frame 1` moves and flags nothing, and is the same as leaving the option out.
- An upload with no sets is accepted, and its whole schedule is one gap. A track with no positions is
  refused.
- The track may reach outside the schedule. Those lines must be valid too, and are only used for
  filling.
- With `--step`, a position that isn't after the one before it is refused in the same words as without.
  One that's after it by less than the step gets a message that gives the step.
- A filled second is worded as one, with its doubt, even if that's 0.
- For each file, the run lasts from when it's opened until the track has been judged. The track is opened
  once the upload has been read. Lines that are added count as a write. A write that the file's times
  show is reported in place of any mistake in that file.
- A program that opens a file for writing during the run, and writes nothing, doesn't get it refused.
- A file is refused as changed if its time of last change moves while its name, links, mode and owner end
  up as they were, as after `touch -a`. That can't be told from a write.
- An upload has no end mark, and its last line needs no line break. One that's cut short among a set's
  optional keys is judged as it stands.
- A file that begins with a byte-order mark is refused at line 1.
- A set's name has only ASCII letters, digits, `-`, `_` and `.`, and no two sets share one.
- A key that's unknown or given twice is refused, and so is `schedule` or `limit` after the first set.
- Only the first mistake in the input is reported. The upload is read before the track, and a bad line
  anywhere in it comes before what a set as a whole gets wrong, such as a missing key.
