# Notes

## Rules that must always hold
1. A usable period never includes a second that is neither given nor filled, or whose error plus doubt
   exceeds the limit. A given position has no doubt, and only `--step` fills any.
2. A usable period is never cut short: the second after it fails for the reason that's reported.
3. Every second of the schedule is listed exactly once: as covered by a set that's usable then, or as
   uncovered if no set is.
4. `--frame` only moves handovers, and flags a listed one just when it isn't at a frame's first second.
   Each set's own lines, the gaps, the last line and the exit code are the same with it as without.
5. The SIMD solvers' positions are within 1 mm of a plain solver's, for every set that's accepted.
6. Input that's malformed or out of range is refused with the reason, and gets no report.
7. The report is what the full solver alone would give, however the track is cut into parts and
   however many cores read it.
8. A report is about one version of the track and one of the upload, within the limits that README.md
   gives. A file that's open for writing when reading begins, or is written to during the run, is refused.
9. A filled position depends only on its own run. Nothing is filled in a hole, in a run of fewer than
   ten positions, or before or after the track.

## Other rules
- An upload with no sets is accepted, and its whole schedule is one gap. A track with no positions is
  refused.
- An upload has no end mark, and its last line needs no line break. One that's cut short between sets,
  or among a set's optional keys, is judged as it stands.
- A set's name has only ASCII letters, digits, `-`, `_` and `.`, and no two sets share one.
- A key that's unknown or given twice is refused, and so is `schedule` or `limit` after the first set.
- A file that begins with a byte-order mark is refused at line 1.
- The track may reach outside the schedule. Those lines must be valid too, and are only used for
  filling.
- Only the first mistake in the input is reported. The upload is read before the track, and a bad line
  anywhere in it comes before what a set as a whole gets wrong, such as a missing key. A write that a
  file's times show is reported in place of any mistake in that file.
- A position that's after the one before it by less than the step gets a message that gives the step.
  One that isn't after it at all gets a message that doesn't.
- A filled second is worded as one, with its doubt, even if that's 0.
- A handover's flag doesn't say that the set would be usable from the second that it names.
- A file is watched for writes from when it's opened until the track has been judged, and the track is
  opened once the upload has been read. Adding lines counts as a write, but opening the file for writing
  in that time doesn't. It also counts if the file's time of last change moves while its name, links,
  mode and owner end up as they were, as after `touch -a`, since that can't be told from a write.
