// What the verdicts on an upload's sets mean for its schedule.
import ./coverage { Stretch, divide, tiles }
import ./handovers { is_not_late, is_wanted, may_relieve, move_handovers }
import ./rules { has_positions }
import ./seconds { Frame, Period }
import ./usable { Verdict }
import ./verdicts { Verdicts, margin_holds_on, whole }

pub spec fn is_usable(verdicts: [Verdict], second: Int) -> Bool {
  any verdict in verdicts { verdict.period.has(second) }
}

spec fn periods(verdicts: [Verdict]) -> [Period] { verdicts.map(verdict => verdict.period) }

// Of the sets that are usable at this second, `set` started first. On a tie, it's first in the
// upload. That leaves out those that it outlasts and that end within this frame, if it's ready.
// None ends within a frame of one second.
spec fn is_on_air(verdicts: [Verdict], set: Int, second: Int, frame: Frame) -> Bool {
  0 <= set < verdicts.size
    and verdicts[set].period.has(second)
    and every other, verdict in verdicts {
      (own, theirs) = (verdicts[set].period, verdict.period)
      if theirs.has(second) {
        own.start < theirs.start
          or (own.start == theirs.start and set <= other)
          or may_relieve(periods(verdicts), own, theirs, second, frame)
      }
    }
}

pub type Assessment {
  pub readonly verdicts: Verdicts,
  pub readonly frame: Frame,
  pub readonly stretches: List<Stretch>,
}
  // Rule 3: every second of the schedule is listed exactly once, and no other second is.
  claim every second: Int {
    @stretches.count(stretch => stretch.period.has(second))
      == if @verdicts.upload.schedule.has(second) { 1 } else { 0 }
  }
  claim every stretch in @stretches {
    schedule = @verdicts.upload.schedule
    schedule.start <= stretch.period.start < stretch.period.end <= schedule.end
  }
  claim tiles(@stretches, @verdicts.upload.schedule.start, @verdicts.upload.schedule.end)
  // Rule 3 again, and the choice between sets that overlap.
  claim every stretch in @stretches {
    every second in stretch.period.start..stretch.period.end {
      if stretch.set is some(set) {
        is_on_air(@verdicts.list, set, second, @frame)
      } else {
        not is_usable(@verdicts.list, second)
      }
    }
  }
  // Every handover that can be at a frame's first second is.
  claim every stretch in @stretches { is_not_late(stretch, periods(@verdicts.list), @frame) }
  // Rule 4: a stretch is flagged just when it follows another set's, in the middle of a frame.
  claim every at, stretch in @stretches {
    is_handover = at > 0 and @stretches[at - 1].set is not none and stretch.set is not none
    (stretch.needed_start is not none) == (is_handover and stretch.period.start % @frame != 0)
  }
  claim every stretch in @stretches {
    if stretch.needed_start is some(second) {
      is_wanted(periods(@verdicts.list), second, stretch.period.start, @frame)
    }
  }
  // The harm: a flag asks for a start that its set already has.
  claim every stretch in @stretches {
    if stretch.needed_start is some(second) and stretch.set is some(set) {
      second < @verdicts.upload.sets[set].start
    }
  }

// The track has a position at every second of the period. If the estimator's margin holds, the
// set's error plus any doubt is at least 1 mm under the limit there.
spec fn is_safe(verdicts: Verdicts, set: Size, period: Period) -> Bool {
  (upload, parts) = (verdicts.upload, verdicts.parts)
  set < upload.sets.size
    and has_positions(period, whole(parts))
    and (not margin_holds_on(upload, set, parts)
      or upload.terms(set).all_pass(period, whole(parts)))
}

pub fn assess(take verdicts: Verdicts, frame: Frame) -> Assessment {
  claim identical(result.verdicts, verdicts) and result.frame == frame

  // The harm: a second is covered by a set that's too far out then, or that nothing checked then.
  claim every stretch in result.stretches {
    if stretch.set is some(set) { is_safe(verdicts, set, stretch.period) }
  }

  // Rule 4: the gaps don't depend on the frame.
  claim result.stretches.filter(stretch => stretch.set is none)
    == divide(verdicts.upload.schedule, periods(verdicts.list))
      .filter(stretch => stretch.set is none)

  schedule = verdicts.upload.schedule
  usable = verdicts.list.map(verdict => verdict.period)
  stretches = move_handovers(schedule, usable, divide(schedule, usable), frame)
  prove every stretch in stretches {
    if stretch.set is some(set) { is_safe(verdicts, set, stretch.period) }
  } by {
    if stretch.set is some(set) { usable_is_safe(verdicts, set, stretch.period) }
  }

  Assessment { verdicts, frame, stretches }
}

proof fn usable_is_safe(verdicts: Verdicts, set: Size, period: Period) {
  require set < verdicts.list.size
  require verdicts.list[set].period.start <= period.start,
    period.end <= verdicts.list[set].period.end

  claim is_safe(verdicts, set, period)
}

pub fn Assessment.gaps(self) -> Int { @stretches.count(stretch => stretch.set is none) }

pub fn Assessment.unusable_sets(self) -> Int {
  @verdicts.list.count(verdict => verdict.period.is_empty())
}

// Some set is usable at every second of the schedule, and every set is usable at some second.
pub spec fn deserves_pass(verdicts: Verdicts) -> Bool {
  schedule = verdicts.upload.schedule
  (every second in schedule.start..schedule.end { is_usable(verdicts.list, second) })
    and every verdict in verdicts.list { verdict.period.start < verdict.period.end }
}

// A set that's never usable fails the upload even if others cover for it, as it mustn't be sent.
pub fn Assessment.is_pass(self) -> Bool {
  claim result == deserves_pass(@verdicts)

  spec schedule = @verdicts.upload.schedule
  prove every second in schedule.start..schedule.end {
    any stretch in @stretches { stretch.period.has(second) }
  }

  prove every stretch in @stretches {
    (stretch.set is none) == not is_usable(@verdicts.list, stretch.period.start)
  }

  @gaps() == 0 and @unusable_sets() == 0
}
