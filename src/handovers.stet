// Moves each change from one set to the next back to the start of its message frame, and flags
// those that can't move.
import ./coverage { Stretch, goes_before, is_in_turn, is_truthful, tiles }
import ./seconds { Boundary, Frame, Period }

spec fn frame_start(second: Int, frame: Frame) -> Int { second / frame * frame }

spec fn is_covered(usable: [Period], second: Int) -> Bool {
  any period in usable { period.has(second) }
}

// A set with this period had started when the frame of `second` began, or else it started just
// after a gap or with the schedule.
spec fn is_ready(usable: [Period], period: Period, second: Int, frame: Frame) -> Bool {
  period.start <= frame_start(second, frame) or not is_covered(usable, period.start - 1)
}

// A set that's ready may take over from one that it outlasts, in the frame where that one ends.
pub spec fn may_relieve(
  usable: [Period],
  own: Period,
  theirs: Period,
  second: Int,
  frame: Frame,
) -> Bool {
  theirs.end < own.end
    and frame_start(theirs.end, frame) <= second
    and is_ready(usable, own, theirs.end, frame)
}

// Every set that goes before the one that covers the stretch has ended by then, or may be relieved.
spec fn is_not_early(stretch: Stretch, usable: [Period], frame: Frame) -> Bool {
  every other, period in usable {
    if stretch.set is some(set) and goes_before(usable, other, set) {
      period.is_empty()
        or period.end <= stretch.period.start
        or may_relieve(usable, usable[set], period, stretch.period.start, frame)
    }
  }
}

// A set only takes over from another in the middle of a frame if it isn't ready.
pub spec fn is_not_late(stretch: Stretch, usable: [Period], frame: Frame) -> Bool {
  start = stretch.period.start
  set = stretch.set else return true
  start == frame_start(start, frame)
    or not is_covered(usable, start - 1)
    or (set < usable.size and not is_ready(usable, usable[set], start, frame))
}

// Going back from `due`, this is the first second that begins a frame, or that no usable one comes
// just before.
pub spec fn is_wanted(usable: [Period], second: Int, due: Int, frame: Frame) -> Bool {
  frame_start(due, frame) <= second < due
    and (every between in second..due { is_covered(usable, between) })
    and (second == frame_start(due, frame) or not is_covered(usable, second - 1))
}

// A flag names the second that's wanted. A stretch with no flag isn't a handover in mid-frame.
spec fn is_flagged_rightly(stretch: Stretch, usable: [Period], frame: Frame) -> Bool {
  start = stretch.period.start
  if stretch.needed_start is some(second) { return is_wanted(usable, second, start, frame) }
  stretch.set is none or start == frame_start(start, frame) or not is_covered(usable, start - 1)
}

// `start` is where the stretch begins once its handover has moved.
spec fn begins_rightly(stretch: Stretch, start: Int, usable: [Period], frame: Frame) -> Bool {
  due = stretch.period.start
  set = stretch.set else return start == due
  set < usable.size
    and start
      == if is_ready(usable, usable[set], due, frame) {
        max(frame_start(due, frame), usable[set].start)
      } else {
        due
      }
}

// Returns where a handover at `due` moves to, if it can. The seconds just before `covered_from` are
// in a gap or outside the schedule, so no handover moves past it.
fn wanted_second(due: Boundary, covered_from: Boundary, frame: Frame) -> Boundary {
  max(due - due % frame, covered_from)
}

// Returns when a set takes over, if the set before it lasts until `due`.
fn handover_second(
  due: Boundary,
  usable: Period,
  covered_from: Boundary,
  frame: Frame,
) -> Boundary {
  earlier = wanted_second(due, covered_from, frame)

  // Rule 3: a set can't take over before it's usable.
  if usable.has(earlier) { earlier } else { due }
}

// `stretches` divide the schedule among the sets whose periods are `usable`. Any that's left with
// no seconds is dropped.
pub fn move_handovers(
  schedule: Period,
  usable: [Period],
  stretches: [Stretch],
  frame: Frame,
) -> List<Stretch> {
  proved require tiles(stretches, schedule.start, schedule.end)
  proved require every stretch in stretches { stretch.period.end <= schedule.end }
  proved require every period in usable { schedule.start <= period.start }
  proved require every stretch in stretches {
    is_truthful(stretch, usable) and is_in_turn(stretch, usable)
  }

  claim tiles(result, schedule.start, schedule.end)
  claim every stretch in result {
    schedule.start <= stretch.period.start and stretch.period.end <= schedule.end
  }

  claim every stretch in result { is_truthful(stretch, usable) }
  claim every stretch in result { is_not_early(stretch, usable, frame) }
  claim every stretch in result { is_not_late(stretch, usable, frame) }
  claim every stretch in result { is_flagged_rightly(stretch, usable, frame) }
  claim result.filter(stretch => stretch.set is none)
    == stretches.filter(stretch => stretch.set is none)

  // Every second of the schedule is still listed exactly once, and no other second is listed.
  claim every second: Int {
    result.count(stretch => stretch.period.has(second)) == if schedule.has(second) { 1 } else { 0 }
  }

  var moved = List<Stretch>()
  var start: Boundary = schedule.start, covered_from: Boundary = schedule.start
  for at, stretch in stretches {
    invariant schedule.start <= covered_from <= start <= schedule.end
    invariant not is_covered(usable, covered_from - 1)
    invariant if at < stretches.size {
      begins_rightly(stretches[at], start, usable, frame)
    } else {
      start == schedule.end
    }

    invariant if at < stretches.size {
      every second in covered_from..stretches[at].period.start { is_covered(usable, second) }
    }

    invariant tiles(moved, schedule.start, start)
    invariant every second: Int {
      moved.count(each => each.period.has(second))
        == if schedule.start <= second < start { 1 } else { 0 }
    }

    var end = stretch.period.end
    if stretch.set is none {
      covered_from = end
    } else if at + 1 < stretches.size and stretches[at + 1].set is some(next) {
      end = handover_second(end, usable[next], covered_from, frame)
    }

    if start < end {
      wanted = wanted_second(start, covered_from, frame)
      needed_start = if wanted < start { some(wanted) } else { none }
      moved.push(Stretch { period: Period { start, end }, set: stretch.set, needed_start })
      start = end
    }
  }

  moved
}
