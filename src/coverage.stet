// Divides the schedule into stretches that a set covers, and the gaps between them.
import ./seconds { Boundary, Period }

// `set` is the position of the set that covers the period, or none for a gap. If that set takes
// over in mid-frame, src/handovers.stet flags it with the latest start that would let the handover
// move.
pub data Stretch { period: Period, set: Size?, needed_start: Boundary? = none }
  where set is not none or needed_start is none

type Offer { period: Period, set: Size }

// The stretches follow each other from `start` to `end`, and none is empty.
pub spec fn tiles(stretches: [Stretch], start: Int, end: Int) -> Bool {
  if stretches.size == 0 { return start == end }
  stretches[0].period.start == start
    and stretches[stretches.size - 1].period.end == end
    and (every stretch in stretches { stretch.period.start < stretch.period.end })
    and (every i in 1..stretches.size { stretches[i - 1].period.end == stretches[i].period.start })
}

// A covered stretch is inside its set's usable period, and a gap shares no second with any set's.
pub spec fn is_truthful(stretch: Stretch, usable: [Period]) -> Bool {
  Period { start, end } = stretch.period
  if stretch.set is some(set) {
    set < usable.size and usable[set].start <= start and end <= usable[set].end
  } else {
    every period in usable {
      period.start == period.end or period.end <= start or end <= period.start
    }
  }
}

// Of two sets, the one that started first goes first, or on a tie, the one that's first in the
// upload.
pub spec fn goes_before(usable: [Period], a: Int, b: Int) -> Bool {
  0 <= a < usable.size
    and 0 <= b < usable.size
    and (usable[a].start < usable[b].start or (usable[a].start == usable[b].start and a < b))
}

// Every set that goes before the one that covers the stretch has ended by then.
pub spec fn is_in_turn(stretch: Stretch, usable: [Period]) -> Bool {
  every other, period in usable {
    if stretch.set is some(set) and goes_before(usable, other, set) {
      period.is_empty() or period.end <= stretch.period.start
    }
  }
}

// Lists the schedule in order, given each set's usable period. Where periods overlap, a set stays
// on the air until its period ends, and the usable set that started first takes over.
pub fn divide(schedule: Period, usable: [Period]) -> List<Stretch> {
  proved require every period in usable {
    schedule.start <= period.start and period.end <= schedule.end
  }

  claim tiles(result, schedule.start, schedule.end)
  claim every stretch in result {
    schedule.start <= stretch.period.start and stretch.period.end <= schedule.end
  }

  claim every stretch in result { is_truthful(stretch, usable) }
  claim every stretch in result { is_in_turn(stretch, usable) }

  // Every second of the schedule is listed exactly once, and no other second is listed.
  claim every second: Int {
    result.count(stretch => stretch.period.has(second)) == if schedule.has(second) { 1 } else { 0 }
  }

  var offers = List.filled_by(usable.size, set => Offer { period: usable[set], set })
  offers.sort_by(offer => offer.period.start)
  prove every offer in offers {
    offer.set < usable.size and offer.period == usable[offer.set]
  }

  prove every period in usable {
    any offer in offers { offer.period == period }
  }

  prove every set in 0..usable.size {
    any offer in offers { offer.set == set }
  }

  prove every k in 0..offers.size {
    every j in 0..k { goes_before(usable, offers[j].set, offers[k].set) }
  }

  var stretches = List<Stretch>()
  var reached: Boundary = schedule.start
  for at, offer in offers {
    invariant every done in offers[..at] { done.period.is_empty() or done.period.end <= reached }
    invariant every stretch in stretches { is_truthful(stretch, usable) }
    invariant every stretch in stretches { is_in_turn(stretch, usable) }

    Period { start, end } = offer.period
    if start == end or end <= reached { continue }
    if reached < start {
      stretches.push(Stretch { period: Period { start: reached, end: start }, set: none })
      reached = start
    }

    stretches.push(Stretch { period: Period { start: reached, end }, set: offer.set })
    reached = end
  }

  if reached < schedule.end {
    stretches.push(Stretch { period: Period { start: reached, end: schedule.end }, set: none })
  }

  stretches
}
