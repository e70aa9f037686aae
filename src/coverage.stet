// Divides the schedule into stretches that a set covers, and the gaps between them.
import ./seconds { Boundary, Period }

// `set` is the position of the set that covers the period, or none for a gap.
pub data Stretch { period: Period, set: Size? }

type Offer { period: Period, set: Size }

// The stretches follow each other from `start` to `end`, and none is empty.
spec fn tiles(stretches: [Stretch], start: Int, end: Int) -> Bool {
  if stretches.size == 0 { return start == end }
  stretches[0].period.start == start
    and stretches[stretches.size - 1].period.end == end
    and (every stretch in stretches { stretch.period.start < stretch.period.end })
    and (every i in 1..stretches.size { stretches[i - 1].period.end == stretches[i].period.start })
}

// A covered stretch is inside its set's usable period, and a gap shares no second with any set's.
spec fn is_truthful(stretch: Stretch, usable: [Period]) -> Bool {
  Period { start, end } = stretch.period
  if stretch.set is some(set) {
    set < usable.size and usable[set].start <= start and end <= usable[set].end
  } else {
    every period in usable {
      period.start == period.end or period.end <= start or end <= period.start
    }
  }
}

// Lists the schedule in order, given each set's usable period. Where periods overlap, a set stays
// on the air until its period ends, and the usable set that started first takes over.
pub fn divide(schedule: Period, usable: [Period]) -> List<Stretch> {
  proved require every period in usable {
    schedule.start <= period.start and period.end <= schedule.end
  }

  claim tiles(result, schedule.start, schedule.end)
  claim every stretch in result { is_truthful(stretch, usable) }

  // Every second of the schedule is listed exactly once, and no other second is listed.
  claim every second: Int {
    result.count(stretch => stretch.period.has(second)) == if schedule.has(second) { 1 } else { 0 }
  }

  var offers = List.filled_by(usable.size, set => Offer { period: usable[set], set })
  offers.sort_by(offer => offer.period.start)
  prove every offer in offers {
    offer.set < usable.size and offer.period == usable[offer.set]
  }

  prove every period in usable {
    any offer in offers { offer.period == period }
  }

  var stretches = List<Stretch>()
  var reached: Boundary = schedule.start
  for at, offer in offers {
    invariant every done in offers[..at] { done.period.is_empty() or done.period.end <= reached }
    invariant every stretch in stretches { is_truthful(stretch, usable) }

    Period { start, end } = offer.period
    if start == end or end <= reached { continue }
    if reached < start {
      stretches.push(Stretch { period: Period { start: reached, end: start }, set: none })
      reached = start
    }

    stretches.push(Stretch { period: Period { start: reached, end }, set: offer.set })
    reached = end
  }

  if reached < schedule.end {
    stretches.push(Stretch { period: Period { start: reached, end: schedule.end }, set: none })
  }

  stretches
}
