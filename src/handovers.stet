// Moves each change from one set to the next back to the start of its message frame.
import ./coverage { Stretch }
import ./seconds { Boundary, Frame, Period }

pub spec fn frame_start(second: Int, frame: Frame) -> Int { second / frame * frame }

// Returns when a set takes over, if the set before it lasts until `due`. The seconds just before
// `covered_from` are in a gap or outside the schedule, so no handover moves past it.
fn handover_second(
  due: Boundary,
  usable: Period,
  covered_from: Boundary,
  frame: Frame,
) -> Boundary {
  earlier = max(due - due % frame, covered_from)

  // Rule 4: a set can't take over before it's usable.
  if usable.has(earlier) { earlier } else { due }
}

// `stretches` divide the schedule among the sets whose periods are `usable`. Any that's left with
// no seconds is dropped.
pub fn move_handovers(
  schedule: Period,
  usable: [Period],
  stretches: [Stretch],
  frame: Frame,
) -> List<Stretch> {
  var moved = List<Stretch>()
  var start: Boundary = schedule.start, covered_from: Boundary = schedule.start
  for at, stretch in stretches {
    var end = stretch.period.end
    if stretch.set is none {
      covered_from = end
    } else if at + 1 < stretches.size and stretches[at + 1].set is some(next) {
      end = handover_second(end, usable[next], covered_from, frame)
    }

    if start < end {
      moved.push(Stretch { period: Period { start, end }, set: stretch.set })
      start = end
    }
  }

  moved
}
