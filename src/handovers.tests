import ./coverage { divide }
import ./seconds { max_second }

const short_schedule = Period { start: 13, end: 50 }

fn periods(ends: [(Boundary, Boundary)]) -> List<Period> {
  ends.map(((start, end)) => Period { start, end })
}

fn listed(ends: [(Boundary, Boundary)], frame: Frame = 10) -> List<(Int, Int, Size?)> {
  usable = periods(ends)
  move_handovers(short_schedule, usable, divide(short_schedule, usable), frame)
    .map(each => (Int(each.period.start), Int(each.period.end), each.set))
}

test "a handover moves back to a multiple of the frame's length" {
  expect listed([(13, each(30, 31, 39)), (15, 50)]) == [(13, 30, 0), (30, 50, 1)]
  expect listed([(13, 39), (15, 50)], 7) == [(13, 35, 0), (35, 50, 1)]
  expect listed([(13, 39), (15, 50)], 1) == [(13, 39, 0), (39, 50, 1)]
}

test "a stretch that's left with no seconds isn't listed" {
  expect listed([(13, 32), (15, 38), (16, 50)]) == [(13, 30, 0), (30, 50, 2)]
  expect listed([(13, 15), (20, 28), (20, 50)]) == [(13, 15, 0), (15, 20, none), (20, 50, 2)]
}

test "the schedule's ends and the edges of gaps stay" {
  expect listed([]) == [(13, 50, none)]
  expect listed([(14, 25), (27, 49)])
    == [(13, 14, none), (14, 25, 0), (25, 27, none), (27, 49, 1), (49, 50, none)]
}

test "a handover stays if its set isn't usable when the frame begins" {
  expect listed([(13, 35), (30, 50)]) == [(13, 30, 0), (30, 50, 1)]
  expect listed([(13, 35), (each(31, 34, 35), 50)]) == [(13, 35, 0), (35, 50, 1)]
  expect listed([(13, 32), (15, 38), (31, 50)]) == [(13, 30, 0), (30, 38, 1), (38, 50, 2)]
}

test "a handover doesn't move out of the schedule or into a gap" {
  expect listed([(13, 17), (13, 50)], each(10, 3600)) == [(13, 50, 1)]
  expect listed([(13, 17), (14, 50)]) == [(13, 17, 0), (17, 50, 1)]
  expect listed([(13, 22), (24, 27), (24, 50)]) == [(13, 22, 0), (22, 24, none), (24, 50, 2)]
  expect listed([(13, 22), (24, 27), (25, 50)])
    == [(13, 22, 0), (22, 24, none), (24, 27, 1), (27, 50, 2)]
}

test "which set follows which is chosen before anything moves" {
  // Set 1 is usable at 30 and started before set 2, but it's never next.
  expect listed([(13, 35), (14, 33), (15, 50)]) == [(13, 30, 0), (30, 50, 2)]
}

test "a handover moves in the clock's last frame" {
  clock = Period { start: 0, end: max_second + 1 }
  usable = [Period { start: 0, end: max_second }, clock]
  moved = move_handovers(clock, usable, divide(clock, usable), 3600)
  expect moved.map(each => Int(each.period.start)) == [0, 9_999_997_200]
}

type Tick = Int where 13 <= it <= 50
type ShortFrame = Int where 1 <= it <= 60

test "matches a model that moves handovers one second at a time" (
  ticks: List<(Tick, Tick)>,
  frame: ShortFrame,
) {
  ends = ticks.map(((a, b)) => (Boundary(min(a, b)), Boundary(max(a, b))))
  var before: List<Size?> = List.filled(50, none)
  for stretch in divide(short_schedule, periods(ends)) {
    for second in stretch.period.start..stretch.period.end { before[second] = stretch.set }
  }

  var after = copy before
  for due in 14..50 {
    next = before[due] else continue
    if before[due - 1] == next { continue }
    var earlier = due
    while earlier % frame != 0 and before[earlier - 1] is not none { earlier -= 1 }
    if earlier < ends[next].0 { continue }
    for second in earlier..due { after[second] = next }
  }

  var expected = List<(Int, Int, Size?)>(), start = 13
  for end in 14..=50 {
    if end < 50 and after[end] == after[start] { continue }
    expected.push((start, end, after[start]))
    start = end
  }

  expect listed(ends, frame) == expected
}
