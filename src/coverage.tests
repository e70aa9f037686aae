fn period(start: Boundary, end: Boundary) -> Period { Period { start, end } }

fn listed(usable: [Period]) -> List<(Int, Int, Size?)> {
  divide(period(10, 50), usable)
    .map(each => (Int(each.period.start), Int(each.period.end), each.set))
}

test "with no usable set, the whole schedule is one gap" {
  expect listed([]) == [(10, 50, none)]
  expect listed([period(20, 20), period(30, 30)]) == [(10, 50, none)]
}

test "gaps of one second are found before, between and after sets" {
  expect listed([period(31, 49), period(11, 30)])
    == [(10, 11, none), (11, 30, 1), (30, 31, none), (31, 49, 0), (49, 50, none)]
}

test "sets that touch leave no gap" {
  expect listed([period(10, 30), period(30, 50)]) == [(10, 30, 0), (30, 50, 1)]
}

test "a set stays on the air until its period ends" {
  expect listed([period(10, 40), period(15, 20), period(25, 50)]) == [(10, 40, 0), (40, 50, 2)]
}

test "of sets that start together, the first in the file goes first" {
  expect listed([period(10, 20), period(10, 50)]) == [(10, 20, 0), (20, 50, 1)]
  expect listed([period(10, 50), period(10, 20)]) == [(10, 50, 0)]
}

type Tick = Int where 10 <= it <= 50

test "each second goes to the usable set that started first" (ends: List<(Tick, Tick)>) {
  usable = ends.map(((a, b)) => period(min(a, b), max(a, b)))
  stretches = divide(period(10, 50), usable)
  for second in 10..50 {
    var expected: Size? = none
    for set, each in usable {
      if not each.has(second) { continue }
      if expected is some(best) and usable[best].start <= each.start { continue }
      expected = set
    }

    expect stretches.filter(each => each.period.has(second)).map(each => each.set) == [expected]
  }
}
