// A run: positions that are exactly a step apart. It's filled in a piece at a time, so that neither
// its positions nor its seconds have to fit in memory.
import vectors { Vec3, vec3 }
import ./curve { Curve, first_of_nearest, points }
import ./seconds { Period, Second, Step }
import ./track { Doubt, Sample, Track }

// A run's positions count from 0, which is at the second `first`.
pub spec data WholeRun { first: Second, step: Step, given: [Vec3<F64>] }

// The second is given or filled.
pub spec fn WholeRun.has(self, second: Int) -> Bool {
  @first <= second <= @first + (@given.size - 1) * @step
    and (@given.size >= 10 or (second - @first) % @step == 0)
}

// A given position stands as it is. A filled one is on the curve through five on each side, or
// else the first or last ten.
pub spec fn WholeRun.is_right(self, second: Int, position: Vec3<F64>, doubt: Doubt?) -> Bool {
  (after, offset) = ((second - @first) / @step, (second - @first) % @step)
  if second < @first or after >= @given.size { return false }
  if offset == 0 { return identical(position, @given[after]) and doubt is none }
  if @given.size < 10 or after + 1 == @given.size { return false }
  from = if after < 4 { 0 } else if after + 5 >= @given.size { @given.size - 10 } else { after - 4 }
  expected = Curve.through(@given[from..from + 10], after - from, @step).at(i32(offset))
  identical(position, expected.0) and doubt is some(found) and identical(F64(found), expected.1)
}

// The run has ten positions, and five from this second on.
pub spec fn WholeRun.is_settled(self, second: Int) -> Bool {
  @given.size >= 10 and @first <= second <= @first + (@given.size - 5) * @step
}

// So it doesn't matter how much of a run had been read when a settled second was filled.
pub proof fn settled_stays(run: WholeRun, more: [Vec3<F64>], sample: Sample) {
  require run.is_settled(sample.second)
  require run.is_right(sample.second, sample.position, sample.doubt)

  longer = WholeRun { ..run, given: run.given + more }
  claim longer.is_right(sample.second, sample.position, sample.doubt)
}

// The run so far, of which the earliest positions may have been dropped.
pub type Run {
  pub readonly step: Step,
  pub readonly first: Second = 0,
  dropped: Size = 0,
  kept: List<Vec3<F64>> = [],
  given: ProofOnly<List<Vec3<F64>>> = proof_only([]),
}
  claim @given.size == @dropped + @kept.size and identical(@given[@dropped..], @kept[..])

pub spec fn Run.whole(self) -> WholeRun { WholeRun { first: @first, step: @step, given: @given } }

pub fn Run.new(step: Step) -> Run { Run { step } }

pub fn Run.size(self) -> Int { @dropped + @kept.size }

// The second that position number `at` is for.
pub fn Run.second(self, at: Int) -> Int { @first + at * @step }

pub fn Run.push(edit self, position: Vec3<F64>) {
  @kept.push(position)
  @given = proof_only(@given + [position])
}

// Becomes an empty run that begins at `first`.
pub fn Run.restart(edit self, first: Second) {
  (@first, @dropped) = (first, 0)
  @kept.clear()
  @given = proof_only([])
}

// Keeps only the positions that the pieces still to come can need.
pub fn Run.drop_earliest(edit self) {
  count = max(@kept.size - points, 0)
  @kept.remove_range(0, count)
  @dropped += count
}

// Returns the run's first stretch of seconds from `from` on that are all given or filled, or its
// first `longest`. Until the run is over, this leaves out those that more positions could change.
pub fn Run.next_piece(self, from: Int, longest: Size, is_over: Bool) -> Period? {
  require longest > 0

  spec whole = @whole()
  claim if result is some(piece) {
    from <= piece.start < piece.end and every second in piece.start..piece.end {
      whole.has(second) and (is_over or whole.is_settled(second))
    }
  }

  // No second is left out.
  claim every second: Int {
    if from <= second and whole.has(second) and (is_over or whole.is_settled(second)) {
      result is some(piece) and piece.start <= second
    }
  }

  start = max(from, Int(@first))
  if @size() >= points {
    last = @second(@size() - if is_over { 1 } else { points / 2 })
    if start > last { return none }
    return Period { start, end: min(start + longest, last + 1) }
  }

  at = (start - @first).ceil_div(@step)
  if not is_over or at >= @size() { return none }
  Period { start: @second(at), end: @second(at) + 1 }
}

// Returns the position at each second of a piece.
pub fn Run.fill(self, piece: Period) -> Track {
  require @first <= piece.start, piece.end <= @second(@size() - 1) + 1

  claim result.size() == piece.size()
  claim every at, sample in result.samples() {
    sample.second == piece.start + at
      and @whole().is_right(sample.second, sample.position, sample.doubt)
  }

  var xs = List.filled(piece.size(), 0.0), ys = List.filled(piece.size(), 0.0)
  var zs = List.filled(piece.size(), 0.0), doubts = List<Doubt?>.filled(piece.size(), none)
  var at: Size = 0
  while at < piece.size() {
    invariant every done in 0..at {
      @whole().is_right(piece.start + done, vec3(xs[done], ys[done], zs[done]), doubts[done])
    }

    invariant every later in at..piece.size() { doubts[later] is none }

    elapsed = piece.start + at - @first
    (after, offset) = (elapsed / @step, elapsed % @step)
    if offset == 0 {
      given = @kept[after - @dropped]
      (xs[at], ys[at], zs[at]) = (given.x, given.y, given.z)
      at += 1
      continue
    }

    nearest = first_of_nearest(points, after, @size())
    curve = Curve.through(@kept[nearest - @dropped..][..points], after - nearest, @step)
    count = min(@step - offset, piece.size() - at)
    for k in 0..count {
      invariant every done in 0..at + k {
        @whole().is_right(piece.start + done, vec3(xs[done], ys[done], zs[done]), doubts[done])
      }

      prove (elapsed + k) / @step == after and (elapsed + k) % @step == offset + k
      (position, doubt) = curve.at(i32(offset + k))
      (xs[at + k], ys[at + k], zs[at + k]) = (position.x, position.y, position.z)
      doubts[at + k] = doubt
    }

    at += count
  }

  Track.with_doubts(piece.start, xs, ys, zs, doubts)
}
