// A run: positions that are exactly a step apart. It's filled in a piece at a time, so that neither
// its positions nor its seconds have to fit in memory.
import vectors { Vec3 }
import ./curve { Curve, first_of_nearest, points }
import ./seconds { Period, Second, Step }
import ./track { Doubt, Track }

// Its positions count from 0, which is at the second `first`. The earliest may have been dropped.
pub type Run {
  pub readonly step: Step,
  pub readonly first: Second = 0,
  dropped: Size = 0,
  kept: List<Vec3<F64>> = [],
}

pub fn Run.new(step: Step) -> Run { Run { step } }

pub fn Run.size(self) -> Int { @dropped + @kept.size }

// The second that position number `at` is for.
pub fn Run.second(self, at: Int) -> Int { @first + at * @step }

pub fn Run.push(edit self, position: Vec3<F64>) { @kept.push(position) }

// Becomes an empty run that begins at `first`.
pub fn Run.restart(edit self, first: Second) {
  (@first, @dropped) = (first, 0)
  @kept.clear()
}

// Keeps only the positions that the pieces still to come can need.
pub fn Run.drop_earliest(edit self) {
  count = max(@kept.size - points, 0)
  @kept.remove_range(0, count)
  @dropped += count
}

// Returns the run's first stretch of seconds from `from` on that are all given or filled, or its
// first `longest`. Until the run is over, this leaves out those that more positions could change.
pub fn Run.next_piece(self, from: Int, longest: Size, is_over: Bool) -> Period? {
  require longest > 0

  start = max(from, Int(@first))
  if @size() >= points {
    last = @second(@size() - if is_over { 1 } else { points / 2 })
    if start > last { return none }
    return Period { start, end: min(start + longest, last + 1) }
  }

  at = (start - @first).ceil_div(@step)
  if not is_over or at >= @size() { return none }
  Period { start: @second(at), end: @second(at) + 1 }
}

// Returns the position at each second of a piece.
pub fn Run.fill(self, piece: Period) -> Track {
  var xs = List.filled(piece.size(), 0.0), ys = List.filled(piece.size(), 0.0)
  var zs = List.filled(piece.size(), 0.0), doubts = List<Doubt?>.filled(piece.size(), none)
  var at: Size = 0
  while at < piece.size() {
    elapsed = piece.start + at - @first
    (after, offset) = (elapsed / @step, elapsed % @step)
    if offset == 0 {
      given = @kept[after - @dropped]
      (xs[at], ys[at], zs[at]) = (given.x, given.y, given.z)
      at += 1
      continue
    }

    nearest = first_of_nearest(points, after, @size())
    curve = Curve.through(@kept[nearest - @dropped..][..points], after - nearest, @step)
    count = min(@step - offset, piece.size() - at)
    for k in 0..count {
      (position, doubt) = curve.at(i32(offset + k))
      (xs[at + k], ys[at + k], zs[at + k]) = (position.x, position.y, position.z)
      doubts[at + k] = doubt
    }

    at += count
  }

  Track.with_doubts(piece.start, xs, ys, zs, doubts)
}
