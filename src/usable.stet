// Decides how long a set can be broadcast.
import ./errors { errors_along, is_bound, is_reached, is_within }
import ./estimate {
  Estimate, Estimator, are_close, brackets, is_estimated, is_in_reach, lie_within,
}
import ./full_solver { Block, measure_one }
import ./lanes { block_size }
import ./orbit { Orbit, tolerance }
import ./position_error { Figure, PositionError, no_error, rounding_keeps_order }
import ./rules { Terms, has_positions, is_largest_doubt, margin_holds }
import ./seconds { Boundary, Period, Second }
import ./track { Doubt, Track }
import ./upload { OrbitSet }

// Why the second after a usable period isn't in it. Only a filled second has a doubt.
pub type Ending = schedule_over | out_of_reach | no_position | too_far(PositionError, Doubt?)

// `largest` has the largest size that the distance and each part reach during the period. It's
// right to the nearest millimeter, which is what the report shows.
pub data Verdict { period: Period, ending: Ending, largest: PositionError, largest_doubt: Doubt }

// The solver's tolerance comes off the limit, so that its own error can't hide a second that's
// over.
pub fn allowance(limit: F64) -> F64 { limit - tolerance }

// Runs the full solver on the positions `from..upto`, which are at most a block. Returns the first
// whose distance plus doubt isn't within `allowed`, or else `upto`, and the largest errors before
// it.
inline fn measure(
  edit block: Block,
  orbit: Orbit,
  epoch: Second,
  track: Track,
  from: Size,
  upto: Size,
  allowed: F64,
) -> (Size, PositionError) {
  proved require track.is_unbroken(from, upto), from < upto

  spec errors = errors_along(orbit, epoch, track)
  claim from <= result.0 <= upto
  claim every at in from..result.0 { is_within(errors[at].distance, track.doubt(at), allowed) }
  claim if result.0 < upto {
    not is_within(errors[result.0].distance, track.doubt(result.0), allowed)
  }

  claim result.1.is_sizes()
  claim is_bound(result.1, errors, from, result.0)
  claim is_reached(result.1, errors, from, result.0)

  block.measure(
    orbit,
    track.seconds[from] - epoch,
    track.xs[from..upto],
    track.ys[from..upto],
    track.zs[from..upto],
  )
  prove every at in from..upto { identical(block.get(at - from), errors[at]) }
  passed = block.count_within(track, from, upto, allowed)
  largest = block.largest(passed)
  prove every figure: Figure {
    every at in from..from + passed { not (errors[at].shown(figure) > largest.shown(figure)) }
  } by {
    rounding_keeps_order(errors[at], largest, figure)
  }

  prove every figure: Figure {
    largest.shown(figure) == 0.0
      or any at in from..from + passed { largest.shown(figure) <= errors[at].shown(figure) }
  } by {
    rounding_keeps_order(largest, largest, figure)
    prove every i in 0..passed {
      if block.get(i).size(figure) == largest.size(figure) {
        largest.shown(figure) <= errors[from + i].shown(figure)
      }
    } by {
      rounding_keeps_order(largest, errors[from + i], figure)
    }
  }

  (from + passed, largest)
}

spec fn is_raised(before: PositionError, after: PositionError) -> Bool {
  every figure: Figure { before.shown(figure) <= after.shown(figure) }
}

// Raises `largest` to take in the estimated blocks, which are among the positions `first..end`.
// A block is measured with the full solver if its margin could change a figure, as it's shown.
fn settle(
  edit largest: PositionError,
  estimates: [Estimate],
  orbit: Orbit,
  epoch: Second,
  track: Track,
  first: Size,
  end: Size,
) {
  proved require track.is_unbroken(first, end),
    lie_within(estimates, first, end),
    largest.is_sizes()
  proved require estimates.size == 0 or track.doubts.size == 0

  spec errors = errors_along(orbit, epoch, track)
  spec is_sound = are_close(estimates, errors) and is_reached(old largest, errors, first, end)
  claim largest.is_sizes() and is_raised(old largest, largest)
  claim if is_sound { is_reached(largest, errors, first, end) }
  claim if is_sound {
    every estimate in estimates { is_bound(largest, errors, estimate.from, estimate.upto) }
  }

  prove every figure: Figure { largest.shown(figure) >= 0.0 } by {
    rounding_keeps_order(largest, largest, figure)
  }

  // The higher that `largest` is known to be, the fewer blocks have to be measured.
  for estimate in estimates {
    invariant if is_sound { is_reached(largest, errors, first, end) }

    proof if is_sound { brackets(estimate, errors) }
    largest.widen(estimate.least())
  }

  var block = Block {}
  for done, estimate in estimates {
    invariant largest.is_sizes() and is_raised(old largest, largest)
    invariant if is_sound {
      every other in estimates[..done] { is_bound(largest, errors, other.from, other.upto) }
    }

    proof if is_sound { brackets(estimate, errors) }
    if estimate.most().rounds_within(largest) {
      largest.widen(estimate.largest)
    } else {
      (_, found) =
        measure(edit block, orbit, epoch, track, estimate.from, estimate.upto, F64.infinity())
      largest.widen(found)
    }
  }
}

// Goes through the positions `first..end`. Returns the first whose error plus doubt isn't within
// the allowance, or else `end`, and the largest errors before it.
//
// The estimator takes the blocks that it can, and the full solver takes the rest. A track with
// doubts is left to the full solver, as the estimator doesn't look at single seconds.
fn follow(
  set: OrbitSet,
  track: Track,
  first: Size,
  end: Size,
  limit: F64,
) -> (Size, PositionError) {
  proved require track.is_unbroken(first, end), is_in_reach(track, first, end, set.epoch)

  spec errors = errors_along(Orbit(set.elements), set.epoch, track)
  spec holds = margin_holds(set, limit, track)
  claim first <= result.0 <= end
  claim if result.0 < end {
    not is_within(errors[result.0].distance, track.doubt(result.0), limit - 0.001)
  }

  claim result.1.is_sizes()
  claim if holds {
    every at in first..result.0 {
      is_within(errors[at].distance, track.doubt(at), limit - 0.001)
    }
  }

  claim if holds { is_bound(result.1, errors, first, result.0) }
  claim if holds { is_reached(result.1, errors, first, result.0) }

  (orbit, allowed) = (Orbit(set.elements), allowance(limit))
  estimator = if track.doubts.is_empty() { Estimator.of(orbit) } else { none }
  var block = Block {}, estimates = List<Estimate>(), largest = no_error
  var at = first
  prove every figure: Figure { largest.shown(figure) == 0.0 } by {
    rounding_keeps_order(largest, largest, figure)
  }

  while at < end {
    invariant first <= at <= end and lie_within(estimates, first, at) and largest.is_sizes()
    invariant estimates.size == 0 or track.doubts.size == 0
    invariant if holds { are_close(estimates, errors) }
    invariant every estimate in estimates { estimate.is_clear(allowed) }
    invariant every done in first..at {
      is_estimated(estimates, done)
        or (is_within(errors[done].distance, track.doubt(done), allowed)
          and errors[done].shows_within(largest))
    }

    invariant is_reached(largest, errors, first, at)

    if estimator is some(quick) {
      (reached, found) = quick.follow(track, at, end, set.epoch, allowed)
      estimates.extend(found)
      at = reached
      if at == end { break }
    }

    upto = min(at + block_size, end)
    (reached, found) = measure(edit block, orbit, set.epoch, track, at, upto, allowed)
    largest.widen(found)
    at = reached
    if at < upto { break }
  }

  prove every estimate in estimates {
    if holds {
      every done in estimate.from..estimate.upto { errors[done].distance <= allowed }
    }
  } by {
    if holds { brackets(estimate, errors) }
  }

  spec measured = largest
  settle(edit largest, estimates, orbit, set.epoch, track, first, at)
  prove every done in first..at {
    if errors[done].shows_within(measured) { errors[done].shows_within(largest) }
  }

  (at, largest)
}

// Follows the set from its start until a second fails, or until `schedule_end`. If `resume` is
// after its start, it's followed from there instead.
pub fn judge(
  set: OrbitSet,
  track: Track,
  limit: F64,
  schedule_end: Boundary,
  resume: Boundary = 0,
) -> Verdict {
  require set.start <= schedule_end, resume <= set.stop(schedule_end)

  spec terms = Terms { set, limit, schedule_end }
  spec samples = track.samples()
  claim result.period.start == max(Int(set.start), resume) and result.period.end <= schedule_end
  claim terms.is_right(result, samples, margin_holds(set, limit, track))

  orbit = Orbit(set.elements)
  start = max(Int(set.start), resume)
  stop = set.stop(schedule_end)
  first = track.seconds.partition_point(second => second < start)
  count = min(stop - start, track.unbroken(first, start))

  (reached, largest) = follow(set, track, first, first + count, limit)

  passed = reached - first
  end = start + passed
  ending: Ending = if passed < count {
    :too_far(measure_one(orbit, end - set.epoch, track.position(reached)), track.doubt(reached))
  } else if end < stop {
    :no_position
  } else if end == schedule_end {
    :schedule_over
  } else {
    :out_of_reach
  }

  largest_doubt = track.largest_doubt(first, reached)
  verdict = Verdict { period: Period { start, end }, ending, largest, largest_doubt }
  proof {
    errors = errors_along(orbit, set.epoch, track)
    prove every at, sample in samples { identical(terms.error(sample), errors[at]) }
    prove every at, sample in samples {
      verdict.period.has(sample.second) == (first <= at < reached)
    }

    prove has_positions(verdict.period, samples)
    prove terms.ends_rightly(verdict, samples)
  }

  verdict
}
