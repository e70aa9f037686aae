// Decides how long a set can be broadcast.
import ./deviation { Block, Deviation, block_size, deviation, no_deviation }
import ./elements { Elements, reach }
import ./estimate { Estimate, Estimator, is_in_reach }
import ./orbit { Orbit, tolerance }
import ./rules { error_at, errors_along }
import ./seconds { Boundary, Period, Second }
import ./track { Track }

// An orbit description for the time around `epoch`, which is to be broadcast from `start`.
pub data OrbitSet { name: Text, start: Second, epoch: Second, elements: Elements }
  where epoch - reach <= start <= epoch + reach

// Why the second after a usable period isn't in it.
pub type Ending = schedule_over | out_of_reach | no_position | too_far(Deviation)

// `largest` has the largest size that the distance and each part reach during the period. It's
// right to the nearest millimeter, which is what the report shows.
pub data Verdict { period: Period, ending: Ending, largest: Deviation }

// The solver's tolerance comes off the limit, so that its own error can't hide a second that's
// over.
pub fn allowance(limit: F64) -> F64 { limit - tolerance }

// The set's error is within the allowance, at the track's position number `at`.
pub spec fn passes(set: OrbitSet, track: Track, at: Int, limit: F64) -> Bool {
  age = track.seconds[at] - set.epoch
  -reach <= age <= reach
    and error_at(Orbit(set.elements), age, track.position(at)).distance <= limit - 0.001
}

// The estimator's margin holds for this set, wherever on the track it might be used.
pub spec fn margin_holds(set: OrbitSet, track: Track, limit: F64) -> Bool {
  opaque

  if Estimator.of(Orbit(set.elements)) is some(quick) {
    quick.keeps_margin(track, set.epoch, limit - 0.001)
  } else {
    true
  }
}

// The second after the last one that the set could be usable for.
pub fn OrbitSet.stop(self, schedule_end: Boundary) -> Boundary {
  min(Int(schedule_end), @epoch + reach + 1)
}

// The most that `length` could be and still be shown as it is, to the nearest millimeter.
fn shown_up_to(length: F64) -> F64 { ((length * 1000.0).round_half_even() + 0.5) / 1000.0 }

// Fills the block with the errors at the positions `from..upto`.
inline fn measure(
  edit block: Block,
  orbit: Orbit,
  epoch: Second,
  track: Track,
  from: Size,
  upto: Size,
) {
  proved require track.is_run(from, upto), from < upto
  claim every at in from..upto {
    identical(block.get(at - from), errors_along(orbit, epoch, track)[at])
  }

  block.measure(
    orbit,
    track.seconds[from] - epoch,
    track.xs[from..upto],
    track.ys[from..upto],
    track.zs[from..upto],
  )
}

// Goes through the positions `first..end`. Returns the first whose error isn't within the
// allowance, or else `end`, and the largest errors before it.
//
// The estimator takes the blocks that it can. Wherever its margin could change the answer, as it's
// shown, the block is measured with the full solver.
fn follow(set: OrbitSet, track: Track, first: Size, end: Size, limit: F64) -> (Size, Deviation) {
  proved require track.is_run(first, end), is_in_reach(track, first, end, set.epoch)

  spec errors = errors_along(Orbit(set.elements), set.epoch, track)
  claim first <= result.0 <= end
  claim if result.0 < end { not (errors[result.0].distance <= limit - 0.001) }
  claim if margin_holds(set, track, limit) {
    every at in first..result.0 { errors[at].distance <= limit - 0.001 }
  }

  (orbit, allowed) = (Orbit(set.elements), allowance(limit))
  estimator = Estimator.of(orbit)
  var block = Block {}, estimates = List<Estimate>(), largest = no_deviation
  var at = first
  while at < end {
    invariant first <= at <= end
    invariant if margin_holds(set, track, limit) {
      every done in first..at { errors[done].distance <= allowed }
    }

    if estimator is some(quick) {
      at = quick.follow(track, at, end, set.epoch, allowed, edit estimates)
      if at == end { break }
    }

    upto = min(at + block_size, end)
    measure(edit block, orbit, set.epoch, track, at, upto)
    passed = block.count_within(upto - at, allowed)
    largest.widen(block.largest(passed))
    at += passed
    if at < upto { break }
  }

  quick = estimator else return (at, largest)
  var rough = copy largest
  for estimate in estimates { rough.widen(estimate.largest) }

  // An estimate that's below these can't be why a figure is shown as a larger one.
  margin = quick.margin(rough.distance)
  harmless = Deviation {
    distance: shown_up_to(rough.distance - margin) - margin,
    up: shown_up_to(rough.up - margin) - margin,
    forward: shown_up_to(rough.forward - margin) - margin,
    sideways: shown_up_to(rough.sideways - margin) - margin,
  }

  for estimate in estimates {
    if estimate.largest.is_below(harmless) {
      largest.widen(estimate.largest)
    } else {
      (from, upto) = (estimate.from, estimate.upto)
      block.measure(
        orbit,
        track.seconds[from] - set.epoch,
        track.xs[from..upto],
        track.ys[from..upto],
        track.zs[from..upto],
      )
      largest.widen(block.largest(upto - from))
    }
  }

  (at, largest)
}

// Follows the set from its start until a second fails, or until `schedule_end`. If `resume` is
// after its start, it's followed from there instead.
pub fn judge(
  set: OrbitSet,
  track: Track,
  limit: F64,
  schedule_end: Boundary,
  resume: Boundary = 0,
) -> Verdict {
  require set.start <= schedule_end, resume <= set.stop(schedule_end)

  claim result.period.start == max(Int(set.start), resume) and result.period.end <= schedule_end

  // The track has a position for every usable second.
  claim every second in result.period.start..result.period.end { track.seconds.has(second) }

  // The error there is within the limit, if the estimator's margin holds.
  claim if margin_holds(set, track, limit) {
    every at in 0..track.size() {
      if result.period.has(track.seconds[at]) { passes(set, track, at, limit) }
    }
  }

  // The period couldn't be a second longer.
  claim match result.ending {
    :schedule_over => result.period.end == schedule_end
    :out_of_reach => result.period.end == set.epoch + 30 * 86_400 + 1
    :no_position => not track.seconds.has(result.period.end)
    :too_far(_) => any at in 0..track.size() {
      track.seconds[at] == result.period.end and not passes(set, track, at, limit)
    }
  }

  orbit = Orbit(set.elements)
  start = max(Int(set.start), resume)
  stop = set.stop(schedule_end)
  first = track.seconds.partition_point(second => second < start)
  count = min(stop - start, track.unbroken(first, start))

  (reached, largest) = follow(set, track, first, first + count, limit)

  passed = reached - first
  end = start + passed
  ending: Ending = if passed < count {
    :too_far(deviation(orbit, end - set.epoch, track.position(reached)))
  } else if end < stop {
    :no_position
  } else if end == schedule_end {
    :schedule_over
  } else {
    :out_of_reach
  }

  Verdict { period: Period { start, end }, ending, largest }
}
