// A quicker SIMD solver, for the seconds whose errors are nowhere near deciding anything.
//
// It goes in legs of up to 34 minutes. Kepler's equation is solved in full at a leg's middle,
// which gives so good a guess for each of its seconds that one refinement is enough. Steady angles
// are carried from one vector to the next, and the track is turned into the satellite's frame,
// where the error's three parts can be read off. src/leg.stet has that arithmetic. The errors are
// within `margin` of the full solver's.
import math { tau }
import ./elements { Age, reach }
import ./errors { errors_along, is_reached }
import ./lanes { block_size, lanes, larger }
import ./leg { Guesses, Places, Planes }
import ./orbit { Harmonic, Orbit }
import ./position_error { Figure, PositionError, rounding_keeps_order }
import ./seconds { Second }
import ./track { Track }

// In radians. No refinement or correction here is larger, so an angle's cube can be left out.
const max_nudge = 1.0e-4

// In seconds. Rounding builds up in a longer leg, and a shorter one isn't worth starting.
const longest_leg = 2048
const shortest_leg = 64

// How far rounding and the terms that are left out can put the solvers apart, as a part of the
// orbit's largest radius. The most that has been seen, on extreme sets, is 36% of this.
const relative_margin = 3.0e-12

// `nudges` is the most that the corrections to the latitude and the inclination add up to.
pub type Estimator { pub readonly orbit: Orbit, leg: Size, nudges: F64 }
  where leg > 0 and leg % lanes == 0

fn amplitude(wave: Harmonic) -> F64 { (wave.sin * wave.sin + wave.cos * wave.cos).sqrt() }

// Returns none if the orbit changes too quickly, or its corrections are larger than GPS's can be.
pub fn Estimator.of(orbit: Orbit) -> Estimator? {
  claim if result is some(quick) { identical(quick.orbit, orbit) }

  latitude = amplitude(orbit.latitude_radians)
  tilt = amplitude(orbit.inclination_turns) * tau
  if latitude >= max_nudge or tilt >= max_nudge { return none }

  // The eccentric anomaly is at most this fast, and speeds up by at most this much.
  nearest = 1.0 - orbit.eccentricity
  speed = orbit.mean_anomaly.per_second * tau / nearest
  acceleration = speed * speed * orbit.eccentricity.abs() / nearest  // It may be given as -0.
  tilt_speed = orbit.inclination.per_second.abs() * tau

  half_leg = min(
    min(F64(longest_leg / 2), tau / 8.0 / speed),
    min((2.0 * max_nudge / acceleration).sqrt(), (max_nudge - tilt) / tilt_speed),
  )
  leg = try (2.0 * half_leg).floor().to_int(shortest_leg, longest_leg)
  Estimator {
    orbit,
    leg: leg - leg % (if leg < block_size { lanes } else { block_size }),
    nudges: latitude + tilt + tilt_speed * half_leg,
  }
}

// In meters, for the distance and each part, where the distance is at most `distance`.
fn Estimator.margin(self, distance: F64) -> F64 {
  relative_margin * @orbit.axis * (1.0 + @orbit.eccentricity)
    + 2.0 * (@nudges + relative_margin) * distance
}

// The largest sizes among the track's positions `from..upto`, which are at most a block.
pub data Estimate { from: Size, upto: Size, largest: PositionError, margin: F64 }

// Even if it's out by its whole margin, no distance is over `allowed`.
pub spec fn Estimate.is_clear(self, allowed: F64) -> Bool { @largest.distance + @margin < allowed }

// Each of its figures is within its margin of the largest among the full solver's errors there.
pub spec fn Estimate.is_close(self, errors: [PositionError]) -> Bool {
  @upto <= errors.size and @largest.is_sizes() and @margin >= 0.0 and every figure: Figure {
    (every at in @from..@upto { errors[at].size(figure) <= @largest.size(figure) + @margin })
      and any at in @from..@upto { errors[at].size(figure) >= @largest.size(figure) - @margin }
  }
}

// The least that the block's largest errors can be.
pub inline fn Estimate.least(self) -> PositionError {
  claim every figure: Figure {
    if @largest.is_sizes() {
      result.size(figure) == larger(0.0, @largest.size(figure) - @margin)
    }
  }

  PositionError {
    distance: larger(0.0, @largest.distance - @margin),
    up: larger(0.0, @largest.up - @margin),
    forward: larger(0.0, @largest.forward - @margin),
    sideways: larger(0.0, @largest.sideways - @margin),
  }
}

// The most that they can be.
pub inline fn Estimate.most(self) -> PositionError {
  claim every figure: Figure {
    if @largest.is_sizes() and @margin >= 0.0 {
      result.size(figure) == @largest.size(figure) + @margin
    }
  }

  PositionError {
    distance: @largest.distance + @margin,
    up: @largest.up + @margin,
    forward: @largest.forward + @margin,
    sideways: @largest.sideways + @margin,
  }
}

// What a close estimate says of the figures as they're shown.
pub proof fn brackets(estimate: Estimate, errors: [PositionError]) {
  require estimate.is_close(errors)

  (from, upto, largest, margin) = (estimate.from, estimate.upto, estimate.largest, estimate.margin)
  (least, most) = (estimate.least(), estimate.most())
  claim is_reached(least, errors, from, upto)
  claim every at in from..upto { errors[at].distance <= largest.distance + margin } by {
    prove errors[at].size(:distance) <= largest.size(:distance) + margin
  }

  claim every figure: Figure {
    every at in from..upto { errors[at].shown(figure) <= most.shown(figure) }
  }

  claim every figure: Figure { largest.shown(figure) <= most.shown(figure) }

  prove every figure: Figure {
    least.shown(figure) == 0.0
      or any at in from..upto { least.shown(figure) <= errors[at].shown(figure) }
  } by {
    prove every at in from..upto {
      if errors[at].size(figure) >= largest.size(figure) - margin {
        least.shown(figure) <= errors[at].shown(figure)
      }
    } by {
      rounding_keeps_order(least, errors[at], figure)
    }
  }

  prove every figure: Figure {
    every at in from..upto { errors[at].shown(figure) <= most.shown(figure) }
  } by {
    rounding_keeps_order(errors[at], most, figure)
  }

  prove every figure: Figure { largest.shown(figure) <= most.shown(figure) } by {
    prove largest.size(figure) <= largest.size(figure) + margin
    rounding_keeps_order(largest, most, figure)
  }
}

// One of the estimates is for the track's position `at`.
pub spec fn is_estimated(estimates: [Estimate], at: Int) -> Bool {
  any estimate in estimates { estimate.from <= at < estimate.upto }
}

// Each of the estimates is for some of the positions `from..upto`.
pub spec fn lie_within(estimates: [Estimate], from: Int, upto: Int) -> Bool {
  every estimate in estimates { from <= estimate.from < estimate.upto <= upto }
}

pub spec fn are_close(estimates: [Estimate], errors: [PositionError]) -> Bool {
  every estimate in estimates { estimate.is_close(errors) }
}

// The one assumption of the proofs: on any leg of this track, every estimate is close.
pub spec fn Estimator.keeps_margin(self, track: Track, epoch: Second, allowed: F64) -> Bool {
  every start in 0..track.size() {
    every size in 1..=@leg {
      if size % lanes == 0
          and track.is_unbroken(start, start + size)
          and is_in_reach(track, start, start + size, epoch) {
        if @follow_leg(track, start, size, epoch, allowed) returns estimates {
          are_close(estimates, errors_along(@orbit, epoch, track))
        }
      }
    }
  }
}

pub spec fn is_in_reach(track: Track, from: Int, upto: Int, epoch: Second) -> Bool {
  0 <= from
    and upto <= track.size()
    and every at in from..upto { -reach <= track.seconds[at] - epoch <= reach }
}

// The estimates are for the first blocks of `start..end`, in order.
spec fn are_blocks(estimates: [Estimate], start: Int, end: Int) -> Bool {
  every k, estimate in estimates {
    estimate.from == start + k * block_size
      and estimate.from < estimate.upto
      and estimate.upto == min(estimate.from + block_size, end)
  }
}

// Returns an estimate for each block of a leg, which is a whole number of vectors. It stops at a
// block that may have a distance over `allowed`.
simd fn Estimator.follow_leg(
  self,
  track: Track,
  start: Size,
  size: Size,
  epoch: Second,
  allowed: F64,
) -> List<Estimate> {
  claim are_blocks(result, start, start + size)
  claim every estimate in result { estimate.is_clear(allowed) }
  tested claim are_close(result, errors_along(@orbit, epoch, track))

  var estimates = List<Estimate>()
  estimates.reserve(longest_leg / block_size)
  first_age: Age = track.seconds[start] - epoch
  orbit = @orbit
  half = F64(size / 2)
  middle = F64(first_age) + half
  var guesses = Guesses(orbit, middle, half), planes = Planes(orbit, middle, half)
  var places = Places {}
  for from in start..start + size by block_size {
    invariant every estimate in estimates { estimate.is_clear(allowed) }

    upto = min(from + block_size, start + size)
    (xs, ys, zs) = (track.xs[from..upto], track.ys[from..upto], track.zs[from..upto])
    count = xs.size / lanes
    guesses.refine(orbit, count, edit places)
    places.find_latitudes(orbit, count)
    largest = planes.largest_errors(orbit, places, xs, ys, zs) else break
    margin = @margin(largest.distance)
    if not (largest.distance + margin < allowed) { break }
    estimates.push(Estimate { from, upto, largest, margin })
  }

  estimates
}

// Estimates each block of the positions `start..end`. It stops at a block that may have a distance
// over `allowed`, or where less than a vector is left, and returns that position too.
pub fn Estimator.follow(
  self,
  track: Track,
  start: Size,
  end: Size,
  epoch: Second,
  allowed: F64,
) -> (Size, List<Estimate>) {
  require start <= end
  proved require track.is_unbroken(start, end), is_in_reach(track, start, end, epoch)

  spec errors = errors_along(@orbit, epoch, track)
  claim start <= result.0 <= end and lie_within(result.1, start, result.0)
  claim every at in start..result.0 { is_estimated(result.1, at) }
  claim every estimate in result.1 { estimate.is_clear(allowed) }
  claim if @keeps_margin(track, epoch, allowed) { are_close(result.1, errors) }

  whole = end - (end - start) % lanes
  var at = start, estimates = List<Estimate>()
  while at < whole {
    invariant start <= at <= whole and (whole - at) % lanes == 0
    invariant if @keeps_margin(track, epoch, allowed) { are_close(estimates, errors) }

    (from, size) = (at, min(@leg, whole - at))
    found = @follow_leg(track, from, size, epoch, allowed)
    at += min(found.size * block_size, size)
    prove every done in from..at {
      found[(done - from) / block_size].from <= done < found[(done - from) / block_size].upto
    }

    estimates.extend(found)
    if at < from + size { break }
  }

  (at, estimates)
}
