// A quicker SIMD solver, for the seconds whose errors are nowhere near deciding anything.
//
// It goes in legs of up to 34 minutes. Kepler's equation is solved in full at a leg's middle,
// which gives so good a guess for each of its seconds that one refinement is enough. Steady angles
// are carried from one vector to the next, and the track is turned into the satellite's frame,
// where the error's three parts can be read off. Its errors are within `margin` of
// src/full_solver.stet's.
import math { tau }
import ./angles { Angle, from_turns, small_angle }
import ./elements { Age, reach }
import ./errors { errors_along, is_reached }
import ./lanes { block_size, lanes, larger, largest_lane }
import ./orbit { Harmonic, Orbit, anomaly_of }
import ./position_error { PositionError, Figure, rounding_keeps_order }
import ./seconds { Second }
import ./track { Track }

// In radians. No refinement or correction here is larger, so an angle's cube can be left out.
const max_nudge = 1.0e-4

// In seconds. Rounding builds up in a longer leg, and a shorter one isn't worth starting.
const longest_leg = 2048
const shortest_leg = 64

// How far rounding and the terms that are left out can put the solvers apart, as a part of the
// orbit's largest radius. The most that has been seen, on extreme sets, is 36% of this.
const relative_margin = 3.0e-12

// `nudges` is the most that the corrections to the latitude and the inclination add up to.
pub type Estimator { pub readonly orbit: Orbit, leg: Size, nudges: F64 }
  where leg > 0 and leg % lanes == 0

fn amplitude(wave: Harmonic) -> F64 { (wave.sin * wave.sin + wave.cos * wave.cos).sqrt() }

// Returns none if the orbit changes too quickly, or its corrections are larger than GPS's can be.
pub fn Estimator.of(orbit: Orbit) -> Estimator? {
  claim if result is some(quick) { identical(quick.orbit, orbit) }

  latitude = amplitude(orbit.latitude_radians)
  tilt = amplitude(orbit.inclination_turns) * tau
  if latitude >= max_nudge or tilt >= max_nudge { return none }

  // The eccentric anomaly is at most this fast, and speeds up by at most this much.
  nearest = 1.0 - orbit.eccentricity
  speed = orbit.mean_anomaly.per_second * tau / nearest
  acceleration = speed * speed * orbit.eccentricity.abs() / nearest  // It may be given as -0.
  tilt_speed = orbit.inclination.per_second.abs() * tau

  half_leg = min(
    min(F64(longest_leg / 2), tau / 8.0 / speed),
    min((2.0 * max_nudge / acceleration).sqrt(), (max_nudge - tilt) / tilt_speed),
  )
  leg = try (2.0 * half_leg).floor().to_int(shortest_leg, longest_leg)
  Estimator {
    orbit,
    leg: leg - leg % (if leg < block_size { lanes } else { block_size }),
    nudges: latitude + tilt + tilt_speed * half_leg,
  }
}

// In meters, for the distance and each part, where the distance is at most `distance`.
fn Estimator.margin(self, distance: F64) -> F64 {
  relative_margin * @orbit.axis * (1.0 + @orbit.eccentricity)
    + 2.0 * (@nudges + relative_margin) * distance
}

// Returns a point's coordinates on axes that are turned by `angle`.
inline fn turned(x: F64, y: F64, angle: Angle) -> (F64, F64) {
  (x.mul_add(angle.cos, y * angle.sin), (-x).mul_add(angle.sin, y * angle.cos))
}

// The same for a nudge, and a point that's then close to the first axis.
inline fn nudged(x: F64, y: F64, radians: F64) -> (F64, F64) {
  ((0.5 * y).mul_add(radians, x), (-x).mul_add(radians, y))
}

// A harmonic's factors for sin u cos u and for sin^2 u. Its cosine's factor has to be added.
inline fn factors(wave: Harmonic, unit: F64) -> (F64, F64) {
  (2.0 * unit * wave.sin, -2.0 * unit * wave.cos)
}

// The largest sizes among the track's positions `from..upto`, which are at most a block.
pub data Estimate { from: Size, upto: Size, largest: PositionError, margin: F64 }

// Even if it's out by its whole margin, no distance is over `allowed`.
pub spec fn Estimate.is_clear(self, allowed: F64) -> Bool { @largest.distance + @margin < allowed }

// Each of its figures is within its margin of the largest among the full solver's errors there.
pub spec fn Estimate.is_close(self, errors: [PositionError]) -> Bool {
  @upto <= errors.size and @largest.is_sizes() and @margin >= 0.0 and every figure: Figure {
    (every at in @from..@upto { errors[at].size(figure) <= @largest.size(figure) + @margin })
      and any at in @from..@upto { errors[at].size(figure) >= @largest.size(figure) - @margin }
  }
}

// The least that the block's largest errors can be.
pub inline fn Estimate.least(self) -> PositionError {
  claim every figure: Figure {
    if @largest.is_sizes() {
      result.size(figure) == larger(0.0, @largest.size(figure) - @margin)
    }
  }

  PositionError {
    distance: larger(0.0, @largest.distance - @margin),
    up: larger(0.0, @largest.up - @margin),
    forward: larger(0.0, @largest.forward - @margin),
    sideways: larger(0.0, @largest.sideways - @margin),
  }
}

// The most that they can be.
pub inline fn Estimate.most(self) -> PositionError {
  claim every figure: Figure {
    if @largest.is_sizes() and @margin >= 0.0 {
      result.size(figure) == @largest.size(figure) + @margin
    }
  }

  PositionError {
    distance: @largest.distance + @margin,
    up: @largest.up + @margin,
    forward: @largest.forward + @margin,
    sideways: @largest.sideways + @margin,
  }
}

// What a close estimate says of the figures as they're shown.
pub proof fn brackets(estimate: Estimate, errors: [PositionError]) {
  require estimate.is_close(errors)

  (from, upto, largest, margin) = (estimate.from, estimate.upto, estimate.largest, estimate.margin)
  (least, most) = (estimate.least(), estimate.most())
  claim is_reached(least, errors, from, upto)
  claim every at in from..upto { errors[at].distance <= largest.distance + margin } by {
    prove errors[at].size(:distance) <= largest.size(:distance) + margin
  }

  claim every figure: Figure {
    every at in from..upto { errors[at].shown(figure) <= most.shown(figure) }
  }

  claim every figure: Figure { largest.shown(figure) <= most.shown(figure) }

  prove every figure: Figure {
    least.shown(figure) == 0.0
      or any at in from..upto { least.shown(figure) <= errors[at].shown(figure) }
  } by {
    prove every at in from..upto {
      if errors[at].size(figure) >= largest.size(figure) - margin {
        least.shown(figure) <= errors[at].shown(figure)
      }
    } by {
      rounding_keeps_order(least, errors[at], figure)
    }
  }

  prove every figure: Figure {
    every at in from..upto { errors[at].shown(figure) <= most.shown(figure) }
  } by {
    rounding_keeps_order(errors[at], most, figure)
  }

  prove every figure: Figure { largest.shown(figure) <= most.shown(figure) } by {
    prove largest.size(figure) <= largest.size(figure) + margin
    rounding_keeps_order(largest, most, figure)
  }
}

// One of the estimates is for the track's position `at`.
pub spec fn is_estimated(estimates: [Estimate], at: Int) -> Bool {
  any estimate in estimates { estimate.from <= at < estimate.upto }
}

// Each of the estimates is for some of the positions `from..upto`.
pub spec fn lie_within(estimates: [Estimate], from: Int, upto: Int) -> Bool {
  every estimate in estimates { from <= estimate.from < estimate.upto <= upto }
}

pub spec fn are_close(estimates: [Estimate], errors: [PositionError]) -> Bool {
  every estimate in estimates { estimate.is_close(errors) }
}

// The one assumption of the proofs: on any leg of this track, every estimate is close.
pub spec fn Estimator.keeps_margin(self, track: Track, epoch: Second, allowed: F64) -> Bool {
  every start in 0..track.size() {
    every size in 1..=@leg {
      if size % lanes == 0
          and track.is_run(start, start + size)
          and is_in_reach(track, start, start + size, epoch) {
        if @follow_leg(track, start, size, epoch, allowed) returns estimates {
          are_close(estimates, errors_along(@orbit, epoch, track))
        }
      }
    }
  }
}

pub spec fn is_in_reach(track: Track, from: Int, upto: Int, epoch: Second) -> Bool {
  0 <= from
    and upto <= track.size()
    and every at in from..upto { -reach <= track.seconds[at] - epoch <= reach }
}

// The estimates are for the first blocks of `start..end`, in order.
spec fn are_blocks(estimates: [Estimate], start: Int, end: Int) -> Bool {
  every k, estimate in estimates {
    estimate.from == start + k * block_size
      and estimate.from < estimate.upto
      and estimate.upto == min(estimate.from + block_size, end)
  }
}

type Row = [F64; lanes]

const rows = block_size / lanes

// Returns an estimate for each block of a leg, which is a whole number of vectors. It stops at a
// block that may have a distance over `allowed`.
simd fn Estimator.follow_leg(
  self,
  track: Track,
  start: Size,
  size: Size,
  epoch: Second,
  allowed: F64,
) -> List<Estimate> {
  claim are_blocks(result, start, start + size)
  claim every estimate in result { estimate.is_clear(allowed) }
  tested claim are_close(result, errors_along(@orbit, epoch, track))

  var estimates = List<Estimate>()
  estimates.reserve(longest_leg / block_size)
  first_age: Age = track.seconds[start] - epoch
  orbit = @orbit
  half = F64(size / 2)
  middle = F64(first_age) + half
  mean = orbit.mean_at(middle)
  middle_lead = orbit.solve_lead(mean)
  middle_anomaly = anomaly_of(mean, middle_lead)
  motion = orbit.mean_anomaly.per_second * tau
  speed = motion / orbit.nearness(middle_anomaly)
  tilt = from_turns(orbit.inclination.at(middle))
  tilt_speed = orbit.inclination.per_second * tau

  // The guess is that the anomaly keeps the speed that it has at the middle.
  var guess_sin: Row = [0.0; lanes], guess_cos: Row = [0.0; lanes], lead: Row = [0.0; lanes]
  var node_sin: Row = [0.0; lanes], node_cos: Row = [0.0; lanes], tilt_drift: Row = [0.0; lanes]
  for k in 0..lanes {
    time = F64(k) - half
    guess = middle_anomaly.plus(small_angle(speed * time))
    node = from_turns(orbit.node.at(middle + time))
    (guess_sin[k], guess_cos[k], node_sin[k], node_cos[k]) =
      (guess.sin, guess.cos, node.sin, node.cos)
    lead[k] = time.mul_add(speed - motion, middle_lead)
    tilt_drift[k] = time.mul_add(tilt_speed, orbit.inclination_turns.cos * tau)
  }

  guess_stride = small_angle(speed * F64(lanes))
  node_stride = small_angle(orbit.node.per_second * tau * F64(lanes))
  lead_stride = (speed - motion) * F64(lanes)
  tilt_stride = tilt_speed * F64(lanes)

  // The ellipse's minor axis and center, in semi-major axes. `cos` is along the line to the node.
  perigee = orbit.perigee
  minor = Angle { sin: orbit.axis_ratio * perigee.cos, cos: -orbit.axis_ratio * perigee.sin }
  center = Angle { sin: -orbit.eccentricity * perigee.sin, cos: -orbit.eccentricity * perigee.cos }
  radius_wave = factors(orbit.radius_meters, 1.0)
  latitude_wave = factors(orbit.latitude_radians, 1.0)
  tilt_wave = factors(orbit.inclination_turns, tau)

  var sines = [[0.0; lanes]; rows], cosines = [[0.0; lanes]; rows], radii = [[0.0; lanes]; rows]
  for from in start..start + size by block_size {
    invariant every estimate in estimates { estimate.is_clear(allowed) }

    upto = min(from + block_size, start + size)
    (xs, ys, zs) = (track.xs[from..upto], track.ys[from..upto], track.zs[from..upto])
    count = xs.size / lanes

    // Refine each guess, to get the eccentric anomaly.
    for row in 0..count {
      for k in 0..lanes {
        guess = Angle { sin: guess_sin[k], cos: guess_cos[k] }
        back = orbit.overshoot(lead[k], guess)
        sines[row][k] = (-back).mul_add((0.5 * back).mul_add(guess.sin, guess.cos), guess.sin)
        cosines[row][k] = back.mul_add((-(0.5 * back)).mul_add(guess.cos, guess.sin), guess.cos)
        next = guess.plus(guess_stride)
        (guess_sin[k], guess_cos[k]) = (next.sin, next.cos)
        lead[k] += lead_stride
      }
    }

    // Replace it with the uncorrected argument of latitude, u.
    for row in 0..count {
      for k in 0..lanes {
        anomaly = Angle { sin: sines[row][k], cos: cosines[row][k] }
        nearness = orbit.nearness(anomaly)
        scale = 1.0 / nearness
        sines[row][k] =
          anomaly.sin.mul_add(minor.sin, anomaly.cos.mul_add(perigee.sin, center.sin)) * scale
        cosines[row][k] =
          anomaly.sin.mul_add(minor.cos, anomaly.cos.mul_add(perigee.cos, center.cos)) * scale
        radii[row][k] = nearness.mul_add(orbit.axis, orbit.radius_meters.cos)
      }
    }

    // Find the errors' largest squares. `total` is only there to notice one that isn't a number.
    var distances: Row = [0.0; lanes], ups: Row = [0.0; lanes], total: Row = [0.0; lanes]
    var forwards: Row = [0.0; lanes], sides: Row = [0.0; lanes]
    for row in 0..count {
      for k in 0..lanes {
        at = row * lanes + k
        latitude = Angle { sin: sines[row][k], cos: cosines[row][k] }
        (product, square) = (latitude.sin * latitude.cos, latitude.sin * latitude.sin)
        radius = product.mul_add(radius_wave.0, square.mul_add(radius_wave.1, radii[row][k]))
        more_tilt = product.mul_add(tilt_wave.0, square.mul_add(tilt_wave.1, tilt_drift[k]))
        more_latitude = product.mul_add(
          latitude_wave.0,
          square.mul_add(latitude_wave.1, orbit.latitude_radians.cos),
        )

        node = Angle { sin: node_sin[k], cos: node_cos[k] }
        (along, level) = turned(xs[at], ys[at], node)
        (rough_across, rough_side) = turned(level, zs[at], tilt)
        (across, side) = nudged(rough_across, rough_side, more_tilt)
        (rough_out, rough_ahead) = turned(along, across, latitude)
        (out, ahead) = nudged(rough_out, rough_ahead, more_latitude)

        (up, forward, sideways) = ((radius - out) * (radius - out), ahead * ahead, side * side)
        distance = up + (forward + sideways)
        distances[k] = larger(distances[k], distance)
        ups[k] = larger(ups[k], up)
        forwards[k] = larger(forwards[k], forward)
        sides[k] = larger(sides[k], sideways)
        total[k] += distance

        next = node.plus(node_stride)
        (node_sin[k], node_cos[k]) = (next.sin, next.cos)
        tilt_drift[k] += tilt_stride
      }
    }

    largest = PositionError {
      distance: largest_lane(distances).sqrt(),
      up: largest_lane(ups).sqrt(),
      forward: largest_lane(forwards).sqrt(),
      sideways: largest_lane(sides).sqrt(),
    }

    var not_numbers: u8 = 0
    for k in 0..lanes {
      not_numbers |= if total[k].is_nan() { u8(1) << k } else { 0 }
    }

    margin = @margin(largest.distance)
    if not_numbers != 0 or not (largest.distance + margin < allowed) { break }
    estimates.push(Estimate { from, upto, largest, margin })
  }

  estimates
}

// Estimates each block of the positions `start..end`. It stops at a block that may have a distance
// over `allowed`, or where less than a vector is left, and returns that position too.
pub fn Estimator.follow(
  self,
  track: Track,
  start: Size,
  end: Size,
  epoch: Second,
  allowed: F64,
) -> (Size, List<Estimate>) {
  require start <= end
  proved require track.is_run(start, end), is_in_reach(track, start, end, epoch)

  spec errors = errors_along(@orbit, epoch, track)
  claim start <= result.0 <= end and lie_within(result.1, start, result.0)
  claim every at in start..result.0 { is_estimated(result.1, at) }
  claim every estimate in result.1 { estimate.is_clear(allowed) }
  claim if @keeps_margin(track, epoch, allowed) { are_close(result.1, errors) }

  whole = end - (end - start) % lanes
  var at = start, estimates = List<Estimate>()
  while at < whole {
    invariant start <= at <= whole and (whole - at) % lanes == 0
    invariant if @keeps_margin(track, epoch, allowed) { are_close(estimates, errors) }

    (from, size) = (at, min(@leg, whole - at))
    found = @follow_leg(track, from, size, epoch, allowed)
    at += min(found.size * block_size, size)
    prove every done in from..at {
      found[(done - from) / block_size].from <= done < found[(done - from) / block_size].upto
    }

    estimates.extend(found)
    if at < from + size { break }
  }

  (at, estimates)
}
