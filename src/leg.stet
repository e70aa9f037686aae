// The estimator's arithmetic for one leg, a block at a time. `middle` is the age at the leg's
// middle, which is `half` seconds after its first.
//
// Speed needs this shape. Each value has an array of its own, so that a loop over lanes is a vector
// instruction. A block takes three short loops, which let the processor work on several vectors at
// once. And it's all inlined into `Estimator.follow_leg`, so that what's carried from one vector to
// the next stays in registers.
import math { tau }
import ./angles { Angle, from_turns, small_angle }
import ./lanes { block_size, lanes, larger, largest_lane }
import ./orbit { Harmonic, Orbit, anomaly_of }
import ./position_error { PositionError }

type Row = [F64; lanes]

const zeros: Row = [0.0; lanes]
const rows = block_size / lanes

// Where the satellite is in its orbital plane at each second of a block, before any corrections
// that depend on that. The angle is first the eccentric anomaly, and then the argument of latitude.
pub data Places {
  sines: [Row; rows] = [zeros; rows],
  cosines: [Row; rows] = [zeros; rows],
  radii: [Row; rows] = [zeros; rows],
}

// A guess at the eccentric anomaly and its lead, for each second of the next vector. The strides
// take them on to the vector after that.
pub type Guesses { sin: Row, cos: Row, lead: Row, stride: Angle, lead_stride: F64 }

// The guess is that the anomaly keeps the speed that it has at the middle.
pub inline fn Guesses.new(orbit: Orbit, middle: F64, half: F64) -> Guesses {
  mean = orbit.mean_at(middle)
  middle_lead = orbit.solve_lead(mean)
  middle_anomaly = anomaly_of(mean, middle_lead)
  motion = orbit.mean_anomaly.per_second * tau
  speed = motion / orbit.nearness(middle_anomaly)

  var sin = zeros, cos = zeros, lead = zeros
  for k in 0..lanes {
    time = F64(k) - half
    guess = middle_anomaly.plus(small_angle(speed * time))
    (sin[k], cos[k]) = (guess.sin, guess.cos)
    lead[k] = time.mul_add(speed - motion, middle_lead)
  }

  stride = small_angle(speed * F64(lanes))
  Guesses { sin, cos, lead, stride, lead_stride: (speed - motion) * F64(lanes) }
}

// Refines the next `count` vectors of guesses, and puts their eccentric anomalies in `places`.
pub inline fn Guesses.refine(edit self, orbit: Orbit, count: Size, edit places: Places) {
  require count <= rows

  for row in 0..count {
    for k in 0..lanes {
      guess = Angle { sin: @sin[k], cos: @cos[k] }
      back = orbit.overshoot(@lead[k], guess)
      places.sines[row][k] = (-back).mul_add((0.5 * back).mul_add(guess.sin, guess.cos), guess.sin)
      places.cosines[row][k] =
        back.mul_add((-(0.5 * back)).mul_add(guess.cos, guess.sin), guess.cos)
      next = guess.plus(@stride)
      (@sin[k], @cos[k]) = (next.sin, next.cos)
      @lead[k] += @lead_stride
    }
  }
}

// Replaces each eccentric anomaly with the uncorrected argument of latitude, u, and finds its
// radius.
pub inline fn Places.find_latitudes(edit self, orbit: Orbit, count: Size) {
  require count <= rows

  // The ellipse's minor axis and center, in semi-major axes. `cos` is along the line to the node.
  perigee = orbit.perigee
  minor = Angle { sin: orbit.axis_ratio * perigee.cos, cos: -orbit.axis_ratio * perigee.sin }
  center = Angle { sin: -orbit.eccentricity * perigee.sin, cos: -orbit.eccentricity * perigee.cos }
  for row in 0..count {
    for k in 0..lanes {
      anomaly = Angle { sin: @sines[row][k], cos: @cosines[row][k] }
      nearness = orbit.nearness(anomaly)
      scale = 1.0 / nearness
      @sines[row][k] =
        anomaly.sin.mul_add(minor.sin, anomaly.cos.mul_add(perigee.sin, center.sin)) * scale
      @cosines[row][k] =
        anomaly.sin.mul_add(minor.cos, anomaly.cos.mul_add(perigee.cos, center.cos)) * scale
      @radii[row][k] = nearness.mul_add(orbit.axis, orbit.radius_meters.cos)
    }
  }
}

// The orbital plane at each second of the next vector: its node, and how far its inclination has
// drifted from `tilt`, which is the one at the middle.
pub type Planes {
  node_sin: Row,
  node_cos: Row,
  node_stride: Angle,
  tilt: Angle,
  tilt_drift: Row,
  tilt_stride: F64,
}

pub inline fn Planes.new(orbit: Orbit, middle: F64, half: F64) -> Planes {
  tilt_speed = orbit.inclination.per_second * tau
  var node_sin = zeros, node_cos = zeros, tilt_drift = zeros
  for k in 0..lanes {
    time = F64(k) - half
    node = from_turns(orbit.node.at(middle + time))
    (node_sin[k], node_cos[k]) = (node.sin, node.cos)
    tilt_drift[k] = time.mul_add(tilt_speed, orbit.inclination_turns.cos * tau)
  }

  Planes {
    node_sin,
    node_cos,
    node_stride: small_angle(orbit.node.per_second * tau * F64(lanes)),
    tilt: from_turns(orbit.inclination.at(middle)),
    tilt_drift,
    tilt_stride: tilt_speed * F64(lanes),
  }
}

// Returns a point's coordinates on axes that are turned by `angle`.
inline fn turned(x: F64, y: F64, angle: Angle) -> (F64, F64) {
  (x.mul_add(angle.cos, y * angle.sin), (-x).mul_add(angle.sin, y * angle.cos))
}

// The same for a nudge, and a point that's then close to the first axis.
inline fn nudged(x: F64, y: F64, radians: F64) -> (F64, F64) {
  ((0.5 * y).mul_add(radians, x), (-x).mul_add(radians, y))
}

// A harmonic's factors for sin u cos u and for sin^2 u. Its cosine's factor has to be added.
inline fn factors(wave: Harmonic, unit: F64) -> (F64, F64) {
  (2.0 * unit * wave.sin, -2.0 * unit * wave.cos)
}

// Returns the largest errors against the track's next positions, or none if one isn't a number.
pub inline fn Planes.largest_errors(
  edit self,
  orbit: Orbit,
  places: Places,
  xs: [F64],
  ys: [F64],
  zs: [F64],
) -> PositionError? {
  require xs.size <= block_size, ys.size == xs.size, zs.size == xs.size

  radius_wave = factors(orbit.radius_meters, 1.0)
  latitude_wave = factors(orbit.latitude_radians, 1.0)
  tilt_wave = factors(orbit.inclination_turns, tau)

  // These are the largest squares. `total` is only there to notice one that isn't a number.
  var distances = zeros, ups = zeros, forwards = zeros, sides = zeros, total = zeros
  for row in 0..xs.size / lanes {
    for k in 0..lanes {
      at = row * lanes + k
      latitude = Angle { sin: places.sines[row][k], cos: places.cosines[row][k] }
      (product, square) = (latitude.sin * latitude.cos, latitude.sin * latitude.sin)
      radius = product.mul_add(radius_wave.0, square.mul_add(radius_wave.1, places.radii[row][k]))
      more_tilt = product.mul_add(tilt_wave.0, square.mul_add(tilt_wave.1, @tilt_drift[k]))
      more_latitude = product.mul_add(
        latitude_wave.0,
        square.mul_add(latitude_wave.1, orbit.latitude_radians.cos),
      )

      node = Angle { sin: @node_sin[k], cos: @node_cos[k] }
      (along, level) = turned(xs[at], ys[at], node)
      (rough_across, rough_side) = turned(level, zs[at], @tilt)
      (across, side) = nudged(rough_across, rough_side, more_tilt)
      (rough_out, rough_ahead) = turned(along, across, latitude)
      (out, ahead) = nudged(rough_out, rough_ahead, more_latitude)

      (up, forward, sideways) = ((radius - out) * (radius - out), ahead * ahead, side * side)
      distance = up + (forward + sideways)
      distances[k] = larger(distances[k], distance)
      ups[k] = larger(ups[k], up)
      forwards[k] = larger(forwards[k], forward)
      sides[k] = larger(sides[k], sideways)
      total[k] += distance

      next = node.plus(@node_stride)
      (@node_sin[k], @node_cos[k]) = (next.sin, next.cos)
      @tilt_drift[k] += @tilt_stride
    }
  }

  largest = PositionError {
    distance: largest_lane(distances).sqrt(),
    up: largest_lane(ups).sqrt(),
    forward: largest_lane(forwards).sqrt(),
    sideways: largest_lane(sides).sqrt(),
  }

  var not_numbers: u8 = 0
  for k in 0..lanes {
    not_numbers |= if total[k].is_nan() { u8(1) << k } else { 0 }
  }

  if not_numbers == 0 { largest } else { none }
}
