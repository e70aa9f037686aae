// The full solver, which measures how far a set's positions are from the track's, a block of
// seconds at a time.
import vectors { Vec3, vec3 }
import ./angles { Angle }
import ./elements { Age, reach }
import ./errors { error_at, is_within }
import ./lanes { block_size, lanes, larger, largest_lane }
import ./orbit { Fix, InPlane, Orbit, anomaly_of, refinements }
import ./position_error { Figure, PositionError }
import ./track { Track }

// The same as `Block.measure`, for one second.
pub fn measure_one(orbit: Orbit, age: Age, precise: Vec3<F64>) -> PositionError {
  claim identical(result, error_at(orbit, age, precise))

  compare(orbit.fix(float_age(age)), precise)
}

// AVX2 can convert a vector of 32-bit integers, but not of 64-bit ones.
inline fn float_age(age: Age) -> F64 { F64(i32(age)) }

inline fn compare(fix: Fix, precise: Vec3<F64>) -> PositionError {
  offset = fix.position() - precise
  PositionError {
    distance: offset.dot(offset).sqrt(),
    up: offset.dot(fix.up),
    forward: offset.dot(fix.forward()),
    sideways: offset.dot(fix.sideways),
  }
}

// The errors of consecutive seconds.
pub data Block {
  distance: [F64; block_size] = [0.0; block_size],
  up: [F64; block_size] = [0.0; block_size],
  forward: [F64; block_size] = [0.0; block_size],
  sideways: [F64; block_size] = [0.0; block_size],
}

pub fn Block.get(self, at: Int) -> PositionError {
  PositionError {
    distance: @distance[at],
    up: @up[at],
    forward: @forward[at],
    sideways: @sideways[at],
  }
}

// What the solver has worked out for one second, after each of `measure`'s loops.
spec fn mean_of(orbit: Orbit, age: Age) -> Angle { orbit.mean_at(float_age(age)) }

spec fn lead_after(orbit: Orbit, mean: Angle, done: Int) -> F64 {
  if done <= 1 { return 0.0 - orbit.overshoot(0.0, mean) }
  lead = lead_after(orbit, mean, done - 1)
  lead - orbit.overshoot(lead, anomaly_of(mean, lead))
}

spec fn solved(orbit: Orbit, age: Age) -> Angle {
  anomaly_of(mean_of(orbit, age), lead_after(orbit, mean_of(orbit, age), refinements))
}

spec fn holds(sin: F64, cos: F64, angle: Angle) -> Bool {
  identical(sin, angle.sin) and identical(cos, angle.cos)
}

// Fills the start of the block, from the track's positions at `first_age` and the seconds after it.
pub simd fn Block.measure(
  edit self,
  orbit: Orbit,
  first_age: Age,
  xs: [F64],
  ys: [F64],
  zs: [F64],
) {
  require xs.size <= block_size, ys.size == xs.size, zs.size == xs.size
  require first_age + xs.size <= reach + 1

  claim every i in 0..xs.size {
    identical(@get(i), error_at(orbit, first_age + i, vec3(xs[i], ys[i], zs[i])))
  }

  // Each step of the solver waits for the one before. Short loops let the processor work on several
  // vectors at once, which one long loop doesn't.
  var ages = [0.0; block_size], leads = [0.0; block_size]
  var sines = [0.0; block_size], cosines = [0.0; block_size]
  for i in 0..xs.size {
    invariant every j in 0..i {
      mean = mean_of(orbit, first_age + j)
      identical(ages[j], float_age(first_age + j))
        and holds(sines[j], cosines[j], mean)
        and identical(leads[j], lead_after(orbit, mean, 1))
    }

    ages[i] = float_age(first_age + i)
    mean = orbit.mean_at(ages[i])
    (sines[i], cosines[i]) = (mean.sin, mean.cos)
    leads[i] = 0.0 - orbit.overshoot(0.0, mean)
  }

  for done in 1..refinements {
    for i in 0..xs.size {
      invariant every j in i..xs.size {
        identical(leads[j], lead_after(orbit, mean_of(orbit, first_age + j), done))
      }

      mean = Angle { sin: sines[i], cos: cosines[i] }
      leads[i] -= orbit.overshoot(leads[i], anomaly_of(mean, leads[i]))
    }
  }

  for i in 0..xs.size {
    invariant every j in 0..i { holds(sines[j], cosines[j], solved(orbit, first_age + j)) }

    anomaly = anomaly_of(Angle { sin: sines[i], cos: cosines[i] }, leads[i])
    (sines[i], cosines[i]) = (anomaly.sin, anomaly.cos)
  }

  var radii = [0.0; block_size], tilts = [0.0; block_size]
  for i in 0..xs.size {
    invariant every j in 0..i {
      place = orbit.in_plane(ages[j], solved(orbit, first_age + j))
      holds(sines[j], cosines[j], place.latitude)
        and identical(radii[j], place.radius)
        and identical(tilts[j], place.tilt_turns)
    }

    place = orbit.in_plane(ages[i], Angle { sin: sines[i], cos: cosines[i] })
    (sines[i], cosines[i]) = (place.latitude.sin, place.latitude.cos)
    (radii[i], tilts[i]) = (place.radius, place.tilt_turns)
  }

  for i in 0..xs.size {
    latitude = Angle { sin: sines[i], cos: cosines[i] }
    fix = orbit.earth_fixed(ages[i], InPlane { radius: radii[i], latitude, tilt_turns: tilts[i] })
    lane = compare(fix, vec3(xs[i], ys[i], zs[i]))
    @distance[i] = lane.distance
    @up[i] = lane.up
    @forward[i] = lane.forward
    @sideways[i] = lane.sideways
  }
}

// Returns how many of the track's positions `from..upto`, which the block was measured against,
// come before one whose distance plus doubt isn't within `allowed`.
pub fn Block.count_within(self, track: Track, from: Size, upto: Size, allowed: F64) -> Size {
  require from <= upto <= track.size(), upto - from <= block_size

  claim from + result <= upto
  claim every i in 0..result { is_within(@distance[i], track.doubt(from + i), allowed) }
  claim if from + result < upto {
    not is_within(@distance[result], track.doubt(from + result), allowed)
  }

  for i in 0..upto - from {
    // Adding a doubt of 0 would give the same answer, but it slows a track that has none.
    most = if track.doubt(from + i) is some(doubt) { @distance[i] + doubt } else { @distance[i] }
    if not (most <= allowed) { return i }
  }

  upto - from
}

spec fn is_size_among(size: F64, values: [F64]) -> Bool {
  size >= 0.0 and (size == 0.0 or any value in values { value.abs() == size })
}

inline fn largest_size(values: [F64; block_size], size: Size) -> F64 {
  require size <= block_size

  claim is_size_among(result, values[..size])
  claim every i in 0..size { not (values[i].abs() > result) }

  var row = [0.0; lanes]
  for group in 0..size / lanes {
    for k in 0..lanes {
      invariant every j in 0..lanes { is_size_among(row[j], values[..size]) }
      invariant every i in 0..group * lanes + k { not (values[i].abs() > row[i % lanes]) }

      row[k] = larger(row[k], values[group * lanes + k].abs())
    }
  }

  var largest = largest_lane(row)
  for i in size / lanes * lanes..size {
    invariant every j in 0..i { not (values[j].abs() > largest) }

    largest = larger(largest, values[i].abs())
  }

  largest
}

// The largest size that the distance and each part reach in the first `size` seconds.
pub simd fn Block.largest(self, size: Size) -> PositionError {
  require size <= block_size

  claim result.is_sizes()
  claim every figure: Figure {
    every i in 0..size { not (@get(i).size(figure) > result.size(figure)) }
  }

  claim every figure: Figure {
    result.size(figure) == 0.0 or any i in 0..size { @get(i).size(figure) == result.size(figure) }
  }

  PositionError {
    distance: largest_size(@distance, size),
    up: largest_size(@up, size),
    forward: largest_size(@forward, size),
    sideways: largest_size(@sideways, size),
  }
}
