// Measures how far a set's positions are from the track's, a block of seconds at a time.
import vectors { Vec3, vec3 }
import ./elements { Age, reach }
import ./orbit { Orbit }

// The set's position less the track's, in meters. `distance` is its length, and the rest are its
// parts.
pub data Deviation { distance: F64, up: F64, forward: F64, sideways: F64 }

pub const no_deviation = Deviation { distance: 0.0, up: 0.0, forward: 0.0, sideways: 0.0 }

pub inline fn deviation(orbit: Orbit, age: Age, precise: Vec3<F64>) -> Deviation {
  // AVX2 can convert a vector of 32-bit integers, but not of 64-bit ones.
  fix = orbit.fix(F64(i32(age)))
  offset = fix.position() - precise
  Deviation {
    distance: offset.dot(offset).sqrt(),
    up: offset.dot(fix.up),
    forward: offset.dot(fix.forward()),
    sideways: offset.dot(fix.sideways),
  }
}

// Raises each field to the size of `other`'s, if that's larger.
pub inline fn Deviation.widen(edit self, other: Deviation) {
  @distance = max(@distance, other.distance)
  @up = max(@up, other.up.abs())
  @forward = max(@forward, other.forward.abs())
  @sideways = max(@sideways, other.sideways.abs())
}

// A block and its part of the track fit in the first-level cache.
pub const block_size = 256

// The deviations of consecutive seconds.
pub data Block {
  distance: [F64; block_size] = [0.0; block_size],
  up: [F64; block_size] = [0.0; block_size],
  forward: [F64; block_size] = [0.0; block_size],
  sideways: [F64; block_size] = [0.0; block_size],
}

pub fn Block.get(self, at: Int) -> Deviation {
  Deviation { distance: @distance[at], up: @up[at], forward: @forward[at], sideways: @sideways[at] }
}

// Fills the start of the block, from the track's positions at `first_age` and the seconds after it.
pub simd fn Block.measure(
  edit self,
  orbit: Orbit,
  first_age: Age,
  xs: [F64],
  ys: [F64],
  zs: [F64],
) {
  require xs.size <= block_size, ys.size == xs.size, zs.size == xs.size
  require first_age + xs.size <= reach + 1

  claim every i in 0..xs.size {
    identical(@distance[i], deviation(orbit, first_age + i, vec3(xs[i], ys[i], zs[i])).distance)
  }

  for i in 0..xs.size {
    lane = deviation(orbit, first_age + i, vec3(xs[i], ys[i], zs[i]))
    @distance[i] = lane.distance
    @up[i] = lane.up
    @forward[i] = lane.forward
    @sideways[i] = lane.sideways
  }
}
