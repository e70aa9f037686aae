// What the claims mean by an error. Nothing here is built, and it takes only a set's position and
// axes from the code that it judges.
import vectors { Vec3 }
import ./orbit { Orbit }
import ./position_error { Figure, PositionError }
import ./seconds { Second }
import ./track { Doubt, Track }

// The full solver's position less the precise one: its straight-line length, and its three parts.
pub spec fn error_at(orbit: Orbit, age: Int, precise: Vec3<F64>) -> PositionError {
  opaque

  fix = orbit.fix(F64(age))
  (up, side) = (fix.up, fix.sideways)
  x = up.x * fix.radius - precise.x
  y = up.y * fix.radius - precise.y
  z = up.z * fix.radius - precise.z
  PositionError {
    distance: (x * x + y * y + z * z).sqrt(),
    up: x * up.x + y * up.y + z * up.z,
    forward: x * (side.y * up.z - side.z * up.y)
      + y * (side.z * up.x - side.x * up.z)
      + z * (side.x * up.y - side.y * up.x),
    sideways: x * side.x + y * side.y + z * side.z,
  }
}

// The distance is at most `allowed`, and so is its sum with any doubt.
pub spec fn is_within(distance: F64, doubt: Doubt?, allowed: F64) -> Bool {
  distance <= allowed and if doubt is some(more) { distance + more <= allowed } else { true }
}

// The error at each of the track's positions.
pub spec fn errors_along(orbit: Orbit, epoch: Second, track: Track) -> [PositionError] {
  opaque

  claim result.size == track.size()
  claim every at, sample in track.samples() {
    identical(result[at], error_at(orbit, sample.second - epoch, sample.position))
  }

  track.samples().map(sample => error_at(orbit, sample.second - epoch, sample.position))
}

// None of the errors `from..upto` is shown as larger than `largest`.
pub spec fn is_bound(
  largest: PositionError,
  errors: [PositionError],
  from: Int,
  upto: Int,
) -> Bool {
  every at, error in errors {
    if from <= at < upto { error.shows_within(largest) }
  }
}

// Each figure of `largest` is shown as 0, or as no more than it is in one of those errors.
pub spec fn is_reached(
  largest: PositionError,
  errors: [PositionError],
  from: Int,
  upto: Int,
) -> Bool {
  every figure: Figure {
    largest.shown(figure) == 0.0 or any at, error in errors {
      from <= at < upto and largest.shown(figure) <= error.shown(figure)
    }
  }
}
