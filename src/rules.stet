// What the claims mean by an error. Nothing here is built, and it takes only a set's position and
// axes from the code that it judges.
import vectors { Vec3 }
import ./deviation { Deviation }
import ./orbit { Orbit }
import ./seconds { Second }
import ./track { Track }

// The full solver's position less the precise one: its straight-line length, and its three parts.
pub spec fn error_at(orbit: Orbit, age: Int, precise: Vec3<F64>) -> Deviation {
  opaque

  fix = orbit.fix(F64(age))
  (up, side) = (fix.up, fix.sideways)
  x = up.x * fix.radius - precise.x
  y = up.y * fix.radius - precise.y
  z = up.z * fix.radius - precise.z
  Deviation {
    distance: (x * x + y * y + z * z).sqrt(),
    up: x * up.x + y * up.y + z * up.z,
    forward: x * (side.y * up.z - side.z * up.y)
      + y * (side.z * up.x - side.x * up.z)
      + z * (side.x * up.y - side.y * up.x),
    sideways: x * side.x + y * side.y + z * side.z,
  }
}

// The error at each of the track's positions.
pub spec fn errors_along(orbit: Orbit, epoch: Second, track: Track) -> [Deviation] {
  opaque

  claim result.size == track.size()
  claim every at in 0..track.size() {
    identical(result[at], error_at(orbit, track.seconds[at] - epoch, track.position(at)))
  }

  range_list(0, track.size())
    .map(at => error_at(orbit, track.seconds[at] - epoch, track.position(at)))
}
