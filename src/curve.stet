// The polynomial that fills in the seconds between two of a run's positions.
import vectors { Vec3, vec3 }
import ./seconds { Step }
import ./track { Doubt }

// A filled position comes from this many given ones. Its doubt is how far it moves if only the
// nearest `rough_points` are used.
pub const points = 10
const rough_points = 8

// Of `size` positions, returns the first of the `count` that are nearest to the seconds right after
// position number `after`.
pub fn first_of_nearest(count: Size, after: Size, size: Size) -> Size {
  require 1 <= count <= size, after < size

  (after - (count - 1) / 2).clamp(0, size - count)
}

// It's in Newton's form, with the nearest positions first. So the first eight terms are the
// polynomial of degree seven, and the last two are the doubt.
pub type Curve { terms: [Vec3<F64>; points], times: [F64; points] }

// Returns the curve through ten positions, for the seconds right after number `after`.
pub fn Curve.through(given: [Vec3<F64>], after: Size, step: Step) -> Curve {
  require given.size == points, after < points

  var curve = Curve { terms: [vec3(0.0, 0.0, 0.0); points], times: [0.0; points] }
  var differences = [vec3(0.0, 0.0, 0.0); points], divisor = 1.0, first = after
  for at in 0..points { differences[at] = given[at] }
  for order in 0..points {
    wider = first_of_nearest(order + 1, after, points)
    added = if wider < first { wider } else { wider + order }
    first = wider
    curve.times[order] = F64((added - after) * step)
    curve.terms[order] = differences[first] * (1.0 / divisor)
    divisor *= F64((order + 1) * step)
    for at in 1..points - order { differences[at - 1] = differences[at] - differences[at - 1] }
  }

  curve
}

// Returns the position and its doubt, this many seconds after the position that the curve is for.
pub inline fn Curve.at(self, seconds: i32) -> (Vec3<F64>, Doubt) {
  time = F64(seconds)
  beyond_rough = @terms[rough_points] + @terms[rough_points + 1] * (time - @times[rough_points])
  var position = beyond_rough, weight = 1.0
  for order in reverse 0..rough_points {
    position = @terms[order] + position * (time - @times[order])
    weight *= time - @times[order]
  }

  (position, weight.abs() * beyond_rough.dot(beyond_rough).sqrt())
}
