import random
import vectors { vec3 }
import ./full_solver { measure_one }
import ./orbit { tolerance }
import ./plain
import ./position_error { no_error }

expect Estimator.of(Orbit(plain.sample_elements())) is some(quick) and quick.leg > 1024
expect Estimator.of(Orbit(plain.sample_elements([(:eccentricity, 0.0)])))?.leg == longest_leg
expect Estimator.of(Orbit(plain.sample_elements([(:eccentricity, -0.0)])))?.leg == longest_leg
expect Estimator.of(Orbit(plain.sample_elements([(:latitude_cos, 0.006)]))) is none
expect Estimator.of(Orbit(plain.sample_elements([(:inclination_sin, -0.006)]))) is none

// Follows a random set for a whole leg or a shorter one, and returns the most of its margin that
// any figure used.
fn margin_used(edit rng: random.Rng) -> F64 {
  orbit = Orbit(plain.random_gentle_elements(edit rng))
  quick = Estimator.of(orbit) else return 0.0
  size = [quick.leg, quick.leg, lanes * (1 + rng.below(quick.leg / lanes))][rng.below(3)]
  first_age = [-reach, rng.below(reach) - longest_leg, reach + 1 - size][rng.below(3)]
  offset = (vec3(rng.float(), rng.float(), rng.float()) - 0.5) * [0.0, 1.0, 1.0e6][rng.below(3)]
  var track = Track(), used = 0.0
  for at in 0..size {
    track.push(reach + first_age + at, orbit.fix(F64(first_age + at)).position() + offset)
  }

  (reached, estimates) = quick.follow(track, 0, size, reach, 1.0e6)
  expect reached == size

  for estimate in estimates {
    var full = no_error
    for at in estimate.from..estimate.upto {
      full.widen(measure_one(orbit, first_age + at, track.position(at)))
    }

    rough = estimate.largest
    for gap in [
      rough.distance - full.distance,
      rough.up - full.up,
      rough.forward - full.forward,
      rough.sideways - full.sideways,
    ] {
      used = max(used, gap.abs() / estimate.margin)
    }
  }

  used
}

// The other half is for the cases that aren't tried.
test "an estimate is within half of its margin of the full solver's figures" (seed: u64) {
  var rng = random.new(seed)
  expect margin_used(edit rng) <= 0.5
}

test "its positions are within a tenth of the tolerance of the plain solver's" (seed: u64) {
  var rng = random.new(seed), track = Track()
  set = plain.random_gentle_elements(edit rng)
  quick = Estimator.of(Orbit(set)) else return
  first_age = rng.below(reach) - longest_leg
  for at in 0..quick.leg {
    track.push(reach + first_age + at, plain.position(set, first_age + at))
  }

  (reached, estimates) = quick.follow(track, 0, quick.leg, reach, tolerance)
  expect reached == quick.leg
  expect estimates.all(estimate => estimate.largest.distance <= tolerance / 10.0)
}
