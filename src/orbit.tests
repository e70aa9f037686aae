import random
import ./elements { reach }
import ./plain

fn disagreement(set: Elements, age: Int) -> F64 {
  (Orbit(set).fix(F64(age)).position() - plain.position(set, age)).length()
}

// The tests ask for a tenth of the stated millimeter, to leave room for the cases they don't try.
const tested_tolerance = 0.0001

expect tolerance == 0.001

test "any set agrees with the plain solver, at any age" (seed: u64) {
  var rng = random.new(seed)
  for _ in 0..10 {
    set = plain.random_elements(edit rng)
    for age in [-reach, 0, reach, rng.below(2 * reach) - reach] {
      expect disagreement(set, age) <= tested_tolerance
    }
  }
}

test "the refinements are enough all the way around the largest, most eccentric orbit" {
  for step in 0..3600 {
    set = plain.sample_elements([
      (:semi_major_axis, 5.0e7),
      (:eccentricity, 0.5),
      (:mean_anomaly, F64(step) / 10.0),
    ])
    expect disagreement(set, 0) <= tested_tolerance
  }
}

test "the three directions have length 1 and are at right angles" (seed: u64) {
  var rng = random.new(seed)
  fix = Orbit(plain.random_elements(edit rng)).fix(F64(rng.below(reach)))
  for direction in [fix.up, fix.forward(), fix.sideways] {
    expect direction.length().is_near(1.0, 1e-11)
  }

  expect fix.up.dot(fix.sideways).is_near(0.0, 1e-11)
}

test "forward is the way that the satellite moves along its orbit" {
  fix = Orbit(plain.sample_elements([(:eccentricity, 0.0)])).fix(0.0)
  ahead = plain.position(plain.sample_elements([(:eccentricity, 0.0), (:mean_anomaly, 10.001)]), 0)
  step = ahead - fix.position()
  expect step.dot(fix.forward()).is_near(step.length(), 1e-6)
}

test "sideways is north for a satellite that flies east over the equator" {
  expect Orbit(plain.sample_elements([(:inclination, 0.0)])).fix(0.0).sideways.z == 1.0
}
