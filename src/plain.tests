// A plain solver, for tests to judge the SIMD one by. It follows the steps of the GPS interface
// specification, in radians and with the standard library's functions. It must share no formula or
// constant with src/orbit.stet.
import math { tau }
import random
import vectors { Vec3, vec3 }
import ./elements { Element, Elements, Given }
import ./hovering { geostationary }

// Solves Kepler's equation by bisection, until no float is left between the bounds.
pub fn eccentric_anomaly(mean: F64, eccentricity: F64) -> F64 {
  var low = mean - 1.0, high = mean + 1.0
  for _ in 0..60 {
    middle = (low + high) / 2.0
    if middle - eccentricity * middle.sin() < mean { low = middle } else { high = middle }
  }

  low
}

// Returns the Earth-fixed position, `age` seconds after the epoch.
pub fn position(set: Elements, age: Int) -> Vec3<F64> {
  time = F64(age)
  days = time / 86_400.0
  axis = set.get(:semi_major_axis)
  e = set.get(:eccentricity)

  mean = (3.986005e14 / axis.powi(3)).sqrt() * time
    + (set.get(:mean_anomaly) + set.get(:motion_offset) * days).to_radians()
  eccentric = eccentric_anomaly(mean.floor_mod(tau), e)
  true_anomaly = ((1.0 - e * e).sqrt() * eccentric.sin()).atan2(eccentric.cos() - e)
  phase = true_anomaly + set.get(:perigee).to_radians()

  (sin, cos) = ((2.0 * phase).sin(), (2.0 * phase).cos())
  latitude = phase + (set.get(:latitude_sin) * sin + set.get(:latitude_cos) * cos).to_radians()
  radius =
    axis * (1.0 - e * eccentric.cos()) + set.get(:radius_sin) * sin + set.get(:radius_cos) * cos
  wobble = set.get(:inclination_sin) * sin + set.get(:inclination_cos) * cos
  tilt = (set.get(:inclination) + set.get(:inclination_rate) * days + wobble).to_radians()
  node = (set.get(:node) + set.get(:node_rate) * days).to_radians() - 7.2921151467e-5 * time

  (x, y) = (radius * latitude.cos(), radius * latitude.sin())
  Vec3 {
    x: x * node.cos() - y * tilt.cos() * node.sin(),
    y: x * node.sin() + y * tilt.cos() * node.cos(),
    z: y * tilt.sin(),
  }
}

// An orbit like a GPS satellite's, with these elements changed.
pub fn sample_elements(changes: [(Element, F64)] = []) -> Elements {
  var given = Given()
  given.put(:semi_major_axis, 26_560_000.0)
  given.put(:eccentricity, 0.01)
  given.put(:inclination, 55.0)
  given.put(:node, 40.0)
  given.put(:perigee, 30.0)
  given.put(:mean_anomaly, 10.0)
  for (element, value) in changes { given.put(element, value) }
  Elements(given)
}

// Any set that the format allows. Half of the values are at an end of their range.
pub fn random_elements(edit rng: random.Rng) -> Elements {
  var given = Given()
  for element in Element.all {
    value = match rng.below(4) {
      0 => element.low
      1 => element.high
      else => element.low + rng.float() * (element.high - element.low)
    }

    given.put(element, value)
  }

  Elements(given)
}

// The same, but the angles' corrections are within 1e-4 radians, and many orbits are rounder.
pub fn random_gentle_elements(edit rng: random.Rng) -> Elements {
  wild = random_elements(edit rng)
  var given = Given()
  for element in Element.all { given.put(element, wild.get(element)) }
  for element in [Element.latitude_sin, :latitude_cos, :inclination_sin, :inclination_cos] {
    given.put(element, wild.get(element) * 0.0405)
  }

  for element in [Element.eccentricity, :inclination_rate] {
    given.put(element, wild.get(element) * [1.0, 0.1, 0.01, 1e-4][rng.below(4)])
  }

  Elements(given)
}

test "a circular orbit over the equator, at the geostationary radius, stays over one spot" {
  set = sample_elements([
    (:semi_major_axis, geostationary),
    (:eccentricity, 0.0),
    (:inclination, 0.0),
    (:mean_anomaly, 20.0),
  ])
  for age in 0..86_400 by 3600 {
    expect (position(set, age) - vec3(0.0, geostationary, 0.0)).length() < 0.01
  }
}

// This is example 2-1 in Vallado's Fundamentals of Astrodynamics and Applications.
test "Kepler's equation has the textbook's answer" {
  expect eccentric_anomaly(235.4.to_radians(), 0.4).to_degrees().is_near(220.512074767522, 1e-9)
}
