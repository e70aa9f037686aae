// Works out where a set says that the satellite is. Nothing here branches, so a loop over seconds
// runs one second in each SIMD lane.
import math { tau }
import vectors { Vec3, vec3 }
import ./angles { Angle, from_turns, small_angle, tiny_angle }
import ./elements { Elements }

// The most, in meters, that a position may differ from a plain solver's.
pub const tolerance = 0.001

// Each of Halley's refinements triples the correct digits. At an eccentricity of 0.5, two leave an
// error of about a meter, and three leave only rounding.
pub const refinements = 3

// These are GPS's values, in m^3/s^2 and radians a second.
const earth_gravity = 3.986005e14
const earth_spin = 7.2921151467e-5

// An angle that changes steadily, in turns.
pub data Drift { at_epoch: F64, per_second: F64 }

pub inline fn Drift.at(self, age: F64) -> F64 { age.mul_add(@per_second, @at_epoch) }

// A correction that repeats twice in each orbit.
pub data Harmonic { sin: F64, cos: F64 }

inline fn Harmonic.at(self, phase: Angle) -> F64 { @sin.mul_add(phase.sin, @cos * phase.cos) }

// A set's elements, in the form that the solver uses.
pub type Orbit {
  pub readonly axis: F64,
  pub readonly eccentricity: F64,
  pub readonly axis_ratio: F64,
  pub readonly perigee: Angle,
  pub readonly mean_anomaly: Drift,
  pub readonly node: Drift,
  pub readonly inclination: Drift,
  pub readonly radius_meters: Harmonic,
  pub readonly latitude_radians: Harmonic,
  pub readonly inclination_turns: Harmonic,
}

fn drift(degrees: F64, degrees_a_day: F64, radians_a_second: F64) -> Drift {
  Drift {
    at_epoch: degrees / 360.0,
    per_second: degrees_a_day / (360.0 * 86_400.0) + radians_a_second / tau,
  }
}

pub fn Orbit.new(set: Elements) -> Orbit {
  axis = set.get(:semi_major_axis)
  eccentricity = set.get(:eccentricity)
  mean_motion = (earth_gravity / axis).sqrt() / axis
  Orbit {
    axis,
    eccentricity,
    axis_ratio: (1.0 - eccentricity * eccentricity).sqrt(),
    perigee: from_turns(set.get(:perigee) / 360.0),
    mean_anomaly: drift(set.get(:mean_anomaly), set.get(:motion_offset), mean_motion),
    node: drift(set.get(:node), set.get(:node_rate), -earth_spin),
    inclination: drift(set.get(:inclination), set.get(:inclination_rate), 0.0),
    radius_meters: Harmonic { sin: set.get(:radius_sin), cos: set.get(:radius_cos) },
    latitude_radians: Harmonic {
      sin: set.get(:latitude_sin).to_radians(),
      cos: set.get(:latitude_cos).to_radians(),
    },
    inclination_turns: Harmonic {
      sin: set.get(:inclination_sin) / 360.0,
      cos: set.get(:inclination_cos) / 360.0,
    },
  }
}

// `age` is in seconds since the epoch, here and below.
pub inline fn Orbit.mean_at(self, age: F64) -> Angle { from_turns(@mean_anomaly.at(age)) }

// Kepler's equation, E - e sin E = M, is solved for the eccentric anomaly's lead, E - M. That's
// never more than e, so its sine needs no range reduction.
pub inline fn anomaly_of(mean: Angle, lead: F64) -> Angle { mean.plus(small_angle(lead)) }

// Returns what one refinement takes off a guess at the lead. `anomaly` is that guess's.
pub inline fn Orbit.overshoot(self, lead: F64, anomaly: Angle) -> F64 {
  curvature = @eccentricity * anomaly.sin
  slope = @nearness(anomaly)
  miss = lead - curvature
  miss * slope / (-0.5 * miss).mul_add(curvature, slope * slope)
}

pub inline fn Orbit.solve_lead(self, mean: Angle) -> F64 {
  var lead = 0.0 - @overshoot(0.0, mean)
  for _ in 1..refinements { lead -= @overshoot(lead, anomaly_of(mean, lead)) }
  lead
}

// The uncorrected radius, in semi-major axes.
pub inline fn Orbit.nearness(self, anomaly: Angle) -> F64 {
  (-@eccentricity).mul_add(anomaly.cos, 1.0)
}

// A place in the Earth-fixed frame, with the unit vectors that errors are split along. `up` points
// away from the Earth's center, and `sideways` is the orbital plane's normal, to the satellite's
// left.
pub data Fix { radius: F64, up: Vec3<F64>, sideways: Vec3<F64> }

pub inline fn Fix.position(self) -> Vec3<F64> { @up * @radius }

pub inline fn Fix.forward(self) -> Vec3<F64> { @sideways.cross(@up) }

// A place in the orbital plane, and that plane's inclination, with their corrections.
pub data InPlane { radius: F64, latitude: Angle, tilt_turns: F64 }

pub inline fn Orbit.in_plane(self, age: F64, anomaly: Angle) -> InPlane {
  nearness = @nearness(anomaly)
  scale = 1.0 / nearness
  true_anomaly = Angle {
    sin: @axis_ratio * anomaly.sin * scale,
    cos: (anomaly.cos - @eccentricity) * scale,
  }

  uncorrected = true_anomaly.plus(@perigee)
  phase = uncorrected.doubled()
  InPlane {
    radius: @axis.mul_add(nearness, @radius_meters.at(phase)),
    latitude: uncorrected.plus(tiny_angle(@latitude_radians.at(phase))),
    tilt_turns: @inclination.at(age) + @inclination_turns.at(phase),
  }
}

pub inline fn Orbit.earth_fixed(self, age: F64, place: InPlane) -> Fix {
  latitude = place.latitude
  tilt = from_turns(place.tilt_turns)
  node = from_turns(@node.at(age))

  across = latitude.sin * tilt.cos
  Fix {
    radius: place.radius,
    up: vec3(
      latitude.cos.mul_add(node.cos, -across * node.sin),
      latitude.cos.mul_add(node.sin, across * node.cos),
      latitude.sin * tilt.sin,
    ),
    sideways: vec3(tilt.sin * node.sin, -tilt.sin * node.cos, tilt.cos),
  }
}

pub inline fn Orbit.fix(self, age: F64) -> Fix {
  mean = @mean_at(age)
  @earth_fixed(age, @in_plane(age, anomaly_of(mean, @solve_lead(mean))))
}
