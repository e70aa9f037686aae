// The numbers that describe an orbit. They follow those of a GPS navigation message.

// Lengths are in meters, angles in degrees, and rates in degrees a day. The solver's tolerance only
// holds within these ranges, so test it again if you widen one.
pub table Element  | low: F64 | high: F64 | is_required: Bool {
  semi_major_axis  | 6.5e6    | 5.0e7     | true
  eccentricity     | 0.0      | 0.5       | true
  inclination      | 0.0      | 180.0     | true
  node             | -360.0   | 360.0     | true
  perigee          | -360.0   | 360.0     | true
  mean_anomaly     | -360.0   | 360.0     | true
  motion_offset    | -20.0    | 20.0      | false
  node_rate        | -20.0    | 20.0      | false
  inclination_rate | -20.0    | 20.0      | false
  radius_sin       | -1.0e4   | 1.0e4     | false
  radius_cos       | -1.0e4   | 1.0e4     | false
  latitude_sin     | -0.1     | 0.1       | false
  latitude_cos     | -0.1     | 0.1       | false
  inclination_sin  | -0.1     | 0.1       | false
  inclination_cos  | -0.1     | 0.1       | false
}

pub fn Element.allows(self, value: F64) -> Bool { @low <= value <= @high }

// A set describes the orbit for this many seconds on each side of its epoch. Rounding errors in the
// angles grow with time, so the solver's tolerance needs a bound.
pub const reach = 30 * 86_400

// Seconds since a set's epoch.
pub type Age = Int where -reach <= it <= reach

const element_count = 15

expect element_count == Element.all.size

// The values that a set has given so far.
pub type Given { values: [F64; element_count], is_given: [Bool; element_count] }

pub fn Given.new() -> Given {
  Given { values: [0.0; element_count], is_given: [false; element_count] }
}

pub fn Given.has(self, element: Element) -> Bool { @is_given[Int(element)] }

pub fn Given.put(edit self, element: Element, value: F64) {
  require element.allows(value)

  @values[Int(element)] = value
  @is_given[Int(element)] = true
}

// Returns the first required element that's missing.
pub fn Given.first_missing(self) -> Element? {
  Element.all.first_where(element => element.is_required and not @has(element))
}

// A value for each element, within its range.
pub type Elements { values: [F64; element_count] }
  where every element in Element.all { element.allows(values[Int(element)]) }

// An element that isn't given is 0.
pub fn Elements.new(given: Given) -> Elements {
  require given.first_missing() is none

  Elements { values: given.values }
}

pub fn Elements.get(self, element: Element) -> F64 { @values[Int(element)] }

// Unlike `==`, this tells 0 from -0.
pub fn Elements.is_same(self, other: Elements) -> Bool {
  claim if result { identical(self, other) }

  every at in 0..element_count { @values[at].bits() == other.values[at].bits() }
}
