// The numbers that describe an orbit. They follow those of a GPS navigation message.

// Lengths are in meters, angles in degrees, and rates in degrees a day. The solver's tolerance only
// holds within these ranges, so test it again if you widen one.
pub table Element  | low: F64 | high: F64 | is_required: Bool {
  semi_major_axis  | 6.5e6    | 5.0e7     | true
  eccentricity     | 0.0      | 0.5       | true
  inclination      | 0.0      | 180.0     | true
  node             | -360.0   | 360.0     | true
  perigee          | -360.0   | 360.0     | true
  mean_anomaly     | -360.0   | 360.0     | true
  motion_offset    | -20.0    | 20.0      | false
  node_rate        | -20.0    | 20.0      | false
  inclination_rate | -20.0    | 20.0      | false
  radius_sin       | -1.0e4   | 1.0e4     | false
  radius_cos       | -1.0e4   | 1.0e4     | false
  latitude_sin     | -0.1     | 0.1       | false
  latitude_cos     | -0.1     | 0.1       | false
  inclination_sin  | -0.1     | 0.1       | false
  inclination_cos  | -0.1     | 0.1       | false
}

pub fn Element.allows(self, value: F64) -> Bool { @low <= value <= @high }

// A set describes the orbit for this many seconds on each side of its epoch. Rounding errors in the
// angles grow with time, so the solver's tolerance needs a bound.
pub const reach = 30 * 86_400

// Seconds since a set's epoch.
pub type Age = Int where -reach <= it <= reach

// A value for each element, within its range.
pub type Elements { values: List<F64> } where values.size == Element.all.size

// Returns the first required element that `given` lacks.
pub fn first_missing(given: Map<Element, F64>) -> Element? {
  Element.all.first_where(element => element.is_required and not given.has(element))
}

// An element that isn't given is 0.
pub fn Elements.new(given: Map<Element, F64>) -> Elements {
  require first_missing(given) is none
  require every element, value in given { element.allows(value) }

  Elements { values: Element.all.map(element => given.get(element) else 0.0) }
}

pub fn Elements.get(self, element: Element) -> F64 { @values[Int(element)] }
