// Sets and tracks for a satellite that hovers over one spot, on the x axis. Its errors can be read
// off its track: x is up, y is forward and z is sideways. test/hovering.py is this for the scripts.
import ./seconds { Period }
import ./upload { Upload, parse }

// In meters: the radius at which the satellite keeps pace with the Earth.
pub const geostationary = 42_164_174.4178045

// A set that holds the satellite `height` meters above that.
pub fn hovering(name: Str, start: Int, height: Int, epoch: Int = 0) -> Text {
  "set {name}\nstart {start}\nepoch {epoch}\nsemi_major_axis {geostationary}\nradius_cos {height}\n"
    + "eccentricity 0\ninclination 0\nnode 0\nperigee 0\nmean_anomaly 0\n"
}

// An upload with a set for each start. They take turns at the heights in `0..heights`.
pub fn hovering_upload(schedule: Period, starts: [Int], heights: Int) -> Frozen<Upload> {
  var text = "schedule {schedule.start} {schedule.end - 1}\nlimit 2.5\n"
  for number, start in starts {
    text.add(hovering("s{number}", start, number % heights, start))
  }

  Frozen.of(parse(text))
}

// A track's line, for a position this many meters from the spot.
pub fn track_line(second: Int, up: Int = 0, forward: F64 = 0.0, sideways: F64 = 0.0) -> Text {
  "{second} {(geostationary + F64(up)).to_fixed(4)} {forward} {sideways}\n"
}
