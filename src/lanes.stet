// What the two SIMD solvers have in common: the sizes that they work in, and finding the largest
// value in a vector.

// A block and its part of the track fit in the first-level cache.
pub const block_size = 128

pub const lanes = 8

// Unlike `max`, this is one instruction. It passes over an `other` that isn't a number.
pub inline fn larger(so_far: F64, other: F64) -> F64 {
  if other > so_far { other } else { so_far }
}

pub inline fn largest_lane(row: [F64; lanes]) -> F64 {
  claim any lane in row { identical(lane, result) }
  claim if every lane in row { lane >= 0.0 } {
    every lane in row { lane <= result }
  }

  larger(
    larger(larger(row[0], row[4]), larger(row[2], row[6])),
    larger(larger(row[1], row[5]), larger(row[3], row[7])),
  )
}
