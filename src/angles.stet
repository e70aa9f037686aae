// Sines and cosines with no branches or tables, so that a loop that calls them can be vectorized.
import math { tau }

// An angle, held as its sine and cosine.
pub data Angle { sin: F64, cos: F64 }

// For at most pi / 4 radians either way, where these Taylor series are within 3e-14.
pub inline fn small_angle(radians: F64) -> Angle {
  square = radians * radians
  sin = square
    .mul_add(1.0 / 6_227_020_800.0, -1.0 / 39_916_800.0)
    .mul_add(square, 1.0 / 362_880.0)
    .mul_add(square, -1.0 / 5040.0)
    .mul_add(square, 1.0 / 120.0)
    .mul_add(square, -1.0 / 6.0)
    .mul_add(square * radians, radians)
  cos = square
    .mul_add(-1.0 / 87_178_291_200.0, 1.0 / 479_001_600.0)
    .mul_add(square, -1.0 / 3_628_800.0)
    .mul_add(square, 1.0 / 40_320.0)
    .mul_add(square, -1.0 / 720.0)
    .mul_add(square, 1.0 / 24.0)
    .mul_add(square, -0.5)
    .mul_add(square, 1.0)
  Angle { sin, cos }
}

// For at most 0.003 radians either way, where these shorter series are within 3e-15.
pub inline fn tiny_angle(radians: F64) -> Angle {
  square = radians * radians
  Angle {
    sin: (square * radians).mul_add(-1.0 / 6.0, radians),
    cos: square.mul_add(1.0 / 24.0, -0.5).mul_add(square, 1.0),
  }
}

// For any angle. It's given in turns because dropping whole turns is then exact. A quarter of
// what's left is a small angle.
pub inline fn from_turns(turns: F64) -> Angle {
  small_angle((turns - turns.round_half_even()) * (tau / 4.0)).doubled().doubled()
}

pub inline fn Angle.plus(self, other: Angle) -> Angle {
  Angle {
    sin: @sin.mul_add(other.cos, @cos * other.sin),
    cos: @cos.mul_add(other.cos, -@sin * other.sin),
  }
}

pub inline fn Angle.doubled(self) -> Angle {
  twice_sin = @sin + @sin
  Angle { sin: twice_sin * @cos, cos: (-twice_sin).mul_add(@sin, 1.0) }
}
