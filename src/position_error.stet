// An error's four figures, and how they compare once they're rounded for the report.
import ./lanes { larger }

// The set's position less the track's, in meters. `distance` is its length, and the rest are its
// parts.
pub data PositionError { distance: F64, up: F64, forward: F64, sideways: F64 }

pub const no_error = PositionError { distance: 0.0, up: 0.0, forward: 0.0, sideways: 0.0 }

// The four figures that are reported of an error.
pub type Figure = distance | up | forward | sideways

pub spec fn PositionError.size(self, figure: Figure) -> F64 {
  match figure {
    :distance => @distance.abs()
    :up => @up.abs()
    :forward => @forward.abs()
    :sideways => @sideways.abs()
  }
}

// No field is negative, and all are numbers.
pub spec fn PositionError.is_sizes(self) -> Bool {
  @distance >= 0.0 and @up >= 0.0 and @forward >= 0.0 and @sideways >= 0.0
}

// Lengths are reported to the nearest millimeter. A half goes down here, so that a length is never
// taken to show as more than it does.
inline fn millimeters(length: F64) -> F64 { (length * 1000.0 - 0.5).ceil() }

// A figure's size in whole millimeters.
pub spec fn PositionError.shown(self, figure: Figure) -> F64 {
  opaque

  (@size(figure) * 1000.0 - 0.5).ceil()
}

pub proof fn rounding_keeps_order(a: PositionError, b: PositionError, figure: Figure) {
  claim if a.size(figure) <= b.size(figure) { 0.0 <= a.shown(figure) <= b.shown(figure) }
  claim if a.shown(figure) > b.shown(figure) { a.size(figure) > b.size(figure) }
  claim if a.size(figure) == 0.0 { a.shown(figure) == 0.0 }

  ceiling_keeps_order(a.size(figure), b.size(figure))
}

proof fn ceiling_keeps_order(a: F64, b: F64) {
  (low, high) = ((a * 1000.0 - 0.5).ceil(), (b * 1000.0 - 0.5).ceil())
  claim if 0.0 <= a <= b { 0.0 <= low <= high }
  claim if low > high { a > b }
}

// No figure is shown as larger than `other`'s.
pub spec fn PositionError.shows_within(self, other: PositionError) -> Bool {
  every figure: Figure { not (@shown(figure) > other.shown(figure)) }
}

pub inline fn PositionError.rounds_within(self, other: PositionError) -> Bool {
  claim if result { @shows_within(other) }

  millimeters(@distance.abs()) <= millimeters(other.distance.abs())
    and millimeters(@up.abs()) <= millimeters(other.up.abs())
    and millimeters(@forward.abs()) <= millimeters(other.forward.abs())
    and millimeters(@sideways.abs()) <= millimeters(other.sideways.abs())
}

// Each figure of `both` is the larger of `a`'s and `b`'s, as they're shown.
pub spec fn is_larger_of(both: PositionError, a: PositionError, b: PositionError) -> Bool {
  both.is_sizes() and every figure: Figure {
    0.0 <= a.shown(figure) <= both.shown(figure)
      and not (b.shown(figure) > both.shown(figure))
      and (both.shown(figure) == a.shown(figure) or both.shown(figure) == b.shown(figure))
  }
}

// Raises each field to the size of `other`'s, if that's larger.
pub inline fn PositionError.widen(edit self, other: PositionError) {
  claim if (old self).is_sizes() { is_larger_of(self, old self, other) }

  spec before = self
  @distance = larger(@distance, other.distance.abs())
  @up = larger(@up, other.up.abs())
  @forward = larger(@forward, other.forward.abs())
  @sideways = larger(@sideways, other.sideways.abs())
  prove every figure: Figure {
    if before.is_sizes() {
      0.0 <= before.shown(figure) <= @shown(figure)
        and not (other.shown(figure) > @shown(figure))
        and (@shown(figure) == before.shown(figure) or @shown(figure) == other.shown(figure))
    }
  } by {
    rounding_keeps_order(before, self, figure)
    rounding_keeps_order(other, self, figure)
  }
}
