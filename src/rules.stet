// What it means for a verdict to be right. These definitions are what the claims about a part of
// the track, and about all of it, come down to.
import ./errors { error_at, is_within }
import ./estimate { Estimator }
import ./orbit { Orbit }
import ./position_error { Figure, PositionError }
import ./seconds { Boundary, Period }
import ./track { Doubt, Sample, Track }
import ./upload { OrbitSet }
import ./usable { Verdict }

// A set, and what it's judged by.
pub spec data Terms { set: OrbitSet, limit: F64, schedule_end: Boundary }

pub spec fn has_second(samples: [Sample], second: Int) -> Bool {
  any sample in samples { sample.second == second }
}

pub spec fn Terms.error(self, sample: Sample) -> PositionError {
  error_at(Orbit(@set.elements), sample.second - @set.epoch, sample.position)
}

// The error, plus any doubt, is at least 1 mm under the limit.
pub spec fn Terms.passes(self, sample: Sample) -> Bool {
  is_within(@error(sample).distance, sample.doubt, @limit - 0.001)
}

// The first second that's past the schedule, or more than 30 days after the epoch.
pub spec fn Terms.stop(self) -> Int { min(@schedule_end, @set.epoch + 30 * 86_400 + 1) }

// The one assumption: wherever on this track the estimator may be used, it keeps its margin.
pub spec fn margin_holds(set: OrbitSet, limit: F64, track: Track) -> Bool {
  opaque

  if track.doubts.size == 0 and Estimator.of(Orbit(set.elements)) is some(quick) {
    quick.keeps_margin(track, set.epoch, limit - 0.001)
  } else {
    true
  }
}

// Rule 1's second half.
pub spec fn has_positions(period: Period, samples: [Sample]) -> Bool {
  every second in period.start..period.end { has_second(samples, second) }
}

// Rule 1's first half.
pub spec fn Terms.all_pass(self, period: Period, samples: [Sample]) -> Bool {
  every sample in samples {
    if period.has(sample.second) { @passes(sample) }
  }
}

// Rule 2: the second after the period fails, for the reason that's given.
pub spec fn Terms.ends_rightly(self, verdict: Verdict, samples: [Sample]) -> Bool {
  next = verdict.period.end
  match verdict.ending {
    :schedule_over => next == @stop() and next == @schedule_end
    :out_of_reach => next == @stop() and next < @schedule_end
    :no_position => next < @stop() and not has_second(samples, next)
    :too_far(error, doubt) => next < @stop() and any sample in samples {
      sample.second == next
        and identical(error, @error(sample))
        and identical(doubt, sample.doubt)
        and not @passes(sample)
    }
  }
}

// To the nearest millimeter, each figure is the largest in the period, or 0 if that's empty.
pub spec fn Terms.are_largest(
  self,
  largest: PositionError,
  period: Period,
  samples: [Sample],
) -> Bool {
  (every sample in samples {
    if period.has(sample.second) { @error(sample).shows_within(largest) }
  })
    and every figure: Figure {
      largest.shown(figure) == 0.0 or any sample in samples {
        period.has(sample.second) and largest.shown(figure) <= @error(sample).shown(figure)
      }
    }
}

// It's exactly the largest doubt in the period, or 0 if that has none.
pub spec fn is_largest_doubt(largest: Doubt, period: Period, samples: [Sample]) -> Bool {
  (every sample in samples {
    if period.has(sample.second) { (sample.doubt else 0.0) <= largest }
  })
    and (largest == 0.0
      or any sample in samples { period.has(sample.second) and sample.doubt == largest })
}

// All of the above. What rests on the estimator is only said if its margin holds.
pub spec fn Terms.is_right(
  self,
  verdict: Verdict,
  samples: [Sample],
  is_margin_kept: Bool,
) -> Bool {
  opaque

  has_positions(verdict.period, samples)
    and @ends_rightly(verdict, samples)
    and verdict.largest.is_sizes()
    and is_largest_doubt(verdict.largest_doubt, verdict.period, samples)
    and if is_margin_kept {
      @all_pass(verdict.period, samples) and @are_largest(verdict.largest, verdict.period, samples)
    } else {
      true
    }
}

// The harm, said without the distance: at a second that passes, a coordinate is out by more than
// the limit.
pub proof fn passing_is_near(terms: Terms, sample: Sample) {
  require 0.002 <= terms.limit <= 1.0e6, terms.passes(sample)

  offset =
    Orbit(terms.set.elements).fix(F64(sample.second - terms.set.epoch)).position() - sample.position
  claim offset.x.abs() <= terms.limit
    and offset.y.abs() <= terms.limit
    and offset.z.abs() <= terms.limit

  (x, y, z) = (offset.x, offset.y, offset.z)
  total = x * x + y * y + z * z
  squares_add_up(x, y, z, terms.limit - 0.001)
  part_is_shorter(x, total, terms.limit)  // Each coordinate goes the same way.
  part_is_shorter(y, total, terms.limit)
  part_is_shorter(z, total, terms.limit)  // The prover needs no help with the last.
}

proof fn squares_add_up(x: F64, y: F64, z: F64, length: F64) {
  total = x * x + y * y + z * z

  require total.sqrt() <= length

  claim x * x <= total and y * y <= total and z * z <= total
}

proof fn part_is_shorter(part: F64, total: F64, limit: F64) {
  require 0.002 <= limit <= 1.0e6, part * part <= total, total.sqrt() <= limit - 0.001

  claim part.abs() <= limit

  size = part.abs()
  prove if size > limit { (limit * limit).sqrt() <= total.sqrt() }
}
