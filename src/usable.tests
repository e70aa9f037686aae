import random
import vectors { Vec3, vec3 }
import ./elements { reach }
import ./plain
import ./plain_judge { as_shown, plain_judge }

fn sample_set(start: Second, epoch: Second) -> OrbitSet {
  OrbitSet { name: "a", start, epoch, elements: plain.sample_elements() }
}

// The plain solver's track, raised by `height(second)` meters. A second with none is left out.
fn raised_track(set: OrbitSet, start: Second, end: Second, height: fn(Int) -> F64?) -> Track {
  var track = Track()
  for second in start..end {
    meters = height(second) else continue
    position = plain.position(set.elements, second - set.epoch)
    track.push(second, position + position * (meters / position.length()))
  }

  track
}

test "one bad or missing second ends the period, wherever it is in a block" {
  set = sample_set(100, 400)
  for bad in [100, 101, 107, 108, 355, 356, 357, 611, 612, 699] {
    spike = judge(set, raised_track(set, 90, 710, t => if t == bad { 3.0 } else { 1.0 }), 2.0, 700)
    expect spike.period == Period { start: 100, end: bad }
    expect spike.ending is :too_far(found, none) and found.up.is_near(-3.0, 1e-4)
    expect spike.largest.up.is_near(if bad == 100 { 0.0 } else { 1.0 }, 1e-4)

    hole = judge(set, raised_track(set, 90, 710, t => if t == bad { none } else { 1.0 }), 2.0, 700)
    expect (hole.period, hole.ending) == (spike.period, :no_position)
  }
}

test "an error within the solver's tolerance of the limit doesn't pass" {
  set = sample_set(0, 0)
  for (height, end) in [(1.9989, 5), (1.9991, 0), (2.0, 0), (2.0001, 0)] {
    expect judge(set, raised_track(set, 0, 5, _ => height), 2.0, 5).period.end == end
  }
}

test "an error that isn't a number doesn't pass" {
  set = sample_set(0, 0)
  expect judge(set, raised_track(set, 0, 5, _ => F64.nan()), 2.0, 5).period.is_empty()
}

test "a period ends with the schedule, the track or the set's reach" {
  set = sample_set(reach - 10, 0)
  track = raised_track(set, reach - 20, reach + 20, _ => 0.0)
  for (schedule_end, end, ending) in [
    (reach, reach, Ending.schedule_over),
    (reach + 1, reach + 1, Ending.schedule_over),
    (reach + 2, reach + 1, Ending.out_of_reach),
  ] {
    verdict = judge(set, track, 2.0, schedule_end)
    expect (verdict.period.end, verdict.ending) == (end, ending)
  }

  for (start, end, usable) in [(0, 0, 0), (0, 10, 0), (11, 20, 0), (0, 15, 5)] {
    short = sample_set(10, 0)
    verdict = judge(short, raised_track(short, start, end, _ => 0.0), 2.0, 100)
    expect (verdict.period.size(), verdict.ending) == (usable, :no_position)
  }
}

test "by the plain solver, no usable second is over the limit, and the next one is close" (
  seed: u64,
) {
  var rng = random.new(seed), track = Track(), errors = List<F64>()
  set = OrbitSet {
    name: "a",
    start: 0,
    epoch: rng.below(reach),
    elements: plain.random_elements(edit rng),
  }

  // The error wanders through the limit in steps that are smaller than the tolerance.
  var offset = vec3(0.6, 0.0, -0.8) * (2.0 - 0.02 * rng.float())
  for second in 0..600 {
    offset = offset * (1.0 + 2e-4 * (rng.float() - 0.4))
    track.push(second, plain.position(set.elements, second - set.epoch) + offset)
    errors.push(offset.length())
  }

  verdict = judge(set, track, 2.0, 600)
  usable = errors[..verdict.period.end]
  expect usable.all(error => error <= 2.0)
  expect verdict.period.end == 600 or errors[verdict.period.end] > 1.998
  expect verdict.largest.distance.is_near(usable.max() else 0.0, tolerance)
}

// The errors are within a hair of the allowance, or of where a figure rounds the other way.
test "the estimator never changes a verdict, as it's shown" (seed: u64) {
  var rng = random.new(seed), track = Track()
  set = OrbitSet {
    name: "a",
    start: rng.below(10),
    epoch: rng.below(reach),
    elements: plain.random_gentle_elements(edit rng),
  }

  orbit = Orbit(set.elements)
  parts = [
    vec3(0.3005, 0.4005, 1.2005),
    vec3(0.6, 0.0, 0.8) * 1.0005,
    vec3(0.0, 0.6, 0.8) * 1.999,
  ][rng.below(3)]
  hair = [1e-7, 1e-6, 1e-5, 1e-3][rng.below(4)]
  for second in 0..rng.below(500) {
    fix = orbit.fix(F64(second - set.epoch))
    offset = fix.up * parts.x + fix.forward() * parts.y + fix.sideways * parts.z
    track.push(second, fix.position() + offset * (1.0 + hair * (rng.float() - 0.997)))
  }

  expect as_shown(judge(set, track, 2.0, 450)) == as_shown(plain_judge(set, track, 2.0, 450))
}

test "an error that isn't a number doesn't pass, in the middle of a block" {
  set = sample_set(0, 0)
  track = raised_track(set, 0, 200, t => if t == 50 { F64.nan() } else { 0.0 })
  expect judge(set, track, 2.0, 200).period.end == 50
}

fn doubted(track: Track, doubt: fn(Int) -> Doubt?) -> Track {
  Track.with_doubts(
    track.seconds[0],
    track.xs,
    track.ys,
    track.zs,
    track.seconds.map(t => doubt(t)),
  )
}

test "a filled second passes only if its error plus its doubt is 1 mm under the limit" {
  set = sample_set(100, 400)
  track = raised_track(set, 90, 410, _ => 1.5)
  for filled in [100, 101, 227, 228, 399] {
    clear = judge(set, doubted(track, t => if t == filled { 0.4989 } else { none }), 2.0, 400)
    expect (clear.period.end, clear.largest_doubt) == (400, 0.4989)
    expect clear.largest.distance.is_near(1.5, 1e-4)

    close = judge(set, doubted(track, t => if t == filled { 0.4991 } else { none }), 2.0, 400)
    expect (close.period.end, close.largest_doubt) == (filled, 0.0)
    expect close.ending is :too_far(found, some(doubt))
      and found.distance.is_near(1.5, 1e-4)
      and doubt == 0.4991
  }
}

test "a track with doubts gets the plain judge's verdict" (seed: u64) {
  var rng = random.new(seed)
  set = sample_set(rng.below(20), 0)
  (heights, doubts) = (List.filled_by(300, _ => rng.float()), List.filled_by(300, _ => rng.float()))
  track = doubted(raised_track(set, 5, 300, t => 1.05 * heights[t]), t => if t % 7 == 0 {
    none
  } else {
    1.05 * doubts[t]
  })

  expect as_shown(judge(set, track, 2.0, 290)) == as_shown(plain_judge(set, track, 2.0, 290))
}
