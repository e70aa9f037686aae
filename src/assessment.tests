import ./dense { DenseTally }
import ./findings { Findings }
import ./parts { Part }
import ./plain
import ./track { Track }
import ./upload { OrbitSet, Upload }
import ./words { BadInput }
import ./seconds { Boundary, Period }

type Tick = Int where 0 <= it < 20
type ShortFrame = Int where 1 <= it <= 8
type Height = Int where 0 <= it <= 4

// Each set flies `height` meters above the sample orbit, and so does the track at each second.
// The track is cut into parts, each of which takes two of the `turns`: to be begun, and added.
test "matches a model that tries every set at every second" (
  plans: List<(Tick, Height)>,
  heights: [Height?; 20],
  is_cut: [Bool; 20],
  turns: [u8; 42],
  work_to_share: Tick,
  frame: ShortFrame,
) {
  base = plain.sample_elements([(:eccentricity, 0.0)])
  var tracks: List<Track> = [Track()]
  for second, height in heights {
    if is_cut[second] { tracks.push(Track()) }
    meters = height else continue
    position = plain.position(base, second)
    tracks[tracks.size - 1].push(second, position * (1.0 + F64(meters) / position.length()))
  }

  sets = plans.map(((start, height)) => {
    // A larger orbit is a little slower, but it falls under 2 cm behind in this time.
    elements =
      plain.sample_elements([(:eccentricity, 0.0), (:semi_major_axis, 26_560_000.0 + F64(height))])
    OrbitSet { name: "a", start, epoch: 0, elements }
  })

  upload = Frozen.of(Upload { schedule: Period { start: 0, end: 20 }, limit: 2.5, sets })
  var tally = DenseTally(upload)
  var steps = List.filled_by(2 * tracks.size, step => step), begun = Map<Int, List<Size>>()
  steps.sort_by(step => turns[step])
  for step in steps {
    number = step / 2
    if begun.swap_remove(number) is some(asked) {
      tally.add(number, Findings(upload, asked, tracks[number], work_to_share))
    } else {
      begun[number] = tally.begin(number, Part { span: tracks[number].span() })
    }
  }

  if heights.all(height => height is none) {
    expect tally.finish() fails BadInput { line: none, .. }
    return
  }

  found = assess(tally.finish(), frame)

  var is_all_covered = true
  for second in 0..20 {
    usable = plans.map(((start, height)) => {
      start <= second
        and heights[start..second + 1].all(h => h is some(m) and (m - height).abs() <= 2)
    })

    expect found.verdicts.list.map(verdict => verdict.period.has(second)) == usable
    [stretch] = found.stretches.filter(each => each.period.has(second)) else panic("listed once")
    expect if stretch.set is some(set) { usable[set] } else { not usable.has(true) }
    is_all_covered = is_all_covered and usable.has(true)
  }

  // A handover in mid-frame would have moved back, a second at a time, to where it had to stop.
  is_covered =
    List.filled_by(20, second => found.verdicts.list.any(each => each.period.has(second)))
  expect found.stretches.map(stretch => stretch.needed_start) == found.stretches.map(stretch => {
    var second = stretch.period.start
    while stretch.set is not none and second % frame != 0 and is_covered[second - 1] { second -= 1 }
    if second == stretch.period.start { none } else { some(Boundary(second)) }
  })

  is_all_usable =
    plans.all(((start, height)) => heights[start] is some(m) and (m - height).abs() <= 2)
  expect found.is_pass() == (is_all_covered and is_all_usable)
}
