import random
import vectors { vec3 }
import ./plain_filling { plain_fill }
import ./seconds { max_second }
import ./track { Sample }

fn add_pieces(edit samples: List<Sample>, run: Run, longest: Size, is_over: Bool) {
  while run.next_piece((samples.last()?.second else -1) + 1, longest, is_over) is some(piece) {
    track = run.fill(piece)
    expect track.span() == piece and piece.size() <= longest
    for at, second in track.seconds {
      samples.push(Sample { second, position: track.position(at), doubt: track.doubt(at) })
    }
  }
}

// Fills all that it can after each position that `is_cut` picks, and at the end.
fn filled(given: [Sample], step: Step, longest: Size, is_cut: [Bool]) -> List<Sample> {
  var run = Run(step), samples = List<Sample>()
  for at, sample in given {
    if at == 0 { run.restart(sample.second) }
    run.push(sample.position)
    if not is_cut[at] { continue }
    add_pieces(edit samples, run, longest, false)
    run.drop_earliest()
    expect run.kept.size <= 10
  }

  add_pieces(edit samples, run, longest, true)
  samples
}

type Few = Int where 2 <= it <= 7

test "a run is filled as the plain version fills it, and exactly alike however it's cut" (
  seed: u64,
  step: Few,
  longest: Few,
  is_cut: [Bool; 24],
) {
  var rng = random.new(seed)
  size = 1 + rng.below(24)
  first = [0, rng.below(1000), max_second - (size - 1) * step][rng.below(3)]
  given = List.filled_by(size, at => Sample {
    second: first + at * step,
    position: vec3(rng.float(), rng.float(), rng.float()),
    doubt: none,
  })

  whole = filled(given, step, 1000, [false; 24])
  expect filled(given, step, longest - 1, is_cut) == whole
  expect whole.filter(sample => sample.doubt is none) == given

  expected = plain_fill(given, step)
  expect whole.map(sample => sample.second) == expected.map(sample => sample.second)
  for at, sample in whole {
    expect (sample.position - expected[at].position).length() < 1e-12
    expect (sample.doubt else -1.0).is_near(expected[at].doubt else -1.0, 1e-12)
  }
}

test "ten positions are filled between, and nine aren't" {
  var run = Run(300)
  run.restart(7)
  for _ in 0..9 { run.push(vec3(1.0, 2.0, 3.0)) }
  expect run.next_piece(0, 9999, false) is none
  expect run.next_piece(8, 9999, true) == Period { start: 307, end: 308 }

  run.push(vec3(1.0, 2.0, 3.0))
  expect run.next_piece(8, 9999, false) == Period { start: 8, end: 1508 }
  expect run.next_piece(8, 9999, true) == Period { start: 8, end: 2708 }
  expect run.next_piece(2708, 9999, true) is none
}
