import random
import ./plain_filling { plain_sample }
import ./track { Sample }

test "the nearest positions are as many on each side, or else the first or the last" {
  expect List.filled_by(12, after => first_of_nearest(10, after, 13))
    == [0, 0, 0, 0, 0, 1, 2, 3, 3, 3, 3, 3]
  expect List.filled_by(9, after => first_of_nearest(8, after, 10)) == [0, 0, 0, 0, 1, 2, 2, 2, 2]
}

test "a polynomial of degree nine is followed, and one of degree seven leaves no doubt" {
  (degree, after) = (each(7, 8, 9), each(0..9))
  given = List.filled_by(10, at => vec3(F64(at).powi(degree), 5.0, -F64(at)))
  (position, doubt) = Curve.through(given, after, 4).at(1)
  time = F64(after) + 0.25
  expect (position - vec3(time.powi(degree), 5.0, -time)).length() < 1e-6
  expect if degree == 7 { doubt == 0.0 } else { doubt > 10.0 }
}

// Positions that jump about the track's whole range round the worst.
test "a position and its doubt are within 0.02 mm of the plain ones" (seed: u64, step: Step) {
  var rng = random.new(seed)
  given = List.filled_by(10, at => Sample {
    second: at * step,
    position: (vec3(rng.float(), rng.float(), rng.float()) - 0.5) * 2.0e9,
    doubt: none,
  })

  for after in 0..9 {
    curve = Curve.through(given.map(sample => sample.position), after, step)
    for seconds in [1, 1 + rng.below(step - 1), step - 1] {
      (position, doubt) = curve.at(i32(seconds))
      expected = plain_sample(given, after * step + seconds)
      expect (position - expected.position).length() <= 2e-5
      expect expected.doubt is some(plain) and doubt.is_near(plain, 2e-5)
    }
  }
}
