// A plain version of filling, from the words of its rules. It holds the whole track, finds the
// nearest positions by sorting, and uses Lagrange's formula.
import vectors { Vec3, vec3 }
import ./seconds { Step }
import ./track { Sample }

fn polynomial(run: [Sample], count: Size, second: Int) -> Vec3<F64> {
  sorted = run.sorted_by(given => (given.second - second).abs())
  nearest = sorted[..count]
  var total = vec3(0.0, 0.0, 0.0)
  for given in nearest {
    var weight = 1.0
    for other in nearest {
      if other.second == given.second { continue }
      weight *= F64(second - other.second) / F64(given.second - other.second)
    }

    total = total + given.position * weight
  }

  total
}

// The position at a second that's between two of the run's.
pub fn plain_sample(run: [Sample], second: Int) -> Sample {
  position = polynomial(run, 10, second)
  Sample { second, position, doubt: (position - polynomial(run, 8, second)).length() }
}

// Every second that's given or filled, in order.
pub fn plain_fill(given: [Sample], step: Step) -> List<Sample> {
  var runs = List<List<Sample>>(), samples = List<Sample>()
  for at, sample in given {
    if at == 0 or sample.second - given[at - 1].second != step { runs.push([]) }
    runs[runs.size - 1].push(sample)
  }

  for run in runs {
    for at, sample in run {
      samples.push(sample)
      if run.size < 10 or at == run.size - 1 { continue }
      for second in sample.second + 1..run[at + 1].second {
        samples.push(plain_sample(run, second))
      }
    }
  }

  samples
}
