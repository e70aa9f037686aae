import random
import ./orbit { tolerance }
import ./plain

type BlockSize = Int where 0 <= it <= block_size

test "every lane is within the tolerance of the plain solver" (seed: u64, size: BlockSize) {
  var rng = random.new(seed), block = Block {}
  set = plain.random_elements(edit rng)
  first_age = [-reach, rng.below(reach) - block_size, reach + 1 - max(size, 1)][rng.below(3)]
  points = List.filled_by(size, i => plain.position(set, first_age + i))
  block.measure(
    Orbit(set),
    first_age,
    points.map(p => p.x),
    points.map(p => p.y),
    points.map(p => p.z),
  )
  for i in 0..size { expect block.distance[i] <= tolerance }
}

test "an error is split into its upward, forward and sideways parts" {
  // At its epoch, this satellite is on the x axis, flying east over the equator.
  set = plain.sample_elements([
    (:eccentricity, 0.0),
    (:inclination, 0.0),
    (:node, 0.0),
    (:perigee, 0.0),
    (:mean_anomaly, 0.0),
  ])
  var block = Block {}
  block.measure(Orbit(set), 0, [26_560_000.0 - 2.0], [3.0], [-6.0])
  expect block.get(0) == PositionError { distance: 7.0, up: 2.0, forward: -3.0, sideways: 6.0 }
}

test "the parts make up the whole distance" (seed: u64) {
  var rng = random.new(seed)
  set = plain.random_elements(edit rng)
  age = rng.below(reach)
  offset = vec3(rng.float(), rng.float(), rng.float()) * 200.0 - 100.0
  found = measure_one(Orbit(set), age, plain.position(set, age) + offset)
  expect found.distance.is_near(offset.length(), tolerance)
  expect found.distance.is_near(vec3(found.up, found.forward, found.sideways).length(), 1e-8)
}
