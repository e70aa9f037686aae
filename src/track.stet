// The precise predicted track: where the satellite will really be.
import vectors { Vec3, vec3 }
import ./seconds { Period, Second, max_second }

// In meters: an estimate of how far out a position is, if it was filled in between given ones.
pub type Doubt = F64 where it >= 0.0

// A position that was given has no doubt.
pub data Sample { second: Second, position: Vec3<F64>, doubt: Doubt? }

// Earth-fixed positions in meters, in order of time. Seconds may be missing. Each coordinate has a
// list of its own, so that a vector can load it for several seconds at once. `doubts` is empty if
// the track is just as it was read.
pub type Track {
  pub readonly seconds: List<Second> = [],
  pub readonly xs: List<F64> = [],
  pub readonly ys: List<F64> = [],
  pub readonly zs: List<F64> = [],
  pub readonly doubts: List<Doubt?> = [],
}
  where xs.size == seconds.size
    and ys.size == seconds.size
    and zs.size == seconds.size
    and (doubts.size == 0 or doubts.size == seconds.size)
  claim every i in 0..@seconds.size {
    every j in 0..i { @seconds[j] < @seconds[i] }
  }

// Returns an empty track, with room for this many positions.
pub fn Track.new(room: Size = 0) -> Track {
  var track = Track {}
  track.seconds.reserve(room)
  track.xs.reserve(room)
  track.ys.reserve(room)
  track.zs.reserve(room)
  track
}

// Returns a track with a position for `first` and for each second after it.
pub fn Track.with_doubts(
  first: Second,
  take xs: List<F64>,
  take ys: List<F64>,
  take zs: List<F64>,
  take doubts: List<Doubt?>,
) -> Track {
  require doubts.size == xs.size

  Track { seconds: List.filled_by(xs.size, at => first + at), xs, ys, zs, doubts }
}

pub fn Track.size(self) -> Size { @seconds.size }

pub fn Track.position(self, at: Int) -> Vec3<F64> { vec3(@xs[at], @ys[at], @zs[at]) }

pub fn Track.doubt(self, at: Int) -> Doubt? {
  require 0 <= at < @size()

  claim never panics

  if @doubts.is_empty() { none } else { @doubts[at] }
}

// The largest doubt among the positions `from..upto`, or 0 if they have none.
pub fn Track.largest_doubt(self, from: Size, upto: Size) -> Doubt {
  require from <= upto <= @size()

  claim every at in from..upto { (@doubt(at) else 0.0) <= result }
  claim result == 0.0 or any at in from..upto { @doubt(at) == result }

  if @doubts.is_empty() { return 0.0 }
  var largest: Doubt = 0.0
  for at in from..upto {
    if @doubts[at] is some(doubt) and doubt > largest { largest = doubt }
  }

  largest
}

// The same positions as one list, which is how claims see them.
pub spec fn Track.samples(self) -> [Sample] {
  opaque

  claim result.size == @seconds.size
  claim every at, sample in result {
    sample.second == @seconds[at]
      and identical(sample.position, Vec3 { x: @xs[at], y: @ys[at], z: @zs[at] })
      and identical(sample.doubt, @doubt(at))
  }

  range_list(0, @seconds.size).map(at => Sample {
    second: @seconds[at],
    position: Vec3 { x: @xs[at], y: @ys[at], z: @zs[at] },
    doubt: @doubt(at),
  })
}

pub fn Track.ends_before(self, second: Int) -> Bool {
  @seconds.is_empty() or @seconds[@seconds.size - 1] < second
}

pub fn Track.push(edit self, second: Second, position: Vec3<F64>) {
  require @ends_before(second), @doubts.is_empty()

  @seconds.push(second)
  @xs.push(position.x)
  @ys.push(position.y)
  @zs.push(position.z)
}

// Adds the positions at `first` and the seven seconds after it.
pub inline fn Track.push_eight(edit self, first: Second, xs: [F64; 8], ys: [F64; 8], zs: [F64; 8]) {
  require @ends_before(first), first + 7 <= max_second, @doubts.is_empty()

  var seconds: [Second; 8] = [0; 8]
  for k in 0..8 { seconds[k] = first + k }
  @seconds.extend(seconds)
  @xs.extend(xs)
  @ys.extend(ys)
  @zs.extend(zs)
}

// Keeps the lists' memory, for the next part of the file.
pub fn Track.clear(edit self) {
  @seconds.clear()
  @xs.clear()
  @ys.clear()
  @zs.clear()
  @doubts.clear()
}

// From the first position's second to the last one's, or none if there are no positions.
pub fn Track.span(self) -> Period? {
  if @seconds.is_empty() { return none }
  Period { start: @seconds[0], end: @seconds[@seconds.size - 1] + 1 }
}

// The positions `from..upto` are there, and no second is missing between them.
pub spec fn Track.is_unbroken(self, from: Int, upto: Int) -> Bool {
  0 <= from <= upto <= @size()
    and every at in from..upto { @seconds[at] == @seconds[from] + (at - from) }
}

// Returns how many positions from number `first` on are for `start` and the seconds right after it.
pub fn Track.unbroken(self, first: Size, start: Int) -> Size {
  require first <= @size()
  require first == @size() or start <= @seconds[first]

  claim first + result <= @size()
  claim every at in first..first + result { @seconds[at] == start + (at - first) }
  claim every second in start..start + result { @seconds.has(second) }
  claim if first + result < @size() { @seconds[first + result] > start + result }

  // Seconds increase, so once a position is later than it would be with none missing, all the rest
  // are.
  var low = first, high = @size()
  while low < high {
    invariant high == @size() or @seconds[high] != start + (high - first)

    middle = low + (high - low) / 2
    prove every at in first..middle + 1 { @seconds[at] >= start + (at - first) }
    prove every back in 0..middle + 1 { @seconds[middle - back] <= @seconds[middle] - back }
    if @seconds[middle] == start + (middle - first) { low = middle + 1 } else { high = middle }
  }

  prove every second in start..start + (low - first) {
    @seconds[first + (second - start)] == second
  }

  low - first
}
