// Reads a track's lines eight at a time, with SIMD. A coordinate keeps its sign and its number of
// digits for many minutes, so nearly every line is laid out just like the one before it.
import ./seconds { max_second }
import ./track { Track }
import ./usual_line { UsualLine, spaces_in }

pub const group_lines = 8

// A byte for each of a line's, in one vector.
type Row = [u8; 64]

// Each of a line's four numbers gets this many bytes of a row. One of them is always left as 0,
// since 15 digits are exact as a float.
const slot_bytes = 16

// Plus or minus a power of ten, as the sum of two floats.
type Scale { high: F64 = 1.0, low: F64 = 0.0 }

fn Scale.inverse_of(divisor: F64) -> Scale {
  high = 1.0 / divisor
  Scale { high, low: (-high).mul_add(divisor, 1.0) / divisor }
}

// This gives the nearest float, as a division would. Before its last rounding it's within 2^-50 of
// a last place, and 15 digits over at most 10^9 never come that close to a tie.
inline fn Scale.apply(self, digits: F64) -> F64 { digits.mul_add(@high, digits * @low) }

// A line has this layout if each byte is from `lowest` to `leeway` above that. `sources` says which
// bytes fill the four slots with digits.
pub type Layout {
  size: Size,
  lowest: Row = [0; 64],
  leeway: Row = [255; 64],
  sources: Row,
  scales: [Scale; 4] = [Scale {}; 4],
} where 1 <= size <= 64

// Returns none if the line is too long for a row, or one of its numbers is.
pub fn Layout.of(usual: UsualLine) -> Layout? {
  claim never panics

  line = usual.text
  if line.size > 64 { return none }

  // The line break has no leeway, so it serves as a leading zero.
  var layout = Layout { size: line.size, sources: [u8(line.size - 1); 64] }
  var slot = 3, digits = 0, divisors = [1.0; 4]
  for at, byte in reverse line {
    invariant slot == spaces_in(line[..at])

    (layout.lowest[at], layout.leeway[at]) = if byte.is_digit() { ('0', 9) } else { (byte, 0) }
    match byte {
      '0'..='9' => {
        digits += 1
        if digits == slot_bytes { return none }
        layout.sources[(slot + 1) * slot_bytes - digits] = u8(at)
      }
      '.' => divisors[slot] = F64(10.pow(digits))
      '-' => divisors[slot] = -divisors[slot]
      ' ' => (slot, digits) = (slot - 1, 0)
      else => {}
    }
  }

  for at, divisor in divisors { layout.scales[at] = Scale.inverse_of(divisor) }
  layout
}

// Never changes a value here. It spells out what x86's multiply and pack instructions do, which has
// the compiler choose them.
inline fn narrow(value: i32) -> i16 { i16(value.clamp(-32_768, 32_767)) }

// Returns the line's digits in fours, and raises `excess` to how far each byte is above its lowest.
// A byte that's below it wraps, to more than its leeway.
inline fn read_fours(
  text: [u8],
  at: Size,
  lowest: Row,
  sources: Row,
  edit excess: Row,
) -> [i32; 16] {
  require at + 64 <= text.size

  var above = [u8(0); 64], digits = [u8(0); 64], weights = [i8(0); 64]
  var twos = [i16(0); 32], fours = [i32(0); 16]
  for k in 0..64 { above[k] = text[at + k] -% lowest[k] }
  for k in 0..64 { excess[k] = max(excess[k], above[k]) }
  for k in 0..64 { digits[k] = above[Int(sources[k] & 63)] }
  for k in 0..64 {
    weights[k] = if k % 2 == 0 { 10 } else { 1 }
  }

  for k in 0..32 {
    twos[k] = narrow(
      i32(digits[2 * k]) * i32(weights[2 * k]) + i32(digits[2 * k + 1]) * i32(weights[2 * k + 1])
    )
  }

  for k in 0..16 { fours[k] = i32(twos[2 * k]) * 100 + i32(twos[2 * k + 1]) }
  fours
}

// Returns two lines' numbers without their points: both seconds, then both x's, and so on.
inline fn join_fours(first: [i32; 16], second: [i32; 16]) -> [Int; 8] {
  var both = [i16(0); 32], eights = [i32(0); 16], numbers = [0; 8]
  for k in 0..32 {
    both[k] = narrow(if k % 8 < 4 { first[k / 8 * 4 + k % 4] } else { second[k / 8 * 4 + k % 4] })
  }

  for k in 0..16 { eights[k] = i32(both[2 * k]) * 10_000 + i32(both[2 * k + 1]) }
  for k in 0..8 {
    numbers[k] = Int(u32(eights[2 * k])) * 100_000_000 + Int(u32(eights[2 * k + 1]))
  }

  numbers
}

// Turns four results of `join_fours` into the eight seconds, the eight x's, and so on.
inline fn transpose(pairs: [[Int; 8]; 4]) -> [[Int; 8]; 4] {
  var halves = [[0; 8]; 4], columns = [[0; 8]; 4]
  for j in 0..4 {
    for k in 0..8 {
      halves[j][k] = if k < 4 {
        pairs[j / 2 * 2][j % 2 * 4 + k % 4]
      } else {
        pairs[j / 2 * 2 + 1][j % 2 * 4 + k % 4]
      }
    }
  }

  for j in 0..4 {
    for k in 0..8 {
      from = k / 2 % 2 * 4 + j % 2 * 2 + k % 2
      columns[j][k] = if k < 4 { halves[j / 2][from] } else { halves[2 + j / 2][from] }
    }
  }

  columns
}

// Adds groups of lines from the start of `text` to the track, while they have this layout and each
// gives the second after the track's last. Returns how many lines that was.
pub simd fn Layout.read(self, text: [u8], edit track: Track) -> Size {
  require track.size() > 0

  var lowest = [u8(0); 64], sources = [u8(0); 64]
  for k in 0..64 { lowest[k] = @lowest[k] }
  for k in 0..64 { sources[k] = @sources[k] }

  size = @size
  first = track.seconds[track.size() - 1] + 1
  var at: Size = 0, next = first
  while at + (group_lines - 1) * size + 64 <= text.size and next + group_lines - 1 <= max_second {
    var excess = [u8(0); 64], pairs = [[0; 8]; 4]
    for j in 0..4 {
      even = read_fours(text, at + 2 * j * size, lowest, sources, edit excess)
      odd = read_fours(text, at + (2 * j + 1) * size, lowest, sources, edit excess)
      pairs[j] = join_fours(even, odd)
    }

    columns = transpose(pairs)
    var wrong_bytes: u64 = 0, wrong_seconds: u8 = 0
    for k in 0..64 {
      wrong_bytes |= if excess[k] > @leeway[k] { u64(1) << k } else { 0 }
    }

    for k in 0..8 {
      wrong_seconds |= if columns[0][k] != next + k { u8(1) << k } else { 0 }
    }

    if wrong_bytes != 0 or wrong_seconds != 0 { break }

    var xs = [0.0; 8], ys = [0.0; 8], zs = [0.0; 8]
    for k in 0..8 { xs[k] = @scales[1].apply(F64(columns[1][k])) }
    for k in 0..8 { ys[k] = @scales[2].apply(F64(columns[2][k])) }
    for k in 0..8 { zs[k] = @scales[3].apply(F64(columns[3][k])) }
    track.push_eight(next, xs, ys, zs)
    at += group_lines * size
    next += group_lines
  }

  next - first
}
