// What the two input formats have in common: lines of words, comments, and numbers with ranges.
import ./seconds { Second, max_second }

// What's wrong with a line. Its reader adds the line's number.
pub data Mistake { message: Text }

// `line` counts from 1, and is none if the fault is in the file as a whole.
pub data BadInput { line: Int?, message: Text }

// Replaces `words` with those before any `#`. Reusing one list keeps a long upload quick to read.
pub inline fn split_words(line: [u8], edit words: List<[u8]>) {
  from line

  words.clear()
  for word in line.cut('#').0.words() { words.push(word) }
}

pub fn read_second(word: [u8], name: Str) -> Second {
  if word.parse_digits(10) is some(number) and Second.of(number) is some(second) { return second }
  fail Mistake { message: "{name} must be a whole number from 0 to {max_second}" }
}

pub fn read_number(word: [u8], name: Str, low: F64, high: F64) -> F64 {
  if word.to_float() is some(number) and low <= number <= high { return number }
  fail Mistake { message: "{name} must be a number from {low} to {high}" }
}
