import random

fn parse(text: [u8], spacing: Spacing = 1) -> Track {
  var track = Track(), check = FileCheck(spacing)
  check.add(read_part(text, edit track, spacing))
  check.finish()
  track
}

fn refusal(text: [u8], spacing: Spacing = 1) -> Text {
  _ = parse(text, spacing) catch e { return "{e.line else 0}: {e.message}" }
  "accepted"
}

test "positions are read, around comments, blank lines, tabs and CR LF" {
  track = parse("# a track\n5 1.5 -2 3e2\r\n\n  7\t+4 .5 -6.25  # a second is missing\n")
  expect track.seconds == [5, 7]
  expect track.position(0) == vec3(1.5, -2.0, 300.0)
  expect track.position(1) == vec3(4.0, 0.5, -6.25)
}

test "the ends of each range are accepted" {
  expect parse("0 1e9 -1e9 0\n9999999999 0 0 0\n").seconds == [0, 9_999_999_999]
}

test "a bad line is refused with its number" {
  expect refusal("# a\n1 2 3\n") == "2: expected SECOND X Y Z"
  expect refusal("1 2 3 4 5\n") == "1: expected SECOND X Y Z"
  for second in ["-1", "1.5", "10000000000", "99999999999999999999999"] {
    expect refusal("{second} 0 0 0\n")
      == "1: the second must be a whole number from 0 to 9999999999"
  }

  for y in ["nan", "inf", "1e999", "1000000000.001", "-1000000001", "1,5", "-", "."] {
    expect refusal("1 0 {y} 0\n") == "1: y must be a number from -1000000000 to 1000000000"
  }
}

test "seconds have to increase" {
  expect refusal("5 0 0 0\n5 0 0 0\n") == "2: second 5 isn't after the one before it"
  expect refusal("5 0 0 0\n\n4 0 0 0\n") == "3: second 4 isn't after the one before it"
}

test "with a step, a position may not come sooner than that after the one before it" {
  expect parse("0 0 0 0\n300 0 0 0\n601 0 0 0\n", 300).seconds == [0, 300, 601]
  for x in ["0", "0e0"] {
    expect refusal("5 0 0 0\n\n304 {x} 0 0\n", 300)
      == "3: second 304 is less than 300 s after the one before it"
    expect refusal("5 0 0 0\n5 {x} 0 0\n", 300) == "2: second 5 isn't after the one before it"
  }
}

test "with a step, a group of lines for every second is refused too" {
  dense = List.filled_by(40, i => "{100 + i} 12345678.9 2345.67 -3\n").join("")
  expect refusal(dense, 2) == "2: second 101 is less than 2 s after the one before it"
}

test "a track that's empty or cut short is refused" {
  expect refusal("") == "0: the track has no positions"
  expect refusal("# nothing\n") == "0: the track has no positions"
  expect refusal("1 2 3 4.5\n2 2 3 4") == "2: the line has no ending, so it may be cut short"
}

fn random_digits(edit rng: random.Rng, most: Int) -> Text {
  var digits = ""
  for _ in 0..rng.below(most + 1) { digits.add("{min(rng.below(12), 9)}") }
  digits
}

// A line that's in the usual form, or a little way from it.
fn random_line(edit rng: random.Rng) -> List<u8> {
  var text = random_digits(edit rng, 11)
  for _ in 0..3 {
    text.add(if rng.below(2) == 0 { " " } else { " -" })
    text.add(random_digits(edit rng, 10))
    if rng.below(4) > 0 { text.add(".{random_digits(edit rng, 11)}") }
  }

  var line = text.into_bytes()
  if rng.below(4) == 0 {
    line.insert(rng.below(line.size + 1), " \t\r#-+.e/:".bytes[rng.below(10)])
  }

  line
}

test "a line that's read in one pass gets exactly the plain reader's numbers" (seed: u64) {
  var rng = random.new(seed), scanned = 0
  for _ in 0..300 {
    line = random_line(edit rng)
    text = concat([line, "\n"])
    usual = UsualLine.scan(text, 0) else continue
    var track = Track()
    add_line(edit track, line)
    expect track.seconds == [usual.second] and usual.text == text
    expect track.position(0) == usual.position
    scanned += 1
  }

  expect scanned > 0
}

test "digits that wrap around aren't taken for a small number" {
  expect refusal("18446744073709551617 0 0 0\n").starts_with("1: the second must be")
  expect refusal("1 18446744073709551617 0 0\n").starts_with("1: x must be")
  expect parse("1 0.18446744073709551617 0 0\n").xs == [0.18446744073709551617]
}

type Tick = Int where 0 <= it < 4

test "the first mistake is the same wherever the file is cut" (
  lines: List<(Tick?, Bool)>,
  end: Tick,
) {
  spacing = each(1, 2)
  var texts: List<Text> = [""], second = 0
  for (step, is_cut) in lines {
    second += step else 0
    texts[texts.size - 1].add(if step is none { "# note\n" } else { "{second} 0 0 0\n" })
    if is_cut { texts.push("") }
  }

  texts[texts.size - 1].add(["", "x\n", "9999 0 0 0", "0 0 0 0\nx\n"][end])
  var track = Track(), check = FileCheck(spacing), outcome = "accepted"
  {
    for text in texts { check.add(read_part(text, edit track, spacing)) }
    check.finish()
  } catch e {
    outcome = "{e.line else 0}: {e.message}"
  }

  expect outcome == refusal(texts.join(""), spacing)
}

// Reads each line by `add_line` alone, and expects `read_part` to find just the same.
fn expect_same_as_plain(text: [u8]) {
  var expected = Track(), lines = 0, mistake: Mistake? = none
  for line in text[..text.size - 1].split('\n') {
    lines += 1
    add_line(edit expected, line) catch e {
      mistake = e
      break
    }
  }

  var track = Track()
  found = read_part(text, edit track)
  expect (found.lines, found.mistake) == (lines, mistake)
  expect track == expected
}

// Each `d` stands for any digit.
fn random_pattern(edit rng: random.Rng) -> Text {
  var pattern = ""
  for _ in 0..3 {
    pattern.add(if rng.below(2) == 0 { " " } else { " -" })
    pattern.add("d".repeat(1 + rng.below(9)))
    if rng.below(4) > 0 { pattern.add(".{"d".repeat(rng.below(10))}") }
  }

  pattern + if rng.below(4) == 0 { "\r\n" } else { "\n" }
}

test "runs of lines that are laid out alike get exactly the plain reader's numbers" (seed: u64) {
  var rng = random.new(seed), text = List<u8>()
  var second = [0, 99_980, 1_400_000_000, 9_999_999_960][rng.below(4)]
  for _ in 0..3 {
    pattern = random_pattern(edit rng)
    for _ in 0..1 + rng.below(40) {
      text.extend("{second}")
      for byte in pattern.bytes {
        text.push(if byte == 'd' { '0' + u8(rng.below(10)) } else { byte })
      }

      second += if rng.below(100) == 0 { 2 * rng.below(2) } else { 1 }
    }
  }

  expect_same_as_plain(text)
}

test "a wrong byte is noticed anywhere in a group of lines" {
  lines = List.filled_by(12, i => "{1_400_000_000 + i} -12345678.9012 2345.67 -3\n")
  for at in lines[0].size..9 * lines[0].size {
    var text = lines.join("").into_bytes()
    wrong: [u8; 5] = [text[at] + 1, text[at] - 1, '/', ':', text[at] + 128]
    text[at] = wrong[at % 5]
    expect_same_as_plain(text)
  }
}
