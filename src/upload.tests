import ./plain

const sample = """
  schedule 100 199  # both are included
  limit 2.5

  set A-1
    start 100
    epoch 150
    semi_major_axis 2.656e7
    eccentricity 0.01
    inclination 55
    node 40
    perigee 30
    mean_anomaly 10
  """

fn refusal(text: [u8]) -> Text {
  _ = parse(text) catch e { return "{e.line else 0}: {e.message}" }
  "accepted"
}

test "an upload is read, with either line ending" {
  set = OrbitSet { name: "A-1", start: 100, epoch: 150, elements: plain.sample_elements() }
  expected = Upload { schedule: Period { start: 100, end: 200 }, limit: 2.5, sets: [set] }
  expect parse(sample) == expected
  expect parse(sample.replace("\n", "\r\n")) == expected
}

test "sets keep their order, and there may be none" {
  second = sample.cut_text("set A-1").1 else panic("the sample has that set")
  expect parse("{sample}\nset 0{second}").sets.map(set => set.name) == ["A-1", "0"]
  expect parse("limit 1\nschedule 5 5").sets.is_empty()
}

test "each element is accepted up to the ends of its range, and no further" {
  element = each(Element.all)
  rest = sample.lines().filter(line => not line.starts_with("  {element.name} ")).join("\n")
  for value in [element.low, element.high] {
    expect parse("{rest}\n{element.name} {value}").sets[0].elements.get(element) == value
  }

  for value in [element.low.nextafter(-1e9), element.high.nextafter(1e9), F64.nan()] {
    expect refusal("{rest}\n{element.name} {value}")
      .ends_with(": {element.name} must be a number from {element.low} to {element.high}")
  }

  expect refusal(rest)
    == if element.is_required { "4: set A-1 has no {element.name}" } else { "accepted" }
}

test "a mistake is refused with its line" {
  for (from, to, message) in [
    ("schedule 100 199", "", "0: there's no schedule"),
    ("schedule 100 199", "schedule 100", "1: expected schedule FIRST LAST"),
    ("100 199", "100 99", "1: the schedule ends before it starts"),
    ("100 199", "100 1e3", "1: the last second must be a whole number from 0 to 9999999999"),
    ("limit 2.5", "", "0: there's no limit"),
    ("limit 2.5", "limit 0", "2: limit must be a number from 0.002 to 1000000"),
    ("limit 2.5", "limit 2.5 m", "2: expected one value after limit"),
    ("limit 2.5", "limit 2.5\nlimit 9", "3: limit is given twice"),
    ("limit 2.5", "node 4", "2: expected schedule, limit or set"),
    ("A-1", "A/1", "4: a set's name may only have ASCII letters, digits, -, _ and ."),
    ("node 40", "set A-1", "10: there's already a set named A-1"),
    ("node 40", "limit 9", "10: limit must come before the first set"),
    ("node 40", "nod 40", "10: nod isn't a known key"),
    ("node 40", "node 40\nnode 40", "11: node is given twice"),
    ("node 40", "start 100", "10: start is given twice"),
    ("start 100", "", "4: set A-1 has no start"),
    ("epoch 150", "", "4: set A-1 has no epoch"),
    ("start 100", "start 99", "4: set A-1 starts outside the schedule"),
    ("start 100", "start 200", "4: set A-1 starts outside the schedule"),
    ("epoch 150", "epoch 2592101", "4: set A-1 starts more than 30 days from its epoch"),
  ] {
    expect refusal(sample.replace(from, to)) == message
  }

  expect refusal(sample.replace("epoch 150", "epoch 2592100")) == "accepted"
}

test "a damaged upload is read or refused, and never panics" (position: u16, byte: u8?) {
  var text = copy sample.bytes
  at = Int(position) % text.size
  if byte is some(other) { text[at] = other } else { text.truncate(at) }
  _ = refusal(text)
}
