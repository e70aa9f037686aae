// Reads an upload: the schedule, the limit and the proposed sets. README.md describes the format.
import ./elements { Element, Elements, Given, reach }
import ./rules { Terms }
import ./seconds { Boundary, Period, Second }
import ./words { BadInput, Mistake, read_number, read_second, split_words }

// In meters. The lowest is twice the solver's tolerance, which leaves some error allowed.
const min_limit = 0.002
const max_limit = 1.0e6

const name_bytes = ascii_set_where(c => c is 'a'..='z' | 'A'..='Z' | '0'..='9' | '-' | '_' | '.')

// An orbit description for the time around `epoch`, which is to be broadcast from `start`.
pub data OrbitSet { name: Text, start: Second, epoch: Second, elements: Elements }
  where epoch - reach <= start <= epoch + reach

pub fn OrbitSet.is_same(self, other: OrbitSet) -> Bool {
  claim if result { identical(self, other) }

  @name == other.name
    and @start == other.start
    and @epoch == other.epoch
    and @elements.is_same(other.elements)
}

// The second after the last one that the set could be usable for.
pub fn OrbitSet.stop(self, schedule_end: Boundary) -> Boundary {
  min(Int(schedule_end), @epoch + reach + 1)
}

pub data Upload { schedule: Period, limit: F64, sets: List<OrbitSet> }
  where every set in sets { schedule.has(set.start) }

pub spec fn Upload.terms(self, set: Int) -> Terms {
  require 0 <= set < @sets.size

  Terms { set: @sets[set], limit: @limit, schedule_end: @schedule.end }
}

// A set as far as it has been read. `line` is where it began.
type Draft {
  name: Text,
  line: Int,
  start: Second? = none,
  epoch: Second? = none,
  given: Given = Given(),
}

type Parser {
  schedule: Period? = none,
  limit: F64? = none,
  drafts: List<Draft> = [],
  names: Set<Text> = Set(),
}

fn fill<T: Plain>(edit slot: T?, key: Str, take value: T) {
  if slot is not none { fail Mistake { message: "{key} is given twice" } }
  slot = value
}

fn only_value(key: Str, values: [[u8]]) -> [u8] {
  [value] = values else fail Mistake { message: "expected one value after {key}" }
  value
}

fn read_schedule(values: [[u8]]) -> Period {
  [from, to] = values else fail Mistake { message: "expected schedule FIRST LAST" }
  first = read_second(from, "the first second")
  last = read_second(to, "the last second")
  if last < first {
    fail Mistake { message: "the schedule ends before it starts" }
  }

  Period { start: first, end: last + 1 }
}

fn Draft.add(edit self, key: Str, values: [[u8]]) {
  match key {
    "start" => fill(edit @start, key, read_second(only_value(key, values), key))
    "epoch" => fill(edit @epoch, key, read_second(only_value(key, values), key))
    else => {
      element = Element.from_name(key) else fail Mistake { message: "{key} isn't a known key" }
      if @given.has(element) { fail Mistake { message: "{key} is given twice" } }
      @given.put(element, read_number(only_value(key, values), key, element.low, element.high))
    }
  }
}

fn Draft.finish(self, schedule: Period) -> OrbitSet {
  start = @start else fail Mistake { message: "has no start" }
  epoch = @epoch else fail Mistake { message: "has no epoch" }
  if @given.first_missing() is some(element) { fail Mistake { message: "has no {element.name}" } }
  if not schedule.has(start) { fail Mistake { message: "starts outside the schedule" } }
  if (start - epoch).abs() > reach {
    fail Mistake { message: "starts more than {reach / 86_400} days from its epoch" }
  }

  // allow(slow-guard): it goes over at most 15 elements.
  OrbitSet { name: @name, start, epoch, elements: Elements(@given) }
}

fn Parser.begin_set(edit self, word: [u8], line: Int) {
  if word.skip(0, name_bytes) < word.size {
    fail Mistake { message: "a set's name may only have ASCII letters, digits, -, _ and ." }
  }

  name = word.utf8_lossy()
  if @names.has(name) {
    fail Mistake { message: "there's already a set named {name}" }
  }

  @names.add(name)
  @drafts.push(Draft { name, line })
}

fn Parser.add(edit self, key: Str, values: [[u8]], line: Int) {
  if key == "set" { return @begin_set(only_value(key, values), line) }
  if edit @drafts.last() is some(draft) {
    // Indented under a set, a limit would look like that set's own.
    if key is "schedule" | "limit" {
      fail Mistake { message: "{key} must come before the first set" }
    }

    return draft.add(key, values)
  }

  match key {
    "schedule" => fill(edit @schedule, key, read_schedule(values))
    "limit" =>
      fill(edit @limit, key, read_number(only_value(key, values), key, min_limit, max_limit))
    else => fail Mistake { message: "expected schedule, limit or set" }
  }
}

pub fn parse(text: [u8]) -> Upload {
  var parser = Parser {}, line = 0, words = List<[u8]>()
  for content in text.split('\n') {
    line += 1
    split_words(content, edit words)
    if words.is_empty() { continue }
    {
      // Only a key that isn't UTF-8 is copied.
      if words[0].utf8() is some(key) {
        parser.add(key, words[1..], line)
      } else {
        parser.add(words[0].utf8_lossy(), words[1..], line)
      }
    } catch e {
      fail BadInput { line, message: e.message }
    }
  }

  schedule = parser.schedule else fail BadInput { line: none, message: "there's no schedule" }
  limit = parser.limit else fail BadInput { line: none, message: "there's no limit" }
  var sets = List<OrbitSet>()
  sets.reserve(parser.drafts.size)
  for draft in parser.drafts {
    sets.push(draft.finish(schedule) catch e {
      fail BadInput { line: draft.line, message: "set {draft.name} {e.message}" }
    })
  }

  // allow(slow-guard): it goes over the sets once in a run.
  Upload { schedule, limit, sets }
}
