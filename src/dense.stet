// Builds up the sets' verdicts from a track that's judged just as it's given. Each part of the file
// is one of the tally's parts, and they may come in any order.
import ./findings { Findings }
import ./parts { Part }
import ./tally { Tally }
import ./track_file { FileCheck }
import ./upload { Upload }
import ./verdicts { Verdicts }

pub type DenseTally {
  tally: Tally,
  check: FileCheck = FileCheck(),
  checked: Int = 0,
  unchecked: Map<Int, Part> = Map(),  // The other parts that have been begun, by their numbers.
}

pub fn DenseTally.new(take upload: Frozen<Upload>) -> DenseTally {
  DenseTally { tally: Tally(upload) }
}

// Takes note of a part that has been read, where the file's first has the number 0. Returns the
// sets to judge against it.
pub fn DenseTally.begin(edit self, number: Int, take part: Part) -> List<Size> {
  sets = @tally.begin(number, part.span)
  @unchecked[number] = part
  sets
}

// Adds the findings that `begin` asked for. This fails with the file's first mistake, once every
// part up to it has been begun.
pub fn DenseTally.add(edit self, number: Int, take findings: Findings) {
  // The check goes first, so the tally never joins a part that has a mistake or is out of order.
  while @unchecked.get(@checked) is some(part) {
    @check.add(part)
    _ = @unchecked.swap_remove(@checked)
    @checked += 1
  }

  @tally.add(number, findings)
}

// Returns the verdicts, once every part has been added.
pub fn DenseTally.finish(self) -> Verdicts {
  claim if succeeds {
    last Tally.finish returned verdicts and identical(result, verdicts)
  }

  verdicts = @tally.finish()
  @check.finish()
  verdicts
}
