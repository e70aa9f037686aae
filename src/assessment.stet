// What the verdicts on an upload's sets mean for its schedule.
import ./coverage { Stretch, divide }
import ./usable { Verdict }
import ./verdicts { Verdicts }

// There's a verdict for each of the upload's sets, in the same order.
pub data Assessment { verdicts: List<Verdict>, stretches: List<Stretch> }

pub fn assess(verdicts: Verdicts) -> Assessment {
  claim every second: Int {
    result.stretches.count(stretch => stretch.period.has(second))
      == if verdicts.upload.schedule.has(second) { 1 } else { 0 }
  }

  Assessment {
    stretches: divide(verdicts.upload.schedule, verdicts.list.map(verdict => verdict.period)),
    verdicts: verdicts.list,
  }
}

pub fn Assessment.gaps(self) -> Int { @stretches.count(stretch => stretch.set is none) }

pub fn Assessment.unusable_sets(self) -> Int {
  @verdicts.count(verdict => verdict.period.is_empty())
}

// A set that's never usable fails the upload even if others cover for it, as it mustn't be sent.
pub fn Assessment.is_pass(self) -> Bool { @gaps() == 0 and @unusable_sets() == 0 }
