// Puts an assessment into words. Every period is shown by its first and last seconds.
import ./assessment { Assessment, deserves_pass }
import ./elements { reach }
import ./orbit { tolerance }
import ./position_error { PositionError }
import ./seconds { Period }
import ./usable { Verdict }

fn duration(seconds: Int) -> Text {
  "{seconds / 3600}:{(seconds / 60 % 60).zero_pad(2)}:{(seconds % 60).zero_pad(2)}"
}

fn span(period: Period) -> Text {
  "{period.start} to {period.end - 1} ({duration(period.size())})"
}

fn meters(length: F64) -> Text {
  text = length.to_fixed(3)
  if text == "-0.000" { "0.000" } else { text }
}

fn with_parts(error: PositionError) -> Text {
  "{meters(error.distance)} m (up {meters(error.up)}, forward {meters(error.forward)}, "
    + "sideways {meters(error.sideways)})"
}

fn reason(verdict: Verdict, limit: F64) -> Text {
  next = verdict.period.end
  match verdict.ending {
    :schedule_over => "the schedule ends"
    :out_of_reach => "{next} is more than {reach / 86_400} days after the epoch"
    :no_position => "the track has no position at {next}"
    :too_far(error, none) if error.distance > limit =>
      "over the limit at {next}: {with_parts(error)}"
    :too_far(error, none) => "within {tolerance} m of the limit at {next}: {with_parts(error)}"
    :too_far(error, some(doubt)) => {
      wording = if error.distance - doubt > limit { "over" } else { "may be over" }
      "{wording} the limit at {next}: {with_parts(error)}, doubt {meters(doubt)} m"
    }
  }
}

// Scripts read these, so they have none of `with_noun`'s commas.
fn counted(count: Int, noun: Str) -> Text {
  if count == 1 { "1 {noun}" } else { "{count} {noun}s" }
}

// The report's last line.
fn summary(assessment: Assessment) -> Text {
  claim result.starts_with(if deserves_pass(assessment.verdicts) { "PASS:" } else { "FAIL:" })

  outcome = if assessment.is_pass() { "PASS" } else { "FAIL" }
  uncovered =
    assessment.stretches.sum(stretch => if stretch.set is none { stretch.period.size() } else { 0 })
  covered = assessment.verdicts.upload.schedule.size() - uncovered
  gaps = counted(assessment.gaps(), "gap")
  unusable = counted(assessment.unusable_sets(), "unusable set")
  "{outcome}: {covered} s covered, {uncovered} s uncovered, {gaps}, {unusable}\n"
}

// The report is passed on in pieces of about this size, so that it needn't all be in memory.
const piece_bytes = 30_000

fn send_if_full<E>(edit out: Text, send: fn(Str) fails E) {
  if out.size < piece_bytes { return }
  send(out)
  out.clear()
}

pub fn write<E>(assessment: Assessment, shows_doubt: Bool, send: fn(Str) fails E) {
  upload = assessment.verdicts.upload
  var out = "Sets, with a limit of {upload.limit} m\n"
  for at, verdict in assessment.verdicts.list {
    name = upload.sets[at].name
    if verdict.period.is_empty() {
      out.add("  {name}: not usable\n")
    } else {
      out.add("  {name}: usable {span(verdict.period)}\n")
      out.add("    largest errors: {with_parts(verdict.largest)}\n")
      if shows_doubt {
        out.add("    largest doubt: {meters(verdict.largest_doubt)} m\n")
      }
    }

    out.add("    {reason(verdict, upload.limit)}\n")
    send_if_full(edit out, send)
  }

  out.add("\nSchedule, {span(upload.schedule)}\n")
  for stretch in assessment.stretches {
    if stretch.set is some(set) {
      out.add("  covered   {span(stretch.period)} by {upload.sets[set].name}\n")
    } else {
      out.add("  uncovered {span(stretch.period)}\n")
    }

    if stretch.needed_start is some(second) {
      out.add("    takes over in mid-frame: needs a start no later than {second}\n")
    }

    send_if_full(edit out, send)
  }

  out.add("\n")
  out.add(summary(assessment))
  send(out)
}
