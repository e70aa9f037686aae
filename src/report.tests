import ./track { Doubt }

fn failure_at_5(distance: F64, doubt: Doubt?) -> Text {
  error = PositionError { distance, up: -distance, forward: 0.0, sideways: 0.0 }
  period = Period { start: 5, end: 5 }
  reason(
    Verdict { period, ending: :too_far(error, doubt), largest: error, largest_doubt: 0.0 },
    2.0,
  )
}

test "a filled second is only over the limit if its error less its doubt is" {
  parts = "2.500 m (up -2.500, forward 0.000, sideways 0.000)"
  expect failure_at_5(2.5, none) == "over the limit at 5: {parts}"
  expect failure_at_5(2.5, 0.0) == "over the limit at 5: {parts}, doubt 0.000 m"
  expect failure_at_5(2.5, 0.4999) == "over the limit at 5: {parts}, doubt 0.500 m"
  expect failure_at_5(2.5, 0.5) == "may be over the limit at 5: {parts}, doubt 0.500 m"
  expect failure_at_5(1.9995, 0.0).starts_with("may be over the limit at 5: ")
}
