fn Angle.is_near(self, radians: F64, tolerance: F64) -> Bool {
  @sin.is_near(radians.sin(), tolerance) and @cos.is_near(radians.cos(), tolerance)
}

test "each series is as close as it says, across its range" {
  for step in -1000..=1000 {
    part = F64(step) / 1000.0
    expect small_angle(part * tau / 8.0).is_near(part * tau / 8.0, 3e-14)
    expect tiny_angle(part * 0.003).is_near(part * 0.003, 3e-15)
  }
}

test "whole turns make no difference" {
  for step in -1024..=1024 {
    turns = F64(step) / 1024.0
    for whole in [0.0, -3.0, 500.0] { expect from_turns(whole + turns).is_near(turns * tau, 2e-13) }
  }
}

test "angles add up" {
  expect small_angle(0.5).plus(from_turns(0.25)).is_near(0.5 + tau / 4.0, 1e-13)
}
