fn steps_at(frames: [F64]) -> List<Size> {
  var pace = Pace(0)
  frames.map(now => pace.take_steps(now))
}

test "a second has 60 steps, on any screen that gives at least 30 frames" {
  rate = each(30, 60, 75, 144, 240)
  expect steps_at(List.filled_by(rate, k => F64(k + 1) * 1000 / F64(rate))).sum() == 60
}

test "frames that come a little early or late still get one step each" {
  expect steps_at([15.0, 35.0, 49.0, 68.0]) == [1, 1, 1, 1]
}

test "a long gap between frames isn't made up for" {
  expect steps_at([3_600_000.0, 3_600_017.0]) == [2, 1]
}
