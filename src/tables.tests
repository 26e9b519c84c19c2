fn real(value: Int) -> F64 { F64(value) / F64(one) }

test "the sine and cosine are good to four places" (angle: Angle) {
  expect (real(sine(angle)) - real(angle).sin()).abs() < 0.00004
  expect (real(cosine(angle)) - real(angle).cos()).abs() < 0.00004
}

test "the rope has the whole wheel's leverage at the top, and none as its knot passes the pulley" {
  expect leverage(-half_turn) == one
  expect leverage(-one) == 0
  expect leverage(half_turn) == -one
}

test "the leverage is the rate at which the rope between the knot and the pulley shortens" {
  for hundredths in -160..-40 {
    angle = F64(hundredths) / 100.0
    rate = (free_length(angle - 0.001) - free_length(angle + 0.001)) / 0.002
    expect (real(leverage(fixed(angle))) - rate).abs() < 0.002
  }
}

fn free_length(angle: F64) -> F64 { (angle + 1.0).sin().hypot(1.3 - (angle + 1.0).cos()) }
