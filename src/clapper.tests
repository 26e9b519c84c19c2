import ./tables { half_turn, one }

const tick = one / 100

// Returns the speeds of the strikes in a bell that's held still.
fn Clapper.fall(edit self, bell_angle: Angle) -> List<Int> {
  var strikes = List<Int>()
  for _ in 0..2000 {
    bell = BellMotion { angle: bell_angle, speed: 0, acceleration: 0 }
    if @step(bell, tick) is some(speed) { strikes.push(speed) }
  }

  strikes
}

test "a clapper that lies on an upturned bell is silent" {
  var clapper = Clapper.lying_on(1)
  expect clapper.fall(half_turn).is_empty()
  expect clapper.angle == lip
}

test "a clapper that swings in a hanging bell never reaches the far side" {
  var clapper = Clapper.lying_on(1)
  expect clapper.fall(0).is_empty()
}

test "a clapper that falls across a level bell strikes once, at the speed that its fall gives" {
  var clapper = Clapper.lying_on(1)
  strikes = clapper.fall(half_turn / 2)
  expect strikes.size == 1 and clapper.angle == -lip

  // Without drag, that's the square root of 2 * 1.1 * 2 sin(0.47).
  expect fixed(1.38) < strikes[0] < fixed(1.412)
}
