import ./tables { one }

const weights = [10, 5000, 500_000, 20_000_000]

// Pulls a bell off its stay, and lets go after a radian. Returns the times of the strikes until it
// has stopped rising, in milliseconds.
fn Bell.swing(edit self, pull: Int) -> List<Int> {
  var strikes = List<Int>(), now = 0
  while @angle < 0 or @speed > 0 {
    if @step(if @angle < one - half_turn { pull } else { 0 }) is not none { strikes.push(now) }
    now += 1
  }

  strikes
}

test "a bell stays up, and silent, if it's left alone or its rope is pushed" {
  var bell = Bell.new(each(weights))
  pull = each(0, -one)
  for _ in 0..5000 { expect bell.step(pull) is none }
  expect bell.is_on_stay()
}

test "a firm pull swings a bell to its other stay, with one strike on the way" {
  var bell = Bell.new(each(weights))
  expect bell.swing(fixed(0.45)).size == 1
  expect bell.angle == stay and bell.clapper.angle == lip
}

test "a light bell that's pulled too gently falls short of the balance" {
  var bell = Bell.new(10)
  _ = bell.swing(fixed(0.18))
  expect bell.angle < half_turn
}

test "a bell that's 64 times as heavy takes twice as long to strike" {
  var light = Bell.new(8000), heavy = Bell.new(512_000)
  light_time = light.swing(one / 2)[0]
  expect (heavy.swing(one / 2)[0] - 2 * light_time).abs() < light_time / 50
}

// A plain version of a swing without a rope, in floats and seconds, with steps 100 times as fine.
// It follows the clapper's angle from the vertical, where the code follows it from the bell's axis.
fn plain_strike_seconds(start: F64) -> F64 {
  (bell_length, clapper_length, pivot_offset) = (0.7, 0.7 / 1.1, 0.25 * 0.7 / 1.1)
  rate = (9.81 / bell_length).sqrt()
  step = 0.00001
  var bell = start, bell_speed = 0.0, clapper = start - 0.47, clapper_speed = 0.0, now = 0.0
  while clapper - bell < 0.47 {
    turning = -9.81 / bell_length * bell.sin() - (0.008 + rate / 2000.0) * rate * bell_speed
    apart = clapper - bell
    pivot = pivot_offset * (turning * apart.cos() + bell_speed * bell_speed * apart.sin())
    friction = 0.03 * rate * (clapper_speed - bell_speed)
    clapper_speed += step * (-(9.81 * clapper.sin() + pivot) / clapper_length - friction)
    bell_speed += step * turning
    bell += step * bell_speed
    clapper += step * clapper_speed
    if clapper < bell - 0.47 { (clapper, clapper_speed) = (bell - 0.47, bell_speed) }
    now += step
  }

  now
}

test "a free swing strikes within 3 ms of a plain version's" {
  start = each(-3.0, -2.8, -2.5)
  var bell = Bell { ..Bell.new(500_000), angle: fixed(start) }, now = 1

  // Pushing on the tail keeps the rope slack.
  while bell.step(-one) is none { now += 1 }
  expect (F64(now) - 1000.0 * plain_strike_seconds(start)).abs() < 3.0
}
