import ./helpers { lateness }

// Rings one bell, with a blow due at each of these times. The rope is worked at this percentage of
// the force that the ringer asks for while it's pulling.
fn ring_alone(weight: Int, allowed_ms: Int, dues: [Int], strength: Int = 100) -> List<Blow> {
  var bell = Bell.new(weight), blows = List<Blow>(), now = 0
  var ringer = Ringer.new(bell.tick, allowed_ms)
  while blows.size < dues.size {
    force = ringer.force(bell) * (if ringer.phase is :pulling { strength } else { 100 }) / 100
    has_struck = bell.step(force) is not none
    now += 1
    if ringer.watch(bell, has_struck, now, dues[blows.size]) is some(blow) { blows.push(blow) }
  }

  blows
}

fn steady(interval_ms: Int) -> List<Int> { List.filled_by(20, i => 6000 + i * interval_ms) }

test "a ringer learns to strike a bell of any weight on time" {
  blows = ring_alone(each(10, 5000, 500_000, 20_000_000), 3400, steady(3700))
  expect blows[12..].all(blow => lateness(blow).abs() <= 2)
  expect blows.map(blow => blow.stroke)[..4] == [:hand, :back, :hand, :back]
}

test "to keep the same time, a heavy bell is pulled harder for its weight, and paused less" {
  light = ring_alone(50_000, 1700, steady(1900))
  heavy = ring_alone(500_000, 1700, steady(1900))
  for i in 10..20 {
    expect heavy[i].pull > light[i].pull * 3 / 2
    expect heavy[i].pause < light[i].pause / 2
  }
}

test "a bell moves a place by a longer or a shorter pause" {
  var dues = steady(2000)
  dues[16] += 250
  blows = ring_alone(100_000, 1600, dues)
  expect (blows[16].pause - blows[14].pause - 250).abs() <= 3

  // After so short a pause the bell is still creeping upward, which takes 7 ms more to allow for.
  expect blows[17].pause == blows[15].pause - 250 - 7
  expect lateness(blows[16]).abs() <= 2 and lateness(blows[17]).abs() <= 2
}

// The rules of thumb are far out here, so only learning can put the ringer right.
test "a ringer whose motor is weak drops its bell, and then learns to get it up" {
  blows = ring_alone(50, 1900, steady(2000), strength: 50)
  expect blows[1].pause == 1 and lateness(blows[1]).abs() > 1000
  expect blows[16..].all(blow => lateness(blow).abs() <= 5)
}

test "a ringer that can't keep up pulls its hardest, and strikes late" {
  blows = ring_alone(500_000, 900, steady(1000))
  expect blows[19].pull == fixed(0.7) and blows[19].pause == 1
  expect blows[19].struck is some(struck) and struck > blows[19].due + 5000
}

// Rings one handstroke, while the ringer is told of a strike at each of these times and no others.
fn stroke_with_strikes(times: [Int]) -> Blow {
  var bell = Bell.new(5000), now = 0
  var ringer = Ringer.new(bell.tick, 1500)
  loop {
    _ = bell.step(ringer.force(bell))
    now += 1
    if ringer.watch(bell, times.has(now), now, due: 3000) is some(blow) { return blow }
  }
}

test "a blow is the first strike after the pull, and not one in the pause or a second" {
  pulled_at = stroke_with_strikes([]).pause
  expect stroke_with_strikes([]).struck is none
  expect stroke_with_strikes([100, pulled_at]).struck is none
  expect stroke_with_strikes([pulled_at + 1]).struck == pulled_at + 1
  expect stroke_with_strikes([100, 2900, 3000]).struck == 2900
}
