// A clapper is a pendulum that hangs loose inside its bell, from a pivot just below the axle. Its
// angle and speed are relative to the bell's. It's too light to move the bell.
import ./tables { Angle, Tick, cosine, fixed, sine, times }

// The clapper touches the bell at this angle, on either side.
pub const lip = fixed(0.47)

// A touch that's slower than this is the clapper settling, and not a strike.
pub const quietest_strike = fixed(0.3)

// With these proportions the clapper overtakes the rising bell, and strikes it once, on the leading
// side. They're the bell's length as a pendulum and the pivot's offset, over the clapper's length.
const quickness = fixed(1.1)
const offset = fixed(0.25)

const drag = fixed(0.03)
const bounce = fixed(0.1)

pub type Clapper { pub readonly angle: Int, pub readonly speed: Int = 0 } where -lip <= angle <= lip

pub data BellMotion { angle: Angle, speed: Int, acceleration: Int }

// `side` is 1 or -1.
pub fn Clapper.lying_on(side: Int) -> Clapper { Clapper { angle: side * lip } }

// Advances by one tick. If the clapper strikes, returns how fast it was going.
pub inline fn Clapper.step(edit self, bell: BellMotion, tick: Tick) -> Int? {
  // It strikes just when it flies into the bell, so never in midair, nor while it lies on the bell.
  spec flying = old @speed + times((old self).acceleration(bell), tick)
  claim (result is not none)
    == (@angle.abs() == lip and @angle != old @angle and flying.abs() >= quietest_strike)
  claim if result is some(speed) { speed == flying.abs() }

  start = @angle
  @speed += times(@acceleration(bell), tick)
  end = start + times(@speed, tick)
  if -lip < end < lip {
    @angle = end
    return none
  }

  impact = @speed.abs()
  @angle = if end > 0 { lip } else { -lip }
  @speed = -times(@speed, bounce)
  if @angle != start and impact >= quietest_strike { impact } else { none }
}

inline fn Clapper.acceleration(self, bell: BellMotion) -> Int {
  gravity = times(quickness, sine(bell.angle + @angle))
  pivot =
    times(bell.acceleration, cosine(@angle)) + times(times(bell.speed, bell.speed), sine(@angle))
  -(gravity + bell.acceleration + times(offset, pivot) + times(drag, @speed))
}
