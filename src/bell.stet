// A bell with its clapper and its rope, which advance together a millisecond at a time.
import ./clapper { BellMotion, Clapper, lip }
import ./rope { Rope }
import ./score { Grams }
import ./tables { Tick, fixed, half_turn, leverage, sine, times }

// The stay stops the bell a little past the balance, on either side.
pub const stay = half_turn + fixed(0.2)

// A stroke is named for the top that it starts from, and `top` is the sign of the angle there.
pub table Stroke | top: Int {
  hand           | -1
  back           | 1
}

pub fn Stroke.next(self) -> Stroke {
  if self is :hand { :back } else { :hand }
}

pub type Bell {
  pub readonly tick: Tick,
  drag: Int,
  pub readonly angle: Int,
  pub readonly speed: Int,
  clapper: Clapper,
  rope: Rope,
} where -stay <= angle <= stay

// The bell starts mouth up against its stay, ready for a handstroke.
pub fn Bell.new(weight: Grams) -> Bell {
  tick = tick_for(weight)
  Bell {
    tick,
    drag: fixed(0.008) + tick / 2,  // The bearings take more of a small bell's energy.
    angle: -stay,
    speed: 0,
    clapper: Clapper.lying_on(-1),
    rope: Rope.new(),
  }
}

// All bells have one shape, and one of 500 kg swings like a pendulum of 0.7 m.
pub fn tick_for(weight: Grams) -> Tick {
  meters = 0.7 * (F64(weight) / 500_000.0).cbrt()
  fixed((9.81 / meters).sqrt() / 1000.0)
}

// Converts a force on the rope. A bell's center of mass is 3/8 of its wheel's radius from the axle.
pub fn newtons(force: Int, weight: Grams) -> F64 {
  F64(force) / F64(tables.one) * 0.375 * 9.81 * F64(weight) / 1000.0
}

// Advances by a millisecond. If the clapper strikes, returns how fast it was going.
pub inline fn Bell.step(edit self, pull: Int) -> Int? {
  // The bell only sounds as its clapper reaches it, and does whenever that strikes.
  claim if result is some(speed) { speed > 0 and @has_clapper_landed(since: old self) }
  claim (result is not none) == (Clapper.step returned some(_))

  // No ringer can push a bell up toward the balance, or move it at all with a slack rope.
  spec coasting = old @speed + times((old self).free_torque(), old @tick)
  claim if old @angle >= half_turn / 2 { @speed <= coasting or @is_on_stay() }
  claim if old @angle <= -half_turn / 2 { @speed >= coasting or @is_on_stay() }
  claim if old @rope.stretch <= 0 { @speed == coasting or @is_on_stay() }

  // The same goes for where the bell ends up, even if the stay stops it.
  spec coasted = (old @angle + times(coasting, old @tick)).clamp(-stay, stay)
  claim if old @angle >= half_turn / 2 { @angle <= coasted }
  claim if old @angle <= -half_turn / 2 { @angle >= coasted }
  claim if old @rope.stretch <= 0 { @angle == coasted }

  // At any height, the rope can only turn the bell the way that it's pulling.
  claim if leverage(old @angle) >= 0 { @angle >= coasted }
  claim if leverage(old @angle) <= 0 { @angle <= coasted }

  arm = leverage(@angle)
  tension = @rope.step(pull, times(arm, @speed), @tick)
  torque = @free_torque() + times(tension, arm)

  // The stay takes all of the torque from a bell that leans on it.
  is_leaning = @is_on_stay() and (torque > 0) == (@angle > 0)
  motion = BellMotion {
    angle: @angle,
    speed: @speed,
    acceleration: if is_leaning { 0 } else { torque },
  }

  strike = @clapper.step(motion, @tick)

  @speed += times(torque, @tick)
  @angle += times(@speed, @tick)
  if @angle.abs() > stay { (@angle, @speed) = (@angle.sign() * stay, 0) }
  strike
}

// Whether the clapper is on the bell, at a side where it wasn't before.
pub spec fn Bell.has_clapper_landed(self, since: Bell) -> Bool {
  @clapper.angle.abs() == lip and @clapper.angle != since.clapper.angle
}

// The torque of gravity and the bearings.
inline fn Bell.free_torque(self) -> Int { -sine(@angle) - times(@drag, @speed) }

pub inline fn Bell.is_on_stay(self) -> Bool { @speed == 0 and @angle.abs() == stay }
