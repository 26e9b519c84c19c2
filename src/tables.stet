// The fixed-point numbers that the physics uses, and its integer torque tables.
//
// Each bell is measured in units of its own, so that one set of tables serves every weight:
// - An angle is in radians. A bell's is 0 when it hangs mouth down, and ±pi when it's balanced.
// - A torque of `one` is what gravity exerts on the bell when it lies level.
// - A force of `one` on the rope makes that torque at the wheel's rim.
// - A time of `one` is how long a small swing takes, divided by 2 pi. It's longer for a heavy bell.
//
// Floats are only used to work out constants, such as the tables. Every step is in integers.
import math { pi }

pub const fraction_bits = 24
pub const one = 1 << fraction_bits
pub const half_turn = fixed(pi)

// The tables reach 4 radians each way, which covers a clapper in a bell that's past the balance.
pub type Angle = Int where -4 * one <= it < 4 * one
pub type Ratio = Int where -one <= it <= one

// A millisecond, in a bell's unit of time. The rope's spring isn't stable with a longer step.
pub type Tick = Int where 0 < it <= one / 32

// There are 64 entries to a radian.
const step_bits = fraction_bits - 6
const entry_count = 8 * 64 + 1

const gravity_table: List<Ratio> = List.filled_by(entry_count, i => fixed(entry_angle(i).sin()))
const rope_table: List<Ratio> = List.filled_by(entry_count, i => fixed(arm(entry_angle(i))))

fn entry_angle(index: Int) -> F64 { F64(index) / 64.0 - 4.0 }

// Converts a constant.
pub fn fixed(value: F64) -> Int {
  (value * F64(one)).round().to_int() else panic("a constant is out of range")
}

pub inline fn times(a: Int, b: Int) -> Int { (a * b) >> fraction_bits }

// The rope is tied to the wheel's rim, and runs from there to a pulley below. The knot passes the
// pulley a radian before the bell hangs straight down from a handstroke. Past that point, the rope
// winds onto the wheel the other way, which is how one rope can pull the bell in both directions.
fn arm(angle: F64) -> F64 {
  pulley = 1.3  // This is its distance from the axle, in wheel radii.
  knot = angle + 1.0
  if knot.abs() >= (1.0 / pulley).acos() {
    return if knot < 0.0 { 1.0 } else { -1.0 }
  }

  -pulley * knot.sin() / (1.0 + pulley * pulley - 2.0 * pulley * knot.cos()).sqrt()
}

inline fn interpolate(entries: [Ratio], angle: Angle) -> Int {
  require entries.size == entry_count

  offset = angle + 4 * one
  index = offset >> step_bits
  fraction = offset & ((1 << step_bits) - 1)
  entries[index] + (((entries[index + 1] - entries[index]) * fraction) >> step_bits)
}

// Gravity's torque on a bell or a clapper is minus this.
pub inline fn sine(angle: Angle) -> Ratio { interpolate(gravity_table, angle) }

pub inline fn cosine(angle: Angle) -> Ratio { sine(half_turn / 2 - angle.abs()) }

// The torque that a tension of `one` puts on the bell. It's also how much rope the wheel pays out
// for each radian that it turns.
pub inline fn leverage(angle: Angle) -> Ratio {
  // While a bell is above the level, its rope can only turn it back the way it came.
  claim if angle >= half_turn / 2 { result < 0 }
  claim if angle <= -half_turn / 2 { result > 0 }

  interpolate(rope_table, angle)
}
