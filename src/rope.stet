// A rope is a damped spring that goes slack. Its top is on the wheel, and the ringer pulls on its
// weighted tail. Speeds are positive downward.
import ./tables { Tick, one, times }

const stiffness = 8
const tail_lightness = 64  // The bell has this many times the inertia of the tail.

// The weight of the tail and of the ringer's grip, which keeps the rope taut for most of a stroke.
pub const tail_weight = one / 32

// The stretch is negative while the rope is slack.
pub type Rope { pub readonly stretch: Int = 0, tail_speed: Int = 0 }

pub fn Rope.new() -> Rope { Rope {} }

// Advances by one tick, and returns the tension during it. `payout` is the speed of the rope's top.
pub inline fn Rope.step(edit self, pull: Int, payout: Int, tick: Tick) -> Int {
  // A rope only pulls, and a slack one does nothing, whatever the ringer and the wheel are doing.
  claim result >= 0
  claim if old @stretch <= 0 { result == 0 }

  spring = stiffness * @stretch + ((@tail_speed - payout) >> 1)
  tension = if @stretch > 0 { max(spring, 0) } else { 0 }
  @tail_speed += times((pull + tail_weight - tension) * tail_lightness, tick)
  @stretch += times(@tail_speed - payout, tick)
  tension
}
