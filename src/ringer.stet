// An automatic ringer. It can feel where its bell is and how fast it's going, and hear it strike,
// and all that it can do is pull on the rope.
import ./bell { Bell, Stroke }
import ./memory { Memory, PastStroke, Plan, delay_ms }
import ./rope { tail_weight }
import ./tables { Tick, cosine, fixed, half_turn, one, times }

// Heights are angles past the balance, and are negative below it.
const pause_height = fixed(0.09)
const let_go_height = -fixed(0.9)
const catch_height = -fixed(0.8)

// A bell that's rising more slowly than this has been stopped.
const stopped_speed = fixed(0.03)

// A stroke goes through these in turn.
type Phase = pausing | pulling | following | checking

// How one stroke went. Times are in milliseconds.
pub data Blow {
  stroke: Stroke,
  due: Int,
  struck: Int?,  // none if the clapper didn't strike
  pull: Int,
  pause: Int,  // how long the bell was held at the top before this stroke
}

// Returns how late the strike was, which is negative if it was early.
pub fn Blow.error(self) -> Int? { (try @struck) - @due }

// All but the memory is about the stroke in hand.
pub type Ringer {
  memory: Memory,
  pub readonly stroke: Stroke,
  plan: Plan,
  phase: Phase = :pausing,
  paused_at: Int,
  pulled_at: Int = 0,
  creep_ms: Int = 0,  // how much the bell was delayed by not being still when it was pulled off
  pub readonly struck_at: Int? = none,
  spare_energy: Int = 0,
}
  // The pull and the lead come from its memory alone.
  claim @plan == @memory.plan(@stroke)

// The ringer aims to finish each swing within `allowed_ms`.
pub fn Ringer.new(tick: Tick, allowed_ms: Int) -> Ringer {
  Ringer.before(:hand, Memory.new(tick, allowed_ms), now: 0)
}

fn Ringer.before(stroke: Stroke, memory: Memory, now: Int) -> Ringer {
  Ringer { memory, stroke, plan: memory.plan(stroke), paused_at: now }
}

// Returns the force to put on the rope.
pub inline fn Ringer.force(self, bell: Bell) -> Int {
  claim 0 <= result <= one
  claim if @phase is :pulling { result == @plan.pull }

  match @phase {
    :pausing => holding_force(bell, @stroke.top)
    :pulling => @plan.pull
    :following => 0
    :checking => holding_force(bell, -@stroke.top)
  }
}

// A stroke's blow is the first strike after the bell is pulled off. Any other is a stray.
pub inline fn Ringer.awaits_strike(self) -> Bool {
  claim if result { @struck_at is none }

  @phase is not :pausing and @struck_at is none
}

// Takes in what the bell did in the last millisecond. `due` is when its next blow is wanted.
// Returns the blow once the bell has stopped at the other top.
pub inline fn Ringer.watch(edit self, bell: Bell, has_struck: Bool, now: Int, due: Int) -> Blow? {
  // A blow has the time of the strike that was awaited, which is never lost, moved or used twice.
  spec heard = if has_struck and (old self).awaits_strike() { some(now) } else { old @struck_at }
  claim if result is some(blow) {
    blow.due == due and blow.struck == heard and @struck_at is none
  } else {
    @struck_at == heard
  }

  // The memory only changes as a stroke ends, and the ringer takes nothing else into the next one.
  claim if result is some(blow) {
    (blow.stroke, blow.pull) == (old @stroke, old @plan.pull)
      and @memory.follows(old @memory, blow.stroke, blow.pull)
      and self == Ringer.before(blow.stroke.next(), @memory, now)
  } else {
    @memory == old @memory and @stroke == old @stroke
  }

  if has_struck and @awaits_strike() { @struck_at = now }

  (start, end) = (@stroke.top, -@stroke.top)
  match @phase {
    :pausing => {
      // A bell that's below the balance can't be held, so the ringer has to go with it.
      creep_ms = @creep_delay(bell)
      if now + @plan.lead_ms + creep_ms >= due or height(bell, start) < 0 {
        (@phase, @pulled_at, @creep_ms) = (:pulling, now, creep_ms)
      }
    }
    :pulling => if height(bell, start) < let_go_height { @phase = :following }
    :following => if height(bell, end) > catch_height or has_stopped_rising(bell, end) {
      (@phase, @spare_energy) = (:checking, spare_energy(bell))
    }
    :checking => if has_stopped_rising(bell, end) { return @finish_stroke(now, due) }
  }

  none
}

// After a short pause the bell is still creeping upward, which is as if the pull were that much
// less.
inline fn Ringer.creep_delay(self, bell: Bell) -> Int {
  creep = height(bell, @stroke.top) + @stroke.top * bell.speed - pause_height
  delay_ms(@plan.pull, @plan.pull - creep, bell.tick)
}

fn Ringer.finish_stroke(edit self, now: Int, due: Int) -> Blow {
  blow = Blow {
    stroke: @stroke,
    due,
    struck: @struck_at,
    pull: @plan.pull,
    pause: @pulled_at - @paused_at,
  }

  var memory = copy @memory
  memory.remember(PastStroke {
    stroke: @stroke,
    pull: @plan.pull,
    lead_ms: @struck_at.map(struck => struck - @pulled_at - @creep_ms),
    swing_ms: now - @pulled_at,
    spare_energy: @spare_energy,
  })

  self = Ringer.before(@stroke.next(), memory, now)
  blow
}

inline fn height(bell: Bell, top: Int) -> Int { top * bell.angle - half_turn }

inline fn has_stopped_rising(bell: Bell, top: Int) -> Bool {
  top * bell.angle > 0 and top * bell.speed < stopped_speed
}

fn spare_energy(bell: Bell) -> Int { times(bell.speed, bell.speed) / 2 - cosine(bell.angle) - one }

// Brings the bell to rest just past the balance, where it leans on the rope. A rising bell can be
// checked hard. One that's too far over is drawn back slowly, since only its weight can stop it.
inline fn holding_force(bell: Bell, top: Int) -> Int {
  above = height(bell, top)
  wanted_speed = if above < pause_height {
    2 * (pause_height - above)
  } else {
    (pause_height - above) >> 1
  }

  (above - tail_weight + 8 * (top * bell.speed - wanted_speed)).clamp(0, one)
}
