// What a ringer remembers of its last few strokes, and what it learns from them.
import ./bell { Stroke }
import ./tables { Tick, fixed, one, times }

// The gentlest pull still draws a bell off its stay, and a bell that's pulled with the hardest can
// still be checked before the other one.
const gentlest = fixed(0.2)
const hardest = fixed(0.7)

pub type Pull = Int where gentlest <= it <= hardest

// A ringer pulls off `lead_ms` before its blow is due, and pauses until then.
pub data Plan { pull: Pull, lead_ms: Int }

pub data PastStroke {
  stroke: Stroke,
  pull: Pull,
  lead_ms: Int?,      // from pulling off a still bell to the strike, or none if there wasn't one
  swing_ms: Int,      // from pulling off to stopping at the other top
  spare_energy: Int,  // how much more the rising bell had than it needed to reach the balance
}

// The newest stroke is first.
pub type Memory { tick: Tick, allowed_ms: Int, recent: [PastStroke?; 4] }

// The ringer aims to finish each swing within `allowed_ms`.
pub fn Memory.new(tick: Tick, allowed_ms: Int) -> Memory {
  Memory { tick, allowed_ms, recent: [none, none, none, none] }
}

pub fn Memory.remember(edit self, past: PastStroke) {
  claim identical(self, Memory {
    ..old self,
    recent: [past, old @recent[0], old @recent[1], old @recent[2]],
  })

  @recent = [past, @recent[0], @recent[1], @recent[2]]
}

// Whether this is `earlier` with one more stroke of this kind and pull, in place of its oldest.
pub spec fn Memory.follows(self, earlier: Memory, stroke: Stroke, pull: Int) -> Bool {
  [some(newest), a, b, c] = @recent else return false
  newest.stroke == stroke
    and newest.pull == pull
    and [a, b, c] == [earlier.recent[0], earlier.recent[1], earlier.recent[2]]
    and (@tick, @allowed_ms) == (earlier.tick, earlier.allowed_ms)
}

// Four strokes leave no trace of any before them.
pub proof fn older_strokes_are_forgotten(a: Memory, b: Memory, last: [PastStroke; 4]) {
  require a.tick == b.tick and a.allowed_ms == b.allowed_ms
  claim identical(a.after(last), b.after(last))
}

fn Memory.after(self, strokes: [PastStroke; 4]) -> Memory {
  var later = copy self
  for past in strokes { later.remember(past) }
  later
}

// A ringer that has yet to ring a stroke goes by these rules of thumb.
const first_pull = fixed(0.4)
const first_lead = fixed(4.5)

// The bell should arrive with this much energy in hand, for the ringer to check.
const wanted_spare_energy = fixed(0.1)

// A bell that's paused past the balance takes this much of a pull just to stay there.
const holding_pull = fixed(0.06)

// Each remembered stroke of the same kind suggests a pull and a lead, and the plan is their mean.
// The kinds differ because the rope's tail is lifted on a handstroke, and falls on a backstroke.
pub fn Memory.plan(self, stroke: Stroke) -> Plan {
  claim never allocates

  pull = @mean(stroke, past => @better_pull(past)) else first_pull
  lead_ms = @mean(stroke, past => @lead_with(pull, past)) else first_lead / @tick
  Plan { pull, lead_ms }
}

fn Memory.mean(self, stroke: Stroke, suggest: fn(PastStroke) -> Int?) -> Int? {
  var total = 0, count = 0
  for slot in @recent {
    if slot is some(past) and past.stroke == stroke and suggest(past) is some(suggestion) {
      total += suggestion
      count += 1
    }
  }

  if count == 0 { none } else { (total + count / 2) / count }
}

// Returns the least pull that would have got the bell both over the balance and there in time. A
// light bell has time in hand, so the first decides. For a heavy one, it's the second.
fn Memory.better_pull(self, past: PastStroke) -> Pull {
  for_height = past.pull + times(wanted_spare_energy - past.spare_energy, fixed(1.25))
  lateness = (past.swing_ms - @allowed_ms) * @tick
  for_time = past.pull + times(times(past.pull - holding_pull, lateness), fixed(0.6))
  max(for_height, for_time).clamp(gentlest, hardest)
}

// Returns the lead that a past stroke would have had with another pull.
fn Memory.lead_with(self, pull: Pull, past: PastStroke) -> Int? {
  (try past.lead_ms) + delay_ms(past.pull, pull, @tick)
}

// Returns how much later a bell strikes with one pull in place of another. It leaves the balance
// exponentially, so that's the logarithm of a ratio, which is near 2(a - b)/(a + b).
pub fn delay_ms(usual_pull: Int, pull: Int, tick: Tick) -> Int {
  (a, b) = (usual_pull - holding_pull, pull - holding_pull)
  2 * (a - b) * one / ((a + b) * tick)
}
