fn empty() -> Memory { Memory.new(one / 200, allowed_ms: 1500) }

// A handstroke that leaves nothing to improve.
const good = PastStroke {
  stroke: :hand,
  pull: fixed(0.3),
  lead_ms: 1000,
  swing_ms: 1500,
  spare_energy: wanted_spare_energy,
}

fn plan_after(strokes: [PastStroke]) -> Plan {
  var memory = empty()
  for past in strokes { memory.remember(past) }
  memory.plan(:hand)
}

test "a good stroke is repeated" {
  expect plan_after([good]) == Plan { pull: good.pull, lead_ms: 1000 }
}

test "a bell that fell short or was slow is pulled harder, and so later" {
  poor = each(PastStroke { ..good, spare_energy: -one / 50 }, PastStroke { ..good, swing_ms: 1600 })
  plan = plan_after([poor])
  expect plan.pull > good.pull and plan.lead_ms < 1000
}

test "a bell is only pulled more gently if it had both energy and time to spare" {
  expect plan_after([PastStroke { ..good, spare_energy: one / 5 }]).pull == good.pull
  expect plan_after([PastStroke { ..good, swing_ms: 1400 }]).pull == good.pull
  expect plan_after([PastStroke { ..good, spare_energy: one / 5, swing_ms: 1400 }]).pull < good.pull
}

test "the lead is the mean of those that were heard" {
  expect plan_after([good, PastStroke { ..good, lead_ms: 1020 }]).lead_ms == 1010
  expect plan_after([good, PastStroke { ..good, lead_ms: none }]).lead_ms == 1000
}

test "a handstroke is planned from handstrokes, and only from those among the last four strokes" {
  back = PastStroke { ..good, stroke: :back, lead_ms: 5 }
  expect plan_after([good, back, back, back]) == plan_after([good])
  expect plan_after([good, back, back, back, back]) == plan_after([])
}
