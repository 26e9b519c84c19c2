import ./helpers { FewWeights, ShortGap, lateness, score_of }
import ./score { Grams, Weights }

fn plain_hunt(changes: Size) -> List<u16> {
  List.filled_by(changes, i => if i % 2 == 0 { 0x5555 } else { 0xaaaa })
}

fn worst_error(ringing: Ringing, from_round: Size, to_round: Size) -> Int {
  errors =
    ringing.blows.flat_map(blows => blows[from_round..to_round].map(blow => lateness(blow).abs()))
  errors.max() else panic("there are no blows")
}

// Judges a ringing by its strikes alone, as a listener would.
fn expect_good_ringing(score: Score) {
  ringing = ring(score, natural_gap(score))
  strikes = ringing.strikes
  expect strikes.map(strike => strike.bell) == score.rounds.flat_map(round => round)
  for i in 1..strikes.size {
    gaps = if score.has_handstroke_gap and i % (2 * score.weights.size) == 0 { 2 } else { 1 }
    unevenness = (strikes[i].time - strikes[i - 1].time - gaps * ringing.gap).abs()
    expect unevenness <= if i > 8 * score.weights.size { 5 } else { ringing.gap / 5 }
  }
}

const eight_bells: Weights = [
  200_000, 220_000, 250_000, 290_000, 350_000, 400_000, 550_000, 750_000,
]

test "blows are due one gap apart, in the order asked for" {
  score = score_of([10, 20, 30], plain_hunt(2))
  expect score.rounds == [[1, 2, 3], [2, 1, 3], [2, 3, 1]]
  expect due_times(score, 1, 1000, 10) == [1000, 1040, 1080]
  expect due_times(score, 2, 1000, 10) == [1010, 1030, 1060]
  expect due_times(score, 3, 1000, 10) == [1020, 1050, 1070]
}

test "a handstroke gap puts one more gap before rounds 3 and 5, and none before the first" {
  score = score_of([10, 20, 30], plain_hunt(4), has_handstroke_gap: true)
  expect score.rounds == [[1, 2, 3], [2, 1, 3], [2, 3, 1], [3, 2, 1], [3, 1, 2]]
  expect due_times(score, 1, 1000, 10) == [1000, 1040, 1090, 1120, 1150]
  expect due_times(score, 2, 1000, 10) == [1010, 1030, 1070, 1110, 1160]
  expect due_times(score, 3, 1000, 10) == [1020, 1050, 1080, 1100, 1140]
}

test "any tower rings any changes in order, and evenly" (weights: Weights, changes: [u16; 11]) {
  set_time_limit(120s)
  expect_good_ringing(score_of(weights, changes))
}

test "any tower rings any changes in order, and evenly, with a handstroke gap" (
  weights: Weights,
  changes: [u16; 11],
) {
  set_time_limit(120s)
  expect_good_ringing(score_of(weights, changes, has_handstroke_gap: true))
}

// Twelve changes of one kind, which is three times as many as a ringer remembers.
type Passage = plain | hunting | dodging(u16) | mixed([u16; 12])

fn changes_in(passage: Passage) -> List<u16> {
  match passage {
    :plain => List.filled(12, 0)
    :hunting => plain_hunt(12)
    :dodging(change) => List.filled(12, change)
    :mixed(changes) => copy changes[..]
  }
}

type SmallTower = Weights where it.size <= 6

test "the ringing stays even from one kind of passage to the next" (
  weights: SmallTower,
  passages: [Passage; 4],
  has_handstroke_gap: Bool,
) {
  set_time_limit(120s)
  changes = passages.flat_map(passage => changes_in(passage))
  expect_good_ringing(score_of(weights, changes, has_handstroke_gap))
}

const extreme_towers: List<Weights> = [
  [10, 10],
  [20_000_000, 10],
  List.filled(16, 10),
  List.filled(16, 20_000_000),
  List.filled_by(16, i => 20_000_000 >> i),
]

test "the most extreme towers ring in order, and evenly" {
  set_time_limit(120s)
  weights = each(extreme_towers)
  expect_good_ringing(score_of(weights, plain_hunt(2 * weights.size + 8), each(false, true)))
}

// By then a ringer remembers nothing but plain rounds, and has eased its pull as far as it will.
test "the first changes after a long stretch of plain rounds are even, at either stroke" {
  set_time_limit(120s)
  weights = each(extreme_towers + [eight_bells, [4000, 6000, 9000]])
  plain = changes_in(:plain)
  changes = List.filled(each(60, 61), u16(0)) + plain_hunt(2 * weights.size) + plain
  expect_good_ringing(score_of(weights, changes, each(false, true)))
}

test "the first blow is a handstroke that's due within 6 seconds, and the strokes alternate" {
  score = score_of(each(extreme_towers), plain_hunt(2), each(false, true))
  ringing = ring(score, natural_gap(score))
  expect 0 < ringing.blows[0][0].due <= 6000
  expect ringing.blows.all(blows => blows.map(blow => blow.stroke) == [:hand, :back, :hand])
}

test "the striking gets better as the ringers learn" {
  score = score_of(eight_bells, List.filled(19, 0))
  ringing = ring(score, natural_gap(score))
  expect worst_error(ringing, 0, 4) == 14
  expect worst_error(ringing, 16, 20) <= 2
}

test "at any pace, the blows that are reported are the strikes that were heard" (
  weights: FewWeights,
  changes: [u16; 7],
  gap: ShortGap,
  has_handstroke_gap: Bool,
) {
  set_time_limit(120s)
  ringing = ring(score_of(weights, changes, has_handstroke_gap), gap)
  for i, blows in ringing.blows {
    heard = ringing.strikes.filter(strike => strike.bell == i + 1)
    expect blows.size == 8
    expect blows.map(blow => blow.due + lateness(blow)) == heard.map(strike => strike.time)
  }
}

// `ring` is proved to report every strike but a stray, so what's left to test is that the bells
// make no strays and miss no blows.
fn expect_one_strike_for_each_blow(score: Score, gap: Gap) {
  ringing = ring(score, gap)
  expect ringing.strikes.all(strike => not strike.is_stray)
  expect ringing.strikes.size == score.weights.size * score.rounds.size
}

test "a tower of any size that's hurried still strikes once for each blow" (
  weights: Weights,
  passages: [Passage; 2],
  haste: u8,
  has_handstroke_gap: Bool,
) {
  set_time_limit(120s)
  score = score_of(weights, passages.flat_map(passage => changes_in(passage)), has_handstroke_gap)
  expect_one_strike_for_each_blow(score, 1 + natural_gap(score) * haste / 256)
}

test "the most extreme towers strike once for each blow, however far they fall behind" {
  set_time_limit(120s)
  score = score_of(each(extreme_towers), plain_hunt(40), each(false, true))
  expect_one_strike_for_each_blow(score, each(1, natural_gap(score) / 2))
}

test "a bell that's held up for minutes is silent until it's pulled" {
  set_time_limit(120s)
  score = score_of([10, 5000, 20_000_000], plain_hunt(5), each(false, true))
  expect_one_strike_for_each_blow(score, 60_000)
}

// No score is known to make a stray, so this bell is left to swing while its ringer pauses.
test "a strike in a pause is sounded, and marked as a stray" {
  var station = Station.new(score_of([5000, 5000], []), 1, 1000), before = copy station.bell
  while station.bell.step(fixed(0.4) * Int(station.bell.angle < -2 * tables.one)) is none {
    before = station.bell
  }

  station.bell = before
  strike = station.step(1) else panic("the clapper was about to strike")
  expect strike.is_stray and station.ringer.struck_at is none
}
