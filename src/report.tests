import ./helpers { FewWeights, score_of }
import ./notation
import ./tables { one }
import ./tower { Strike }

fn two_bells() -> Score { notation.parse("weights 0.1 40\n12\n21\n21\n") }

// A ringing of `two_bells`, made up by hand from each bell's errors.
fn ringing_with(light: [Int?; 3], heavy: [Int?; 3]) -> Ringing {
  blows = [made_up([1000, 1300, 1500], light), made_up([1100, 1200, 1400], heavy)]
  Ringing { gap: 100, blows: copy blows, strikes: [] }
}

fn made_up(dues: [Int; 3], errors: [Int?; 3]) -> List<Blow> {
  List.filled_by(3, i => Blow {
    stroke: Stroke.all[i % 2],
    due: dues[i],
    struck: errors[i].map(error => dues[i] + error),
    pull: one / (2 + i),
    pause: 10 * (i + 1),
  })
}

test "the summary has each bell's last pulls, mean pauses and errors" {
  expect summary(two_bells(), ringing_with([-9, 2, 0], [1, 1, 2])) == """
    3 rounds on 2 bells, with 100 ms between blows

                  pull at  pull at    pause to  pause to  pause to    mean  worst
    bell  weight     hand     back  go earlier      stay  go later   error  error
       1  0.1 kg  0.092 N  0.123 N           -     30 ms     20 ms  3.7 ms   9 ms
       2   40 kg   36.8 N   49.0 N       20 ms     30 ms         -  1.3 ms   2 ms

    """
}

test "the summary counts the strikes that were no part of a blow" {
  clean = ringing_with([0, 0, 0], [0, 0, 0])
  strike = Strike { bell: 1, time: 1000, speed: one }
  stray = Strike { ..strike, time: 1050, is_stray: true }
  expect summary(two_bells(), Ringing { ..clean, strikes: [strike, stray, stray] })
    == summary(two_bells(), clean) + "\n2 stray strikes sounded too, which the errors leave out.\n"
}

test "a round is spoiled by a silent bell, a clash or a bell out of turn" {
  expect spoiled_rounds(two_bells(), ringing_with([99, 0, 0], [0, 0, 0])) == 0
  expect spoiled_rounds(two_bells(), ringing_with([0, none, 0], [0, 0, 0])) == 1
  expect spoiled_rounds(two_bells(), ringing_with([100, 0, 0], [0, 0, 0])) == 1
  expect spoiled_rounds(two_bells(), ringing_with([0, 0, 0], [0, 150, 150])) == 2
}

data Heard { time: Int, round: Int, bell: Int }

// A listener follows the score, and ticks off a round if the strikes so far are those of the rounds
// before it, and the next ones are its own, in order and each at a moment to itself.
fn rounds_ticked_off(score: Score, ringing: Ringing) -> Int {
  var heard = List<Heard>()
  for i, blows in ringing.blows {
    for round, blow in blows {
      if blow.struck is some(time) { heard.push(Heard { time, round, bell: i + 1 }) }
    }
  }

  heard.sort_by(strike => strike.time)
  var count = 0
  for i, round in score.rounds {
    start = heard.count(strike => strike.round < i)
    next = heard[start..].first_items(round.size)
    is_right = heard[..start].all(strike => strike.round < i)
      and next.map(strike => (strike.round, strike.bell)) == round.map(bell => (i, bell))
      and next.all(strike => heard.count(other => other.time == strike.time) == 1)
    if is_right { count += 1 }
  }

  count
}

type Miss = Int where -24 <= it <= 24
type Misses = List<(u8, Miss?)> where it.size <= 4

// Blows are due 2 ms apart, so a miss may be harmless, make a clash or cross several rounds.
test "the spoiled rounds are those that a listener wouldn't tick off" (
  weights: FewWeights,
  changes: [u16; 5],
  misses: Misses,
) {
  score = score_of(weights, changes)
  var blows = List.filled_by(weights.size, i => List.filled_by(6, round => {
    due = 100 + 2 * (round * weights.size + score.place(round, i + 1))
    Blow { stroke: Stroke.all[round % 2], due, struck: due, pull: one, pause: 1 }
  }))

  for (at, miss) in misses {
    edit blow = blows[Int(at) % weights.size][Int(at) / weights.size % 6]
    blow.struck = miss.map(ms => blow.due + ms)
  }

  ringing = Ringing { gap: 2, blows, strikes: [] }
  expect spoiled_rounds(score, ringing) == 6 - rounds_ticked_off(score, ringing)
}

test "the errors have a line for each blow, and a silent one has no time" {
  var written = List<u8>()
  write_errors(two_bells(), ringing_with([-9, none, 0], [1, 1, 2]), bytes => written.extend(bytes))
  expect written.utf8_lossy() == """
    round,place,bell,stroke,pull_newtons,pause_ms,due_ms,struck_ms,error_ms
    1,1,1,hand,0.1839,10,1000,991,-9
    1,2,2,hand,73.5750,10,1100,1101,1
    2,1,2,back,49.0500,20,1200,1201,1
    2,2,1,back,0.1226,20,1300,,
    3,1,2,hand,36.7875,30,1400,1402,2
    3,2,1,hand,0.0920,30,1500,1500,0

    """
}
