// Rings a score. All of the bells advance together, and their ringers follow one beat.
import ./bell { Bell, Stroke, tick_for }
import ./ringer { Blow, Ringer }
import ./score { Score }
import ./tables { fixed }

// The time from one blow to the next, in milliseconds.
pub type Gap = Int where 1 <= it <= 60_000

// Small bells could go faster than this, but a listener couldn't follow them.
const briskest_gap = 180

// These are in a bell's own unit of time.
const brisk_stroke = fixed(7.0)   // from blow to blow, with a firm pull and hardly a pause
const settling_time = fixed(0.7)  // from being stopped at the top to being nearly still
const start_time = fixed(12.0)    // to ease the bell off its stay, and swing it to its first blow

// A clapper hit this bell. Times are in milliseconds from the start.
// A stray is one that's no part of a blow, because it came in a pause or was a stroke's second.
pub data Strike { bell: Int, time: Int, speed: Int, is_stray: Bool = false }

pub data Ringing {
  gap: Gap,
  blows: List<List<Blow>>,  // for each bell, one for each round
  strikes: List<Strike>,    // all that was heard, in order
}

// The heaviest bell sets the pace. To move a place earlier, it has one gap fewer than a round.
pub fn natural_gap(score: Score) -> Gap {
  claim result >= 180

  max(heaviest_bell_ms(score, brisk_stroke).ceil_div(score.weights.size - 1), briskest_gap)
}

// When the first blow is due. Any bell may ring it, so there has to be time for the heaviest.
fn first_due(score: Score) -> Int { heaviest_bell_ms(score, start_time) }

// Converts a time in a bell's own unit to milliseconds, rounded up. That unit is longer for a
// heavier bell, so a time that's enough for the heaviest is enough for them all.
fn heaviest_bell_ms(score: Score, time: Int) -> Int {
  time.ceil_div(tick_for(score.weights.max() else panic("a tower has bells")))
}

// The blows fall one gap apart, place after place and round after round. A handstroke gap is one
// more after each pair of rounds.
spec fn beat(score: Score, start: Int, gap: Int, round: Int, place: Int) -> Int {
  silences = if score.has_handstroke_gap { round / 2 } else { 0 }
  start + (round * score.weights.size + place + silences) * gap
}

// When a score's last blow is due.
pub spec fn last_beat(score: Score, gap: Int) -> Int {
  beat(score, first_due(score), gap, score.rounds.size - 1, score.weights.size - 1)
}

// Whether a beat of silence comes before this round. Rounds count from 0, so even ones are at hand.
spec fn follows_silence(score: Score, round: Int) -> Bool {
  score.has_handstroke_gap and round > 0 and round % 2 == 0
}

// Returns when the blow in one place of a round is due. Claims check this against `beat`, so the
// two have to stay separate.
fn due_time(score: Score, start: Int, gap: Gap, round: Size, place: Size) -> Int {
  silent_beats = if score.has_handstroke_gap { round / 2 } else { 0 }
  start + (round * score.weights.size + silent_beats + place) * gap
}

// Returns when each of a bell's blows is due.
fn due_times(score: Score, bell: Int, start: Int, gap: Gap) -> List<Int> {
  require 1 <= bell <= score.weights.size
  claim result.size == score.rounds.size

  // Each is due on the beat of the place that the score gives the bell.
  claim every i, round in score.rounds {
    every place, other in round {
      if other == bell { result[i] == beat(score, start, gap, i, place) }
    }
  }

  // No bell is asked to swing more than a gap sooner or later than it does in plain rounds.
  claim every i in 1..result.size {
    plain = score.weights.size * gap + if follows_silence(score, i) { gap } else { 0 }
    plain - gap <= result[i] - result[i - 1] <= plain + gap
  }

  List.filled_by(score.rounds.size, i => due_time(score, start, gap, i, score.place(i, bell)))
}

// Returns when the last blow is due, without ringing anything.
pub fn last_due(score: Score, gap: Gap) -> Int {
  require not score.rounds.is_empty()
  claim result == last_beat(score, gap)

  due_time(score, first_due(score), gap, score.rounds.size - 1, score.weights.size - 1)
}

// One bell, and all that belongs to it.
type Station { number: Int, bell: Bell, ringer: Ringer, dues: List<Int>, blows: List<Blow> = [] }
  claim @blows.size <= @dues.size and every i, blow in @blows { blow.due == @dues[i] }
  claim @ringer.stroke == stroke_in(@blows.size)
  claim every i, blow in @blows { blow.stroke == stroke_in(i) }

spec fn stroke_in(round: Int) -> Stroke {
  if round % 2 == 0 { :hand } else { :back }
}

fn Station.new(score: Score, number: Int, gap: Gap) -> Station {
  bell = Bell.new(score.weights[number - 1])
  dues = due_times(score, number, first_due(score), gap)
  var shortest = score.weights.size * gap
  for i in 1..dues.size { shortest = min(shortest, dues[i] - dues[i - 1]) }
  ringer = Ringer.new(bell.tick, shortest - settling_time / bell.tick)
  Station { number, bell, ringer, dues }
}

inline fn Station.is_finished(self) -> Bool { @blows.size >= @dues.size }

// The times of its blows so far, including one whose stroke isn't over.
spec fn Station.struck_times(self) -> [Int] {
  reported_times(@blows) + if @ringer.struck_at is some(time) { [time] } else { [] }
}

// Advances by the millisecond that ends at `now`, and returns the strike if there was one.
inline fn Station.step(edit self, now: Int) -> Strike? {
  require not @is_finished()
  claim (@number, @dues) == (old @number, old @dues)
  claim if @is_finished() { @ringer.struck_at is none }

  // There's a strike just when the bell reports one, which is only as its clapper reaches it.
  claim (result is not none) == (Bell.step returned some(_))
  claim if result is not none { @bell.has_clapper_landed(since: old @bell) }
  claim if result is some(strike) {
    strike.bell == @number and strike.time == now and strike.speed > 0
  }

  claim @struck_times()
    == (old self).struck_times()
      + if result is some(strike) and not strike.is_stray { [now] } else { [] }

  speed = @bell.step(@ringer.force(@bell))
  is_stray = speed is not none and not @ringer.awaits_strike()
  if @ringer.watch(@bell, speed is not none, now, @dues[@blows.size]) is some(blow) {
    @blows.push(blow)
  }

  Strike { bell: @number, time: now, speed: try speed, is_stray }
}

spec fn Ringing.due(self, bell: Int, round: Int) -> Int {
  require 1 <= bell <= @blows.size and 0 <= round < @blows[bell - 1].size

  @blows[bell - 1][round].due
}

spec fn strikes_made() -> [Strike] { Station.step.calls.filter_map(call => call.result else none) }

spec fn reported_times(blows: [Blow]) -> [Int] { blows.filter_map(blow => blow.struck) }

spec fn heard_times(strikes: [Strike], bell: Int) -> [Int] {
  strikes.filter(strike => strike.bell == bell and not strike.is_stray).map(strike => strike.time)
}

pub fn ring(score: Score, gap: Gap) -> Ringing {
  // Each bell has one blow in each round, which is due on the beat of its place.
  spec start = first_due(score)
  claim result.gap == gap and result.blows.size == score.weights.size
  claim every blows in result.blows { blows.size == score.rounds.size }
  claim every i, round in score.rounds {
    every place, bell in round { result.due(bell, i) == beat(score, start, gap, i, place) }
  }

  claim if score.rounds.last() is some(round) and round.last() is some(bell) {
    result.due(bell, score.rounds.size - 1) == last_beat(score, gap)
  }

  // So whoever follows the score finds each blow due one gap after the last, even between rounds,
  // but for the first after a handstroke gap, which is due two gaps after it.
  claim every i, round in score.rounds {
    every place in 1..round.size {
      result.due(round[place], i) == result.due(round[place - 1], i) + gap
    }
  }

  claim every i in 1..score.rounds.size {
    if score.rounds[i - 1].last() is some(last) {
      result.due(score.rounds[i][0], i)
        == result.due(last, i - 1) + if follows_silence(score, i) { 2 * gap } else { gap }
    }
  }

  // The silence comes as the bells are really pulled: before each handstroke, and never a
  // backstroke.
  claim every blows in result.blows {
    every i in 1..blows.size {
      follows_silence(score, i) == (score.has_handstroke_gap and blows[i].stroke is :hand)
    }
  }

  // Nothing is heard but what a bell's step made, and all of that is heard.
  claim result.strikes == strikes_made()

  // Apart from strays, the times that are heard from a bell are just those that its blows report.
  claim every i, blows in result.blows {
    heard_times(result.strikes, i + 1) == reported_times(blows)
  }

  // The mixer needs these.
  claim every strike in result.strikes {
    1 <= strike.bell <= score.weights.size and strike.speed > 0
  }

  claim every i in 1..result.strikes.size { result.strikes[i - 1].time <= result.strikes[i].time }

  var stations = List.filled_by(score.weights.size, i => Station.new(score, i + 1, gap))
  var strikes = List<Strike>(), now = 0
  while not stations.all(station => station.is_finished()) {
    invariant is_in_step(score, gap, stations, strikes, now) and strikes == strikes_made()

    now += 1
    for edit station in stations {
      invariant is_in_step(score, gap, stations, strikes, now) and strikes == strikes_made()

      // A bell that has rung its last blow is left standing.
      if station.is_finished() { continue }
      if station.step(now) is some(strike) { strikes.push(strike) }
    }
  }

  Ringing { gap, blows: stations.map(station => station.blows), strikes }
}

// What holds between any two steps of a ringing.
spec fn is_in_step(
  score: Score,
  gap: Gap,
  stations: [Station],
  strikes: [Strike],
  now: Int,
) -> Bool {
  stations.size == score.weights.size
    and (every i, station in stations {
      station.number == i + 1
        and station.dues == due_times(score, i + 1, first_due(score), gap)
        and station.struck_times() == heard_times(strikes, i + 1)
        and (if station.is_finished() { station.ringer.struck_at is none })
    })
    and (every strike in strikes {
      1 <= strike.bell <= stations.size and strike.speed > 0 and strike.time <= now
    })
    and (every i in 1..strikes.size { strikes[i - 1].time <= strikes[i].time })
}
