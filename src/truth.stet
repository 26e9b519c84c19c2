// Says whether a score's touch is true, which is when it rings every order about equally often.
import ./score { Score }
import ./symbols

pub data Verdict { changes: Int, comes_round: Bool, falseness: Falseness? }

// A false touch's most frequent round, and where the touch has it, counted from the score's first.
pub data Falseness { round: List<Int>, numbers: List<Int> }

pub fn check(score: Score) -> Verdict {
  require not score.rounds.is_empty()

  (start, end) = touch_bounds(score.rounds)
  touch = score.rounds[start..end]
  Verdict {
    changes: touch.size,
    comes_round: score.rounds[score.rounds.size - 1] == score.rounds[0],
    falseness: if is_true(touch, moving_bells(score)) { none } else { most_frequent(touch, start) },
  }
}

pub fn Verdict.report(self) -> Text {
  truth = if @falseness is some(Falseness { round, numbers }) {
    "no, {symbols.spell(round)} is in rounds {numbers.map(number => "{number}").join(" ")}"
  } else {
    "yes"
  }

  "changes: {@changes}\ncomes round: {if @comes_round { "yes" } else { "no" }}\ntrue: {truth}\n"
}

// The touch runs from the first round that differs from the one before it to the last that does.
fn touch_bounds(rounds: [List<Int>]) -> (Int, Int) {
  var start = 1, end = rounds.size
  while start < end and rounds[start] == rounds[start - 1] { start += 1 }
  while start < end and rounds[end - 1] == rounds[end - 2] { end -= 1 }
  (start, end)
}

fn moving_bells(score: Score) -> List<Int> {
  first = score.rounds[0]
  first.filter(bell => score.rounds.any(round => round.find(bell) != first.find(bell)))
}

fn is_true(touch: [List<Int>], moving: [Int]) -> Bool {
  counts = tally(touch.map(round => round.filter(bell => moving.has(bell))))

  // Sixteen bells have far too many orders to list, but those that weren't rung all count 0.
  if counts.size < order_count(moving.size) { return counts.all((_, count) => count <= 1) }
  fewest = counts.values().min() else panic("there's always an order")
  counts.all((_, count) => count - fewest <= 1)
}

fn order_count(bells: Int) -> Int {
  if bells <= 0 { 1 } else { bells * order_count(bells - 1) }
}

fn tally(orders: [List<Int>]) -> Map<List<Int>, Int> {
  var counts = Map<List<Int>, Int>()
  for order in orders { counts.increment(order) }
  counts
}

// The earliest round wins a tie. The score has `skipped` rounds before its touch.
fn most_frequent(touch: [List<Int>], skipped: Int) -> Falseness {
  counts = tally(touch)
  round = touch.max_by(each => counts[each]) else panic("a false touch has rounds")
  var numbers = List<Int>()
  for i, each in touch {
    if each == round { numbers.push(skipped + i + 1) }
  }

  Falseness { round, numbers }
}
