// Says whether a score's touch is true, which is when it rings every order about equally often.
part truth_proofs

import ./score { Score }
import ./symbols

pub data Verdict { changes: Int, comes_round: Bool, falseness: Falseness? }

// A false touch's most frequent round, and where the touch has it, counted from the score's first.
pub data Falseness { round: List<Int>, numbers: List<Int> }

pub fn check(score: Score) -> Verdict {
  require not score.rounds.is_empty()
  spec bounds = touch_bounds(score.rounds)
  spec rung = score.rounds[bounds.0..bounds.1]
  claim result.changes == rung.size
  claim result.comes_round == (score.rounds.last() == score.rounds.first())
  claim (result.falseness is none) == is_even(rung, moving_bells(score))

  // The round that's given for a false touch is just where it's said to be, and none is commoner.
  claim if result.falseness is some(Falseness { round, numbers }) {
    (every number: Int {
      numbers.has(number) == (bounds.0 < number <= bounds.1 and score.rounds[number - 1] == round)
    }) and every other in rung { rung.count_of(other) <= rung.count_of(round) }
  }

  prove every round in score.rounds {
    every bell in score.rounds[0] { round.count_of(bell) == 1 }
  } by {
    each_is_once(score, round)
  }

  (start, end) = touch_bounds(score.rounds)
  touch = score.rounds[start..end]
  Verdict {
    changes: touch.size,
    comes_round: score.rounds[score.rounds.size - 1] == score.rounds[0],
    falseness: if is_true(touch, moving_bells(score)) { none } else { most_frequent(touch, start) },
  }
}

pub fn Verdict.report(self) -> Text {
  truth = if @falseness is some(Falseness { round, numbers }) {
    "no, {symbols.spell(round)} is in rounds {numbers.map(number => "{number}").join(" ")}"
  } else {
    "yes"
  }

  "changes: {@changes}\ncomes round: {if @comes_round { "yes" } else { "no" }}\ntrue: {truth}\n"
}

// The touch runs from the first round that differs from the one before it to the last that does.
fn touch_bounds(rounds: [List<Int>]) -> (Int, Int) {
  require not rounds.is_empty()
  claim 1 <= result.0 <= result.1 <= rounds.size
  claim every i in 1..rounds.size {
    if rounds[i] != rounds[i - 1] { result.0 <= i < result.1 }
  }

  claim if result.0 < result.1 {
    rounds[result.0] != rounds[result.0 - 1] and rounds[result.1 - 1] != rounds[result.1 - 2]
  }

  var start = 1, end = rounds.size
  while start < end and rounds[start] == rounds[start - 1] { start += 1 }
  while start < end and rounds[end - 1] == rounds[end - 2] { end -= 1 }
  (start, end)
}

fn moving_bells(score: Score) -> List<Int> {
  require not score.rounds.is_empty()
  claim every bell in result { score.rounds[0].has(bell) and result.count_of(bell) == 1 }
  claim every place, bell in score.rounds[0] {
    result.has(bell) == any round in score.rounds { round[place] != bell }
  }

  first = score.rounds[0]
  proof each_is_once(score, first)
  var moving = List<Int>()
  for place, bell in first {
    invariant every each in moving { first[..place].has(each) and moving.count_of(each) == 1 }

    prove not moving.has(bell)
    if score.rounds.any(round => round[place] != bell) { moving.push(bell) }
  }

  moving
}

// Any list of bells, whether it's ever rung or not.
spec data Order { bells: List<Int> }

// How many of the rounds have the order's bells in that order, leaving the others aside.
spec fn times_rung(touch: [List<Int>], order: Order) -> Int {
  touch.count(round => round.filter(bell => order.bells.has(bell)) == order.bells)
}

// Whether the counts of all possible orders of these bells differ by at most one.
spec fn is_even(touch: [List<Int>], bells: [Int]) -> Bool {
  every a: Order, b: Order {
    if is_permutation(a.bells, bells) and is_permutation(b.bells, bells) {
      times_rung(touch, a) - times_rung(touch, b) <= 1
    }
  }
}

fn is_true(touch: [List<Int>], moving: [Int]) -> Bool {
  proved require every bell in moving {
    moving.count_of(bell) == 1 and every round in touch { round.count_of(bell) == 1 }
  }

  claim result == is_even(touch, moving)

  orders = touch.map(round => round.filter(bell => moving.has(bell)))
  counts = tally(orders)
  proof counts_decide(touch, moving, orders, counts)

  // Sixteen bells have far too many orders to list, but those that weren't rung all count 0.
  if counts.size < order_count(moving.size) { return counts.all((_, count) => count <= 1) }
  fewest = counts.values().min() else panic("there's always an order")
  counts.all((_, count) => count - fewest <= 1)
}

fn order_count(bells: Int) -> Int {
  claim result == factorial(bells)

  if bells <= 0 { 1 } else { bells * order_count(bells - 1) }
}

fn tally(orders: [List<Int>]) -> Map<List<Int>, Int> {
  claim every order in orders { result.has(order) }
  claim every order, count in result { orders.has(order) and count == orders.count_of(order) }

  var counts = Map<List<Int>, Int>()
  for order in orders { counts.increment(order) }
  counts
}

// The earliest round wins a tie. The score has `skipped` rounds before its touch.
fn most_frequent(touch: [List<Int>], skipped: Int) -> Falseness {
  claim every other in touch { touch.count_of(other) <= touch.count_of(result.round) }
  claim every number: Int {
    result.numbers.has(number)
      == (0 < number - skipped <= touch.size and touch[number - skipped - 1] == result.round)
  }

  counts = tally(touch)
  round = touch.max_by(each => counts[each]) else panic("a false touch has rounds")
  var numbers = List<Int>()
  for i, each in touch {
    if each == round { numbers.push(skipped + i + 1) }
  }

  Falseness { round, numbers }
}
