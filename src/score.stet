// What the tower is asked to ring: the bells' weights, the order wanted for each round, and whether
// to leave a gap before each handstroke.

must not panic

pub const min_bells = 2
pub const max_bells = 16  // Ringers' notation has a symbol for each of these.

// The physics is steady over this range, which is 10 g to 20 tonnes.
pub type Grams = Int where 10 <= it <= 20_000_000
pub type Kilograms = Decimal(3)
pub type Weights = List<Grams> where min_bells <= it.size <= max_bells

pub fn kilograms_text(weight: Grams) -> Text {
  Kilograms.units(weight).text().without_trailing_zeros()
}

// Bells are numbered from 1, and so are the places in a Jump.
pub type BadRound = unknown(Int) | repeated(Int) | missing(Int) | jump(Jump)
pub data Jump { bell: Int, from: Int, to: Int }

BadRound is Shown {
  fn text(self) -> Text {
    match self {
      :unknown(bell) => "there's no bell {bell} in this tower"
      :repeated(bell) => "bell {bell} is in the round more than once"
      :missing(bell) => "bell {bell} is missing from the round"
      :jump(Jump { bell, from, to }) =>
        "bell {bell} can't move from place {from} to place {to} in one change"
    }
  }
}

// Each round lists the bells' numbers in the order that they should strike.
pub type Score {
  pub readonly weights: Weights,
  pub readonly rounds: List<List<Int>>,
  pub has_handstroke_gap: Bool = false,  // a beat of silence before rounds 3, 5, 7 and so on
}
  claim every round in @rounds { has_each_bell_once(round, @weights.size) }
  claim every round in @rounds { round.size == @weights.size }
  claim every i in 1..@rounds.size { is_change(@rounds[i - 1], @rounds[i]) }

spec fn has_each_bell_once(round: [Int], bell_count: Int) -> Bool {
  (every bell in round { 1 <= bell <= bell_count })
    and (every bell in 1..=bell_count { round.count(each => each == bell) == 1 })
}

// Whether no bell moves more than one place.
spec fn is_change(before: [Int], after: [Int]) -> Bool {
  every from, bell in before {
    every to, other in after {
      if other == bell { from - 1 <= to <= from + 1 }
    }
  }
}

pub fn Score.new(take weights: Weights) -> Score { Score { weights, rounds: [] } }

pub fn Score.add_round(edit self, round: [Int]) fails BadRound {
  // Every round that keeps the rules is accepted, and no other.
  claim succeeds
    == (has_each_bell_once(round, @weights.size)
      and (if (old @rounds).last() is some(last) { is_change(last, round) }))
  claim @rounds == if succeeds { old @rounds + [copy round] } else { old @rounds }
  claim @weights == old @weights

  check_bells(round, @weights.size)
  if @rounds.last() is some(last) { check_change(last, round) }
  proof has_a_place_for_each_bell(round, @weights.size)
  @rounds.push(copy round)
}

// Returns where a bell comes in a round. Both the round and the place are counted from 0.
pub fn Score.place(self, round: Size, bell: Int) -> Size {
  require round < @rounds.size and 1 <= bell <= @weights.size
  claim result < @rounds[round].size and @rounds[round][result] == bell
  claim every place, other in @rounds[round] {
    if other == bell { result == place }
  }

  prove @rounds[round].count(each => each == bell) == 1
  @rounds[round].find(bell) else panic("a round has every bell")
}

fn check_bells(round: [Int], bell_count: Size) fails BadRound {
  claim succeeds == has_each_bell_once(round, bell_count)

  for bell in round {
    if not (1 <= bell <= bell_count) { fail :unknown(bell) }
  }

  for bell in 1..bell_count + 1 {
    times = round.count(each => each == bell)
    if times == 0 { fail :missing(bell) }
    if times > 1 { fail :repeated(bell) }
  }
}

fn check_change(before: [Int], after: [Int]) fails BadRound {
  claim succeeds == is_change(before, after)

  for from, bell in before {
    for to, other in after {
      if other == bell and (to - from).abs() > 1 {
        fail :jump(Jump { bell, from: from + 1, to: to + 1 })
      }
    }
  }
}

proof fn has_a_place_for_each_bell(round: [Int], bell_count: Size) {
  require has_each_bell_once(round, bell_count)
  claim round.size == bell_count

  prove every i in 0..round.size {
    every j in i + 1..round.size { round[i] != round[j] }
  } by {
    is_not_repeated(round, round[i], i, j)
  }

  pigeonhole_in_range(round, bell => bell, 1, bell_count + 1)
  bells = range_list(1, bell_count + 1)
  prove every bell in bells { round.has(bell) } by { prove round.count(each => each == bell) == 1 }
  pigeonhole(bells, bell => bell, round)
}

proof fn is_not_repeated(round: [Int], bell: Int, first: Int, second: Int) {
  require 0 <= first < second < round.size and round.count(each => each == bell) == 1
  claim round[first] != bell or round[second] != bell
}
