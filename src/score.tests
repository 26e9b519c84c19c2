fn four_bells() -> Score { Score.new([1000, 2000, 3000, 4000]) }

test "a round needs every bell exactly once" {
  var score = four_bells()
  expect score.add_round([1, 2, 3]) fails :missing(4)
  expect score.add_round([]) fails :missing(1)
  expect score.add_round([1, 2, 2, 4]) fails :repeated(2)
  expect score.add_round([1, 2, 3, 4, 4]) fails :repeated(4)
  expect score.add_round([1, 2, 3, 5]) fails :unknown(5)
  expect score.add_round([0, 1, 2, 3]) fails :unknown(0)
  expect score.rounds.is_empty()
}

test "the first round may be any order, and a bell then moves one place at most" {
  var score = four_bells()
  score.add_round([4, 3, 2, 1])
  score.add_round([4, 3, 2, 1])
  score.add_round([3, 4, 1, 2])
  expect score.add_round([4, 1, 3, 2]) fails :jump(Jump { bell: 3, from: 1, to: 3 })

  // The last place and the first aren't neighbors.
  expect score.add_round([2, 4, 1, 3]) fails :jump(Jump { bell: 3, from: 1, to: 4 })
  expect score.rounds.size == 3
}

test "of all the lists of four bells, just five can follow 1234" {
  var accepted = List<List<Int>>()
  for code in 0..256 {
    round = List.filled_by(4, place => ((code >> (6 - 2 * place)) & 3) + 1)
    var score = four_bells()
    score.add_round([1, 2, 3, 4])
    score.add_round(round) catch _ { continue }
    accepted.push(round)
  }

  expect accepted == [[1, 2, 3, 4], [1, 2, 4, 3], [1, 3, 2, 4], [2, 1, 3, 4], [2, 1, 4, 3]]
}
