import ./helpers { quarter_peal, score_of }
import ./notation

// Takes rounds with spaces between them, and gives the report's answers with bars between them.
fn answers(rounds: Str) -> Text {
  weights = " 1".repeat(rounds.cut(' ').0.size)
  report = check(notation.parse("weights{weights}\n{rounds.replace(" ", "\n")}")).report()
  report.lines().map(line => line.cut_text(": ").1 else "").join(" | ")
}

test answers {
  "21"                                  => "0 | yes | yes"
  "123 123 123"                         => "0 | yes | yes"
  "12 12 21 21"                         => "1 | no | yes"

  // Rounds that are repeated count within the touch, but not before or after it.
  "123 123 213 231 231 213 123 123"     => "5 | yes | no, 213 is in rounds 3 6"
  "12 12 21 12 12 12 21 12 12"          => "6 | yes | no, 12 is in rounds 4 5 6 8"

  // An order may come twice once every other has come once.
  "123 213 231 321 312 132 123 213"     => "7 | no | yes"
  "123 213 231 321 312 132 312"         => "6 | no | no, 312 is in rounds 5 7"

  // A bell that never moves is left aside, wherever it stands.
  "1234 1324 1234 1324 1234 1324"       => "5 | no | yes"
  "12345 21345 21354 12354 12345 21345" => "5 | no | no, 21345 is in rounds 2 6"

  // One that moves only as the touch opens isn't.
  "1234 2134 2143 2134 2143"            => "4 | no | no, 2134 is in rounds 2 4"

  "1234567890et 1234567890te 1234567890te 2134567890te" =>
    "3 | no | no, 1234567890TE is in rounds 2 3"
}

fn all_orders(bells: [Int]) -> List<List<Int>> {
  if bells.is_empty() { return [[]] }
  bells.flat_map(
    first => all_orders(bells.filter(bell => bell != first)).map(rest => [first] + rest)
  )
}

// Follows the rules word for word, and lists every order.
fn model(rounds: [List<Int>]) -> Verdict {
  numbers = List.filled_by(rounds.size, i => i + 1)
  differing = numbers.filter(n => n > 1 and rounds[n - 1] != rounds[n - 2])
  touch =
    numbers.filter(n => differing.any(other => other <= n) and differing.any(other => other >= n))
  var moving = List<Int>()
  for n in differing {
    for place, bell in rounds[n - 1] {
      if rounds[n - 2][place] != bell { moving.push_unique(bell) }
    }
  }

  rung = touch.map(n => rounds[n - 1].filter(bell => moving.has(bell)))
  counts = all_orders(moving).map(order => rung.count(each => each == order))
  var falseness: Falseness? = none
  if counts.any(a => counts.any(b => a - b > 1)) {
    for n in touch {
      same = touch.filter(other => rounds[other - 1] == rounds[n - 1])
      if same.size > (falseness?.numbers.size else 0) {
        falseness = Falseness { round: rounds[n - 1], numbers: same }
      }
    }
  }

  Verdict { changes: touch.size, comes_round: rounds.first() == rounds.last(), falseness }
}

test "every score of up to eight changes on three bells gets the model's verdict" {
  for length in 0..=8 {
    for code in 0..3.pow(length) {
      score = score_of([10, 10, 10], List.filled_by(length, i => u16(code / 3.pow(i) % 3)))
      expect check(score) == model(score.rounds)
    }
  }
}

type Bells = Int where 2 <= it <= 5
type Changes = List<u16> where it.size <= 12

test "a generated touch that's rung a few times over gets the model's verdict" (
  bells: Bells,
  part: Changes,
  times: Bells,
) {
  score = score_of(List.filled(bells, 10), List.filled(times - 1, part).flat_map(each => each))
  expect check(score) == model(score.rounds)
}

test "the example is a true quarter peal" {
  expect check(notation.parse(quarter_peal))
    == Verdict { changes: 1260, comes_round: true, falseness: none }
}
