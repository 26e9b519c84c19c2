// Makes scores from generated values.
import ./score { Score, Weights }

pub const quarter_peal: Str = embed "../examples/quarter-peal.txt"

// Each number picks the pairs that swap in one change, with a bit for each.
pub fn score_of(weights: Weights, changes: [u16], has_handstroke_gap: Bool = false) -> Score {
  var score = Score.new(weights), round = List.filled_by(weights.size, i => i + 1)
  score.has_handstroke_gap = has_handstroke_gap
  score.add_round(round)
  for change in changes {
    var place = 0
    while place + 1 < round.size {
      is_swap = (change >> place) & 1 == 1
      if is_swap { round.swap(place, place + 1) }
      place += if is_swap { 2 } else { 1 }
    }

    score.add_round(round)
  }

  score
}
