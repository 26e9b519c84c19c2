// What the tests of several modules share. So that a slip in the program shows, none of it calls
// the program's own way of doing the same job.
import math { tau }
import ./ringer { Blow }
import ./score { Score, Weights }
import ./tower { Gap }

// Larger towers and longer gaps are slow to ring.
pub type FewWeights = Weights where it.size <= 4
pub type ShortGap = Gap where it <= 2000

pub const quarter_peal: Str = embed "../examples/quarter-peal.txt"

// Each number picks the pairs that swap in one change, with a bit for each.
pub fn score_of(weights: Weights, changes: [u16], has_handstroke_gap: Bool = false) -> Score {
  var score = Score.new(weights), round = List.filled_by(weights.size, i => i + 1)
  score.has_handstroke_gap = has_handstroke_gap
  score.add_round(round)
  for change in changes {
    var place = 0
    while place + 1 < round.size {
      is_swap = (change >> place) & 1 == 1
      if is_swap { round.swap(place, place + 1) }
      place += if is_swap { 2 } else { 1 }
    }

    score.add_round(round)
  }

  score
}

// A score's first line, without its ending.
pub fn weights_line(weights: Weights) -> Text {
  "weights {weights.map(grams => "{grams / 1000}.{(grams % 1000).zero_pad(3)}").join(" ")}"
}

// How late a blow was struck, which is negative if it was early.
pub fn lateness(blow: Blow) -> Int { (blow.struck else panic("the bell was silent")) - blow.due }

// Decodes audio that has no header.
pub fn decode_samples(bytes: [u8]) -> List<Int> {
  List.filled_by(bytes.size / 2, i => Int(i16.wrap(bytes.load_le16(2 * i))))
}

// How much of a pitch there is in these samples.
pub fn strength(samples: [Int], hertz: F64) -> F64 {
  var x = 0.0, y = 0.0
  for i, sample in samples {
    angle = tau * hertz * F64(i) / 48_000.0
    x += F64(sample) * angle.cos()
    y += F64(sample) * angle.sin()
  }

  x.hypot(y)
}
