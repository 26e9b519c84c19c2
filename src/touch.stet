// Adds the rounds that a score asks for without typing them.
import ./change { Change }
import ./score { Score }

// Only the rounds that are added here are held to this. Typed ones have no limit.
pub const max_rounds = 100_000

pub type Count = Int where it >= 1
pub type BadTouch = no_round_before | too_long

BadTouch is Shown {
  fn text(self) -> Text {
    match self {
      :no_round_before => "there's no round before this line to continue from"
      :too_long => "this would take the score past {max_rounds.with_commas()} rounds"
    }
  }
}

pub fn repeat(edit score: Score, times: Count) fails BadTouch {
  round = score.rounds.last() else fail :no_round_before
  for _ in 0..times { extend(edit score, round) }
}

// Rings these leads in order, `times` times over. Only the very last may end early.
pub fn ring(edit score: Score, leads: [[Change]], times: Count) fails BadTouch {
  for time in 1..=times {
    for i, lead in leads {
      ring_lead(edit score, lead, time == times and i == leads.size - 1)
    }
  }
}

fn ring_lead(edit score: Score, lead: [Change], is_last: Bool) fails BadTouch {
  for change in lead {
    round = change.apply(score.rounds.last() else fail :no_round_before)
    extend(edit score, round)
    if is_last and round == score.rounds[0] { return }
  }
}

fn extend(edit score: Score, round: [Int]) fails BadTouch {
  if score.rounds.size >= max_rounds { fail :too_long }
  score.add_round(round) catch _ { panic("a round that's worked out keeps the rules") }
}
