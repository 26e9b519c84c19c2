// Adds the rounds that a score asks for without typing them.
import ./change { Change }
import ./score { Score }

// Only the rounds that are added here are held to this. Typed ones have no limit.
pub const max_rounds = 100_000

pub type Count = Int where it >= 1
pub type BadTouch = no_round_before | too_long

BadTouch is Shown {
  fn text(self) -> Text {
    match self {
      :no_round_before => "there's no round before this line to continue from"
      :too_long => "this would take the score past {max_rounds.with_commas()} rounds"
    }
  }
}

// Whether the rounds are left as they were, and any more that follow them are within the limit.
pub spec fn is_continued(before: [List<Int>], after: [List<Int>]) -> Bool {
  before.is_prefix_of(after) and (after.size == before.size or after.size <= max_rounds)
}

pub spec fn is_repeated(before: [List<Int>], times: Int, after: [List<Int>]) -> Bool {
  is_continued(before, after)
    and after.size == before.size + times
    and every i in before.size..after.size { before.last() == after[i] }
}

pub fn repeat(edit score: Score, times: Count) fails BadTouch {
  claim succeeds == (0 < (old score).rounds.size <= max_rounds - times)
  claim if succeeds { is_repeated((old score).rounds, times, score.rounds) }
  claim score.weights == (old score).weights

  round = score.rounds.last() else fail :no_round_before
  for done in 0..times {
    invariant is_repeated((old score).rounds, done, score.rounds) and score.rounds.last() == round

    extend(edit score, round)
  }
}

// Rings these leads in order, `times` times over. Only the very last may end early.
pub fn ring(edit score: Score, leads: [[Change]], times: Count) fails BadTouch {
  claim is_continued((old score).rounds, score.rounds)
  claim score.weights == (old score).weights

  for time in 1..=times {
    for i, lead in leads {
      ring_lead(edit score, lead, time == times and i == leads.size - 1)
    }
  }
}

fn ring_lead(edit score: Score, lead: [Change], is_last: Bool) fails BadTouch {
  claim is_continued((old score).rounds, score.rounds)
  claim score.weights == (old score).weights

  for change in lead {
    round = change.apply(score.rounds.last() else fail :no_round_before)
    extend(edit score, round)
    if is_last and round == score.rounds[0] { return }
  }
}

fn extend(edit score: Score, round: [Int]) fails BadTouch {
  if score.rounds.size >= max_rounds { fail :too_long }
  score.add_round(round) catch _ { panic("a round that's worked out keeps the rules") }
}
