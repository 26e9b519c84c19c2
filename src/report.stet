// Tells the user how the ringing went.
import unicode
import ./bell { Stroke, newtons }
import ./ringer { Blow }
import ./score { Grams, Score, kilograms_text }
import ./tower { Ringing, natural_gap }

pub fn summary(score: Score, ringing: Ringing) -> Text {
  var rows: List<List<Text>> = [
    ["", "", "pull at", "pull at", "pause to", "pause to", "pause to", "mean", "worst"],
    ["bell", "weight", "hand", "back", "go earlier", "stay", "go later", "error", "error"],
  ]
  for i, blows in ringing.blows { rows.push(bell_row(score, i + 1, blows)) }

  var text = "{score.rounds.size.with_noun("round")} on {score.weights.size} bells, "
  text.add("with {ringing.gap} ms between blows")
  if score.has_handstroke_gap { text.add(" and a handstroke gap") }
  text.add("\n\n")
  text.add(unicode.format_table(rows, List.filled(rows[0].size, unicode.Align.right)))

  spoiled = spoiled_rounds(score, ringing)
  if spoiled > 0 {
    text.add("\n{spoiled.with_noun("round")} didn't sound in the order asked for. ")
    text.add("This tower's own gap is {natural_gap(score)} ms.\n")
  }

  strays = ringing.strikes.count(strike => strike.is_stray)
  if strays > 0 {
    text.add("\n{strays.with_noun("stray strike")} sounded too, which the errors leave out.\n")
  }

  text
}

fn bell_row(score: Score, bell: Int, blows: [Blow]) -> List<Text> {
  weight = score.weights[bell - 1]
  var row: List<Text> = ["{bell}", "{kilograms_text(weight)} kg"]
  for stroke in Stroke.all { row.push(last_pull(blows, stroke, weight)) }

  for places_moved in -1..=1 {
    var pauses = List<Int>()
    for i in 1..blows.size {
      if score.place(i, bell) - score.place(i - 1, bell) == places_moved {
        pauses.push(blows[i].pause)
      }
    }

    row.push(milliseconds(mean(pauses), 0))
  }

  errors = blows.filter_map(blow => blow.error()?.abs())
  row + [milliseconds(mean(errors), 1), milliseconds(errors.max().map(worst => F64(worst)), 0)]
}

// The last pull shows what the ringer had learned by the end.
fn last_pull(blows: [Blow], stroke: Stroke, weight: Grams) -> Text {
  last = blows.last_where(blow => blow.stroke == stroke) else return "-"
  pull = newtons(last.pull, weight)
  "{pull.to_fixed(if pull < 1.0 { 3 } else { 1 })} N"
}

fn mean(values: [Int]) -> F64? {
  if values.is_empty() { none } else { F64(values.sum()) / F64(values.size) }
}

fn milliseconds(value: F64?, places: Int) -> Text {
  if value is some(ms) { "{ms.to_fixed(places)} ms" } else { "-" }
}

// Counts the rounds in which a bell was silent or out of turn.
fn spoiled_rounds(score: Score, ringing: Ringing) -> Int {
  var times = List<Int?>()
  for i, round in score.rounds {
    for bell in round { times.push(ringing.blows[bell - 1][i].struck) }
  }

  struck_in_turn(times).chunks(score.weights.size).list().count(round => round.has(false))
}

// Takes the blows' times in the order that they were due. A blow is in turn if it was heard after
// all those before it and before all those after it, since a bell may be whole rounds behind.
fn struck_in_turn(times: [Int?]) -> List<Bool> {
  var in_turn = times.map(time => time is not none)
  var latest = Int.min_value(), earliest = Int.max_value()
  for i, struck in times {
    time = struck else continue
    if time > latest { latest = time } else { in_turn[i] = false }
  }

  for i, struck in reverse times {
    time = struck else continue
    if time < earliest { earliest = time } else { in_turn[i] = false }
  }

  in_turn
}

// Writes a line of CSV for each blow, in the order that they were due.
pub fn write_errors<E>(score: Score, ringing: Ringing, add: fn([u8]) fails E) {
  add("round,place,bell,stroke,pull_newtons,pause_ms,due_ms,struck_ms,error_ms\n")
  for i, round in score.rounds {
    for place, bell in round {
      blow = ringing.blows[bell - 1][i]
      pull = newtons(blow.pull, score.weights[bell - 1]).to_fixed(4)
      add("{i + 1},{place + 1},{bell},{blow.stroke.name},{pull},{blow.pause},{blow.due},")
      add("{cell(blow.struck)},{cell(blow.error())}\n")
    }
  }
}

fn cell(value: Int?) -> Text {
  if value is some(number) { "{number}" } else { "" }
}
