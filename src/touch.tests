// Compares generated scores with a slow model, which follows the rules word for word.
import ./helpers { score_of }
import ./notation
import ./rows

// Each number picks a change, with a bit for each pair that swaps.
type Changes = List<u8> where 1 <= it.size <= 5
type Calling = List<Letter> where 1 <= it.size <= 3
type Times = Int where 1 <= it <= 3
type Bells = Int where 2 <= it <= 7
type Letter = p | b | s
type Line = typed(u8) | repeat(Times) | course(Bool) | called(Bool, Calling, Times)
type Lines = List<Line> where it.size <= 6
type Model { stage: Bells, lead: Changes, bob: Changes, single: Changes }

fn changed(round: [Int], stage: Int, bits: u8) -> List<Int> {
  order = score_of(List.filled(stage, 1000), [u16(bits)]).rounds[1]
  order.map(bell => round[bell - 1]) + round[stage..]
}

fn place_notation(changes: [u8], stage: Int) -> Text {
  in_order = List.filled_by(stage, i => i + 1)
  changes
    .map(bits => {
      staying = in_order.filter(place => changed(in_order, stage, bits)[place - 1] == place)
      if staying.is_empty() { "x" } else { staying.map(place => "{place}").join("") }
    })
    .join(".")
}

fn Model.call(self, letter: Letter) -> [u8] {
  match letter {
    :p => @lead[..0]
    :b => @bob.first_items(@lead.size)
    :s => @single.first_items(@lead.size)
  }
}

fn Model.line(self, name: Bool) -> Text {
  "method {name} {@stage} {place_notation(@lead, @stage)} bob {place_notation(@call(:b), @stage)} "
    + "single {place_notation(@call(:s), @stage)}\n"
}

// Returns the rounds of a whole lead.
fn Model.rounds(self, letter: Letter, from: [Int]) -> List<List<Int>> {
  var changes: List<u8> = copy @lead[..@lead.size - @call(letter).size] + @call(letter)
  var rounds = List<List<Int>>(), round = copy from
  for bits in changes {
    round = changed(round, @stage, bits)
    rounds.push(round)
  }

  rounds
}

// Adds each lead in full, and then cuts the last one short.
fn Model.ring(self, edit rounds: List<List<Int>>, calling: [Letter]?) {
  start = rounds[rounds.size - 1]
  if calling is some(letters) {
    for letter in letters { rounds.append(@rounds(letter, rounds[rounds.size - 1])) }
  } else {
    loop {
      rounds.append(@rounds(:p, rounds[rounds.size - 1]))
      if rounds.last() == start { break }
    }
  }

  last_lead = rounds.size - @lead.size
  if rounds[last_lead..].find(rounds[0]) is some(at) { rounds.truncate(last_lead + at + 1) }
}

test "any mixture of lines gives the model's rounds, and so does the score that's written out" (
  models: (Model, Model),
  has_cover: Bool,
  has_handstroke_gap: Bool,
  opening: u8,
  lines: Lines,
) {
  bells = max(models.0.stage, models.1.stage) + if has_cover { 1 } else { 0 }
  var rounds: List<List<Int>> = [changed(List.filled_by(bells, i => i + 1), bells, opening)]
  var text = "weights{" 1".repeat(bells)}\n{models.0.line(false)}"
  if has_handstroke_gap { text.add("handstroke gap\n") }
  text.add("{rounds[0].map(bell => "{bell}").join("")}\n{models.1.line(true)}")
  for line in lines {
    last = rounds[rounds.size - 1]
    match line {
      :typed(bits) => {
        rounds.push(changed(last, bells, bits))
        text.add("{changed(last, bells, bits).map(bell => "{bell}").join(" ")}\n")
      }
      :repeat(times) => {
        rounds.grow_by(times, last)
        text.add("repeat {times}\n")
      }
      :course(name) => {
        (if name { models.1 } else { models.0 }).ring(edit rounds, none)
        text.add("ring {name}\n")
      }
      :called(name, calling, times) => {
        letters = List.filled(times, calling).flat_map(each => each)
        (if name { models.1 } else { models.0 }).ring(edit rounds, letters[..])
        text.add("ring {name} {calling.map(letter => letter.name).join("")} {times}\n")
      }
    }
  }

  score = notation.parse(text)
  expect score.rounds == rounds and score.has_handstroke_gap == has_handstroke_gap
  expect notation.parse(rows.write(score)) == score
}
