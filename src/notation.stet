// Reads a score from text such as this:
//
//   weights 4.5 6 8 11.25   # in kilograms, from bell 1
//   handstroke gap
//   1234
//   2 1 4 3
//   repeat 2
//   method plain 4 x14x14,12 bob 14
//   ring plain pb 3
part notation_proofs

import ./change { Change, Stage }
import ./method { Call, Method }
import ./score { Grams, Kilograms, Score, Weights }
import ./symbols
import ./touch { Count }

type Methods = Map<Text, Method>

pub type BadScore = bad_line(Int, Mistake) | no_rounds

pub type Mistake =
  | no_weights
  | bad_weight(Text)
  | bell_count(Int)
  | not_a_bell(Text)
  | bad_round(score.BadRound)
  | malformed(Keyword)
  | bad_count(Text)
  | bad_stage(Text)
  | bad_notation(change.BadNotation)
  | bad_call(method.BadCall)
  | name_taken(Text)
  | no_method(Text)
  | bad_calling(Text)
  | bad_touch(touch.BadTouch)
  | late_gap
  | second_gap

// What begins a line that isn't a typed round.
pub table Keyword | operands: Str {
  method          | "NAME STAGE NOTATION [bob NOTATION] [single NOTATION]"
  ring            | "NAME [CALLING [TIMES]]"
  repeat          | "N"
  handstroke      | "gap"
}

BadScore is Shown {
  fn text(self) -> Text {
    match self {
      :bad_line(number, mistake) => "line {number}: {mistake}"
      :no_rounds => "there are no rounds to ring"
    }
  }
}

Mistake is Shown {
  fn text(self) -> Text {
    match self {
      :no_weights => "expected the weights first, as in \"weights 4.5 6 8\""
      :bad_weight(word) => "\"{word}\" isn't a weight from 0.01 to 20000 kg, in whole grams"
      :bell_count(count) =>
        "a tower has {score.min_bells} to {score.max_bells} bells, and this one has {count}"
      :not_a_bell(word) => "\"{word}\" isn't a bell"
      :bad_round(reason) => "{reason}"
      :malformed(keyword) => "expected \"{keyword.name} {keyword.operands}\""
      :bad_count(word) => "\"{word}\" isn't a whole number from 1"
      :bad_stage(word) => "\"{word}\" isn't a stage from 2 to the number of bells"
      :bad_notation(reason) => "{reason}"
      :bad_call(reason) => "{reason}"
      :name_taken(name) => "there's already a method called \"{name}\""
      :no_method(name) => "there's no method called \"{name}\" above this line"
      :bad_calling(word) => "\"{word}\" isn't a calling, which has p, b or s for each lead"
      :bad_touch(reason) => "{reason}"
      :late_gap => "\"handstroke gap\" has to come before the first round"
      :second_gap => "there's already a handstroke gap"
    }
  }
}

pub fn parse(text: Str) -> Score fails BadScore {
  claim if succeeds { not result.rounds.is_empty() }

  // The first line with words is the weights, and each one after it adds its own rounds, in order.
  spec worded = with_words(lines_in(text))
  claim if succeeds { is_built_by(result.weights, result.rounds, worded) }

  // It has a handstroke gap exactly when one of its lines asks for it.
  claim if succeeds {
    result.has_handstroke_gap == lines_in(text).any(line => asks_for_gap(line))
  }

  // If the rounds are all typed, there's one for each line. None is dropped, repeated or moved.
  claim if succeeds and are_typed(worded) { is_read_from(result, worded) }

  // Such a text is never refused if its lines spell out a score that keeps the rules.
  claim every score: Score {
    if is_read_from(score, worded) and not score.rounds.is_empty() { succeeds }
  }

  var parsed: Score? = none, methods = Methods()
  lines = lines_in(text)
  for index, line in lines {
    invariant has_read(parsed, lines, index)
    invariant has_gap(parsed) == lines[..index].any(each => asks_for_gap(each))

    words = words_in(line)
    if words.is_empty() { continue }
    spec before = parsed
    proof good_line_comes_next(parsed, lines, index)
    add_line(edit parsed, edit methods, words) catch mistake { fail :bad_line(index + 1, mistake) }
    proof line_is_added(before, parsed, lines, index)
  }

  prove has_read(parsed, lines, lines.size) and with_words(lines[..lines.size]) == worded
  whole = parsed else fail :no_rounds
  if whole.rounds.is_empty() { fail :no_rounds }
  whole
}

// A line ends at LF, CR LF or a bare CR. `lines` knows the first two, and drops a byte order mark.
fn lines_in(text: Str) -> List<Str> {
  // No line runs on past an ending, so neither does a comment.
  claim every line in result { not line.has('\n') and not line.has('\r') }

  text.lines().flat_map(line => line.split('\r').list())
}

pub fn words_in(line: Str) -> List<Str> { line.cut('#').0.words().list() }

fn add_line(edit parsed: Score?, edit methods: Methods, words: [Str]) fails Mistake {
  require not words.is_empty()
  claim if succeeds { is_step(words, old parsed, parsed) }
  claim every score: Score {
    if is_next_line(score, old parsed, words) { succeeds }
  }

  // Only `handstroke gap` gives a score the gap, and no line takes it away.
  claim if succeeds {
    has_gap(parsed) == (has_gap(old parsed) or words is ["handstroke", "gap"])
  }

  // It's accepted just once, between the weights and the first round, and with just those words.
  claim if words[0] == "handstroke" {
    succeeds
      == (words is [_, "gap"]
        and old parsed is some(before)
        and before.rounds.is_empty()
        and not before.has_handstroke_gap)
  }

  if edit parsed is some(so_far) {
    match Keyword.from_name(words[0]) {
      none => add_typed(edit so_far, words)
      some(:method) => add_method(edit methods, words[1..], so_far.weights.size)
      some(:ring) => add_ring(edit so_far, methods, words[1..])
      some(:repeat) => add_repeat(edit so_far, words[1..])
      some(:handstroke) => add_handstroke_gap(edit so_far, words[1..])
    }
  } else {
    parsed = Score.new(parse_weights(words))
  }
}

fn add_typed(edit so_far: Score, words: [Str]) fails Mistake {
  round = parse_round(words)
  so_far.add_round(round) catch reason { fail :bad_round(reason) }
}

fn add_method(edit methods: Methods, operands: [Str], bell_count: Int) fails Mistake {
  [name, stage_word, lead, ..] = operands else fail :malformed(:method)
  if methods.has(name) { fail :name_taken(name) }
  stage = parse_stage(stage_word, bell_count) else fail :bad_stage(stage_word)
  var defined = Method.new(parse_changes(lead, stage)), rest = operands[3..]
  for call in [Call.bob, :single] {
    if rest is [word, notation, ..] and word == call.name {
      changes = parse_changes(notation, stage)
      defined.add_call(call, changes) catch reason { fail :bad_call(reason) }
      rest = rest[2..]
    }
  }

  if not rest.is_empty() { fail :malformed(:method) }
  methods[name] = defined
}

fn parse_stage(word: Str, bell_count: Int) -> Stage? {
  number = try word.parse_digits(10)
  if number <= bell_count { Stage.of(number) } else { none }
}

fn parse_changes(word: Str, stage: Stage) -> List<Change> fails Mistake {
  change.parse(word, stage) catch reason { fail :bad_notation(reason) }
}

fn add_ring(edit so_far: Score, methods: Methods, operands: [Str]) fails Mistake {
  [name, ..] = operands else fail :malformed(:ring)
  rung = methods.get(name) else fail :no_method(name)
  (calling, times): (Str, Count) = match operands[1..] {
    [] => ("p", rung.course)
    [letters] => (letters, 1)
    [letters, word] => (letters, parse_count(word))
    else => fail :malformed(:ring)
  }

  var leads = List<[Change]>()
  for letter in calling.chars {
    call = Call.all.first_where(each => each.letter == letter) else fail :bad_calling(calling)
    leads.push(rung.lead(call) catch reason { fail :bad_call(reason) })
  }

  touch.ring(edit so_far, leads, times) catch reason { fail :bad_touch(reason) }
}

fn add_repeat(edit so_far: Score, operands: [Str]) fails Mistake {
  [word] = operands else fail :malformed(:repeat)
  times = parse_count(word)
  touch.repeat(edit so_far, times) catch reason { fail :bad_touch(reason) }
}

fn add_handstroke_gap(edit so_far: Score, operands: [Str]) fails Mistake {
  ["gap"] = operands else fail :malformed(:handstroke)
  if so_far.has_handstroke_gap { fail :second_gap }
  if not so_far.rounds.is_empty() { fail :late_gap }
  so_far.has_handstroke_gap = true
}

// A number that's too large to hold is still a count, and is refused for the rounds that it adds.
fn parse_count(word: Str) -> Count fails Mistake {
  number = word.parse_size_clamped() else fail :bad_count(word)
  Count.of(number) else fail :bad_count(word)
}

fn parse_weights(words: [Str]) -> Weights fails Mistake {
  ["weights", ..] = words else fail :no_weights
  var weights = List<Grams>()
  for word in words[1..] {
    kilograms = Kilograms.read(word) else fail :bad_weight(word)
    weights.push(Grams.of(kilograms.units) else fail :bad_weight(word))
  }

  Weights.of(weights) else fail :bell_count(words.size - 1)
}

// A round is either one word with a symbol for each bell, or a word for each bell.
fn parse_round(words: [Str]) -> List<Int> fails Mistake {
  if words is [word] {
    return word.char_list().map(symbol => parse_bell("{symbol}"))
  }

  words.map(word => parse_bell(word))
}

fn parse_bell(word: Str) -> Int fails Mistake {
  if word.size == 1 and symbols.number_for(word[0]) is some(bell) { return bell }
  word.to_int() else fail :not_a_bell(word)
}
