import ./helpers { score_of, weights_line }
import ./rows

test "a score has weights in kilograms, then rounds, and may have comments" {
  parsed = parse("# Three bells\r\n\nweights 0.01 4.5\t20000 # heavy\n123\n  2 1 3\n231")
  expect parsed.weights == [10, 4500, 20_000_000]
  expect parsed.rounds == [[1, 2, 3], [2, 1, 3], [2, 3, 1]]
}

test "bells above 9 are symbols or numbers" {
  parsed = parse("weights{" 1".repeat(16)}\n1234567890ETabcd\n1 2 3 4 5 6 7 8 9 10 E 12 A 14 15 16")
  in_order = List.filled_by(16, i => i + 1)
  expect parsed.rounds == [in_order, in_order]
}

test "a weight is refused if it's out of range or finer than a gram" {
  word = each("0", "-1", "0.009", "20000.001", "1.0005", "1kg", "1,5", "99999999999999999999")
  expect parse("weights 1 {word}\n12") fails :bad_line(1, :bad_weight(_))
}

test "a mistake comes with its line" {
  expect parse("\n123") fails :bad_line(2, :no_weights)
  expect parse("weights 1\n1") fails :bad_line(1, :bell_count(1))
  expect parse("weights{" 1".repeat(17)}") fails :bad_line(1, :bell_count(17))
  expect parse("weights 1 2\n1é") fails :bad_line(2, :not_a_bell("é"))
  expect parse("weights 1 2\n12\nweights 1 2") fails :bad_line(3, :not_a_bell("weights"))
  expect parse("weights 1 2\n12\n\n13") fails :bad_line(4, :bad_round(:unknown(3)))
  expect parse("weights 1 2 3\n123\n231") fails :bad_line(3, :bad_round(:jump(_)))
}

test "a score needs a round" {
  expect parse(each("", "# nothing", "weights 1 2")) fails :no_rounds
}

test "damaged text is read or refused, without a panic" (position: u8, damage: Text) {
  text = "weights 4.5 6 8 # kg\n123\n2 1 3\n"
  at = Int(position) % text.size
  _ = parse("{text[..at]}{damage}{text[at + 1..]}") catch _ { return }
}

type Spelling = symbols | small_symbols | spaced_symbols | numbers

// What may follow a round. The comments look like rounds, and `lines` is how many lines it ends.
table Ending     | text: Str    | lines: Int {
  newline        | "\n"         | 1
  return_first   | "\r\n"       | 1
  indent         | " \t\n  "    | 1
  comment        | "#12 # 21\n" | 1
  blank_line     | "\n \r\n"    | 2
  comment_line   | "\n# 2 1\n"  | 2
  bare_return    | "\r"         | 1
  comment_return | " # 21\r"    | 1
  two_returns    | "\r\r\n"     | 2
  return_last    | "\n\r"       | 2
}

type Line { change: u16, spelling: Spelling, ending: Ending }

// This doesn't use `symbols`, so that a slip there shows.
fn symbol_for(bell: Int) -> Text {
  if bell < 10 { "{bell}" } else { ["0", "E", "T", "A", "B", "C", "D"][bell - 10] }
}

fn spelled(round: [Int], spelling: Spelling) -> Text {
  match spelling {
    :symbols => round.map(bell => symbol_for(bell)).join("")
    :small_symbols => spelled(round, :symbols).lower_ascii()
    :spaced_symbols => round.map(bell => symbol_for(bell)).join(" \t")
    :numbers => round.map(bell => "{bell}").join(" ")
  }
}

// Writes a round for each of `lines`, but doesn't end the last.
fn written(weights: Weights, rounds: [List<Int>], lines: [Line]) -> Text {
  var text = weights_line(weights)
  for i, line in lines {
    text.add("{line.ending.text}{spelled(rounds[i], line.spelling)}")
  }

  text
}

type Lines = List<Line> where not it.is_empty()

// The first round is a change away from the bells' own order, and many rounds repeat the last.
fn rounds_for(weights: Weights, lines: Lines) -> List<List<Int>> {
  copy score_of(weights, lines.map(line => line.change)).rounds[1..]
}

test "a score is read as it was written, however it's laid out" (
  weights: Weights,
  lines: Lines,
  last: Ending?,
) {
  rounds = rounds_for(weights, lines)
  parsed = parse("{written(weights, rounds, lines)}{last?.text else ""}")
  expect parsed.weights == weights and parsed.rounds == rounds
}

table LineEnding | text: Str {
  lf             | "\n"
  cr             | "\r"
  cr_lf          | "\r\n"
}

// Every kind of line, of which some are mistakes in some places.
table SampleLine | text: Str {
  blank          | ""
  comment        | "# 12"
  gap            | "handstroke gap"
  method         | "method m 2 x # dodging"
  round          | "12"
  changed        | "2 1 #"
  repeat         | "repeat 2"
  ring           | "ring m"
}

// Returns the score written out, or the mistake with its line.
fn meaning(text: Str) -> Text {
  rows.write(parse(text)) catch e { "{e}" }
}

test "a score means the same whichever endings its lines have" (
  lines: [(LineEnding, SampleLine)],
  last: LineEnding?,
) {
  var mixed = "weights 1 2", plain = "weights 1 2"
  for (ending, line) in lines {
    // An empty line can't come between a CR and an LF, since those two make one ending.
    if mixed.ends_with("\r") and ending is :lf { mixed.add(" ") }
    mixed.add("{ending.text}{line.text}")
    plain.add("\n{line.text}")
  }

  expect meaning("{mixed}{last?.text else ""}") == meaning(plain)
}

type Slip = left_out | doubled | extra | jumped

test "a slip in any round is refused on its own line, and never skipped or put right" (
  weights: Weights,
  lines: Lines,
  slip: Slip,
  position: (u8, u8),
) {
  var rounds = rounds_for(weights, lines)
  (at, place) = (Int(position.0) % rounds.size, Int(position.1) % weights.size)
  next = (place + 1) % weights.size
  match slip {
    :left_out => _ = rounds[at].remove(place)
    :doubled => rounds[at][place] = rounds[at][next]
    :extra => rounds[at].insert(place, rounds[at][next])
    :jumped => {
      // A jump needs a round before it, and two places to cross.
      if at == 0 or weights.size == 2 { return }
      rounds[at] = rounds[at - 1]
      rounds[at].swap(place % (weights.size - 2), place % (weights.size - 2) + 2)
    }
  }

  line_number = 1 + lines[..at + 1].sum(line => line.ending.lines)
  expect parse(written(weights, rounds, lines)) fails :bad_line(number, :bad_round(_))
    and number == line_number
}

test "repeat rings the round before some more times" {
  expect rows.write(parse("weights 1 2\n12\nrepeat 1\n21\n repeat 02 # more\nrepeat 1\n12"))
    == "weights 1 2\n12\n12\n21\n21\n21\n21\n12\n"
}

test "repeat needs a round before it, and one whole number from 1" {
  expect parse("repeat 1") fails :bad_line(1, :no_weights)
  expect parse("weights 1 2\nrepeat 1") fails :bad_line(2, :bad_touch(:no_round_before))
  expect parse("weights 1 2\n12\nrepeat {each("", "1 2")}") fails :bad_line(3, :malformed(:repeat))
  expect parse(
    "weights 1 2\n12\nrepeat {each("0", "-1", "+1", "1.0", "1,000", "E")}"
  ) fails :bad_line(3, :bad_count(_))
}

test "repeat can't take a score past 100,000 rounds, though typed rounds can" {
  expect parse("weights 1 2\n12\nrepeat 99999\n21").rounds.size == 100_001
  past = each("100000", "99998\n21\nrepeat 1", "9223372036854775807", "99999999999999999999999")
  expect parse("weights 1 2\n12\nrepeat {past}") fails :bad_line(_, :bad_touch(:too_long))
}

test "a method adds no rounds, and may have either call and any name" {
  calls = each("", "bob 14", "single 1234", "bob 14 single 1234")
  name = each("a", "bob", "method", "1234", "é")
  expect rows.write(parse("weights 1 2 3 4\nmethod {name} 4 x14 {calls}\n1234\nmethod A 2 x"))
    == "weights 1 2 3 4\n1234\n"
}

// The line is a score's fourth.
fn parse_on_six(line: Str) -> Score {
  parse("weights 1 2 3 4 5 6\nmethod plain 6 x16x16x16,12 bob 14\n123456\n{line}")
}

test "a malformed method is refused" {
  calls = "m 6 x16 {each("bob", "14", "Bob 14", "bob 14 bob 14", "single 14 bob 14", "bob 14 x")}"
  expect parse_on_six("method {each("", "m", "m 6", calls)}") fails :bad_line(
    4,
    :malformed(:method),
  )
}

test "a method with a mistake is refused, even if it's never rung" {
  expect parse("method m 2 x\nweights 1 2") fails :bad_line(1, :no_weights)
  expect parse("weights 1 2\nmethod m 2 x") fails :no_rounds
  expect parse_on_six("method plain 4 x") fails :bad_line(4, :name_taken("plain"))
  expect parse_on_six("method m {each("0", "1", "7", "+4", "six")} x") fails :bad_line(
    4,
    :bad_stage(_),
  )
  expect parse_on_six("method m 4 x16") fails :bad_line(4, :bad_notation(:past_stage("16")))
  expect parse_on_six("method m 4 x14 bob 13") fails :bad_line(4, :bad_notation(:unpaired("13")))
  expect parse_on_six("method m 4 x14 single x14,12") fails :bad_line(
    4,
    :bad_call(:longer_than_lead(:single)),
  )
}

const typed_course: Str = embed "../examples/plain-bob.txt"

test "a plain course is the one that the example types out" {
  expect parse(typed_course) == parse("""
    weights 4 5 6 8 11 15
    method plain 6 x16x16x16,12
    123456
    repeat 7
    ring plain
    repeat 2
    """)
}

test "a ring needs a round and a method above it, and a calling that the method can ring" {
  expect parse("weights 1 2\nmethod m 2 x\nring m") fails :bad_line(3, :bad_touch(:no_round_before))
  expect parse_on_six("ring m\nmethod m 2 x") fails :bad_line(4, :no_method("m"))
  expect parse_on_six("ring Plain") fails :bad_line(4, :no_method("Plain"))
  expect parse_on_six(each("ring", "ring plain p 1 1")) fails :bad_line(4, :malformed(:ring))
  expect parse_on_six("ring plain {each("3", "px", "P", "pé")}") fails :bad_line(4, :bad_calling(_))
  expect parse_on_six("ring plain pbs") fails :bad_line(4, :bad_call(:not_in_method(:single)))
  expect parse_on_six("ring plain p {each("0", "-1", "b")}") fails :bad_line(4, :bad_count(_))
}

// The rounds that these lines give three bells, after the first. A lead of `hunt` is four changes.
fn rung_on_three(lines: Str) -> Text {
  score = parse("weights 1 2 3\nmethod hunt 3 3.1.3.1\n123\n{lines}")
  score.rounds[1..].map(round => spelled(round, :symbols)).join(" ")
}

test rung_on_three {
  // Only a line's last lead ends early.
  "ring hunt p 2"                        => "213 231 321 312 132 123"
  "ring hunt ppp"                        => "213 231 321 312 132 123 213 231 321 312 132 123"
  "ring hunt pp 2"                       => "213 231 321 312 132 123 213 231 321 312 132 123 213 231 321 312"

  // A plain course goes on until a lead ends where it began, and its last lead may end early too.
  "ring hunt"                            => "213 231 321 312 132 123 213 231 321 312 132 123"
  "213\nring hunt"                       => "213 123 132 312 321 231 213 123 132 312 321 231 213"
  "132\nring hunt"                       => "132 312 321 231 213 123 132 312 321 231 213 123"

  // It ends the first time that it gets there, and the next line carries on.
  "method dodge 2 xxxx\nring dodge\n132" => "213 123 132"
}

test "a ring can't take a score past 100,000 rounds, but may end early just in time" {
  expect parse_on_six("repeat 99939\nring plain").rounds.size == 100_000
  expect parse_on_six("repeat 99940\nring plain") fails :bad_line(5, :bad_touch(:too_long))
  expect parse_on_six("repeat 99997\nmethod m 2 xxxx\nring m").rounds.size == 100_000
  expect parse_on_six("ring plain pb 99999999999999999999") fails :bad_line(
    4,
    :bad_touch(:too_long),
  )
}

test "a handstroke gap may come anywhere between the weights and the first round" {
  line = each("handstroke gap", " handstroke \t gap\r", "handstroke gap# as in most towers")
  opening = each("{line}\nmethod m 2 x", "method m 2 x\n\n{line}\n# 21")
  expect rows.write(parse("weights 1 2\n{opening}\n12\nrepeat 1\nring m"))
    == "weights 1 2\nhandstroke gap\n12\n12\n21\n12\n"
}

test "a handstroke gap in a comment or a method's name asks for nothing" {
  score = parse("weights 1 2\n# handstroke gap\nmethod handstroke 2 x\n12\nring handstroke")
  expect not score.has_handstroke_gap
}

test "a handstroke gap is refused anywhere else or a second time, and isn't a round" {
  expect parse("handstroke gap\nweights 1 2\n12") fails :bad_line(1, :no_weights)
  expect parse("weights 1 2\n12\nhandstroke gap\n21") fails :bad_line(3, :late_gap)
  between = each("", "method m 2 x", "12")
  expect parse("weights 1 2\nhandstroke gap\n{between}\nhandstroke gap") fails :bad_line(
    4,
    :second_gap,
  )
  expect parse("weights 1 2\nhandstroke gap") fails :no_rounds
  expect parse("weights 1 2\nhandstroke gap\nrepeat 1") fails :bad_line(
    3,
    :bad_touch(:no_round_before),
  )
}

test "a handstroke gap is refused with a word missing, different or added" {
  rest = each("", "# gap", "Gap", "gaps", "2", "gap 2", "gap gap", "long gap")
  expect parse("weights 1 2\nhandstroke {rest}\n12") fails :bad_line(2, :malformed(:handstroke))
  line = each("gap", "Handstroke gap", "backstroke gap", "handstrokegap", "no handstroke gap")
  expect parse("weights 1 2\n{line}\n12") fails :bad_line(2, :not_a_bell(_))
}
