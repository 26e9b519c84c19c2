// Writes a score out in full for `--rows`, as text that `notation` reads back the same.
import ./score { Score, kilograms_text }
import ./symbols

pub fn write(score: Score) -> Text {
  var text = "weights"
  for grams in score.weights { text.add(" {kilograms_text(grams)}") }
  text.add("\n")
  if score.has_handstroke_gap { text.add("handstroke gap\n") }
  for round in score.rounds { text.add("{symbols.spell(round)}\n") }
  text
}
