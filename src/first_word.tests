import ./notation { parse }

table Piece    | text: Str {
  weights      | "weights"
  weight       | "weight"
  letter       | "s"
  hash         | "#"
  space        | " "
  tab          | "\t"
  form_feed    | "\u{c}"
  vertical_tab | "\u{b}"
  line_feed    | "\n"
  bare_return  | "\r"
  mark         | "\u{feff}"
}

// Whether `parse` finds a first line of words, and takes it for the weights.
fn is_read_as_weights(text: Str) -> Bool {
  _ = parse("{text}\n?") catch e { return e is not :bad_line(_, :no_weights) }
  true
}

fn expect_first_word_as_parsed(pieces: [Piece], chunk_size: Size) {
  text = pieces.map(piece => piece.text).join("")
  var chunks = text.bytes.chunks(chunk_size)
  expect is_weights(() => copy try chunks.next()) == is_read_as_weights(text)
}

test "the first word is the one that a score is read by, wherever the chunks end" (
  before: [Piece],
  after: [Piece],
) {
  expect_first_word_as_parsed(before + [:weights] + after, each(1, 2, 5, 1000))
}

test "the first word is the one that a score is read by, in every text of four pieces" {
  for a in Piece.all {
    for b in Piece.all {
      for c in Piece.all {
        for d in Piece.all { expect_first_word_as_parsed([a, b, c, d], 2) }
      }
    }
  }
}
