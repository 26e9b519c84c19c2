import ./helpers { score_of }
import ./notation { parse }
import ./score { Weights }

test "a score is written with capital symbols, and weights without trailing zeros" {
  weights = "0.010 4.50 8.0 10 100.000 20000 1.001 1 1 1 1"
  expect write(parse("weights {weights} # kg\n\n1234567890e\n2 1 3 4 5 6 7 8 9 11 10"))
    == "weights 0.01 4.5 8 10 100 20000 1.001 1 1 1 1\n1234567890E\n213456789E0\n"
}

test "a score that's written out reads back the same" (
  weights: Weights,
  changes: [u16],
  has_handstroke_gap: Bool,
) {
  original = score_of(weights, changes, has_handstroke_gap)
  expect parse(write(original)) == original
}
