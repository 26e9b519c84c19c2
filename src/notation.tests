test "a score has weights in kilograms, then rounds, and may have comments" {
  parsed = parse("# Three bells\r\n\nweights 0.01 4.5\t20000 # heavy\n123\n  2 1 3\n231")
  expect parsed.weights == [10, 4500, 20_000_000]
  expect parsed.rounds == [[1, 2, 3], [2, 1, 3], [2, 3, 1]]
}

test "bells above 9 are symbols or numbers" {
  parsed = parse("weights{" 1".repeat(16)}\n1234567890ETabcd\n1 2 3 4 5 6 7 8 9 10 E 12 A 14 15 16")
  in_order = List.filled_by(16, i => i + 1)
  expect parsed.rounds == [in_order, in_order]
}

test "a weight is refused if it's out of range or finer than a gram" {
  word = each("0", "-1", "0.009", "20000.001", "1.0005", "1kg", "1,5", "99999999999999999999")
  expect parse("weights 1 {word}\n12") fails :bad_line(1, :bad_weight(_))
}

test "a mistake comes with its line" {
  expect parse("\n123") fails :bad_line(2, :no_weights)
  expect parse("weights 1\n1") fails :bad_line(1, :bell_count(1))
  expect parse("weights{" 1".repeat(17)}") fails :bad_line(1, :bell_count(17))
  expect parse("weights 1 2\n1é") fails :bad_line(2, :not_a_bell("é"))
  expect parse("weights 1 2\n12\nweights 1 2") fails :bad_line(3, :not_a_bell("weights"))
  expect parse("weights 1 2\n12\n\n13") fails :bad_line(4, :bad_round(:unknown(3)))
  expect parse("weights 1 2 3\n123\n231") fails :bad_line(3, :bad_round(:jump(_)))
}

test "a score needs a round" {
  expect parse(each("", "# nothing", "weights 1 2")) fails :no_rounds
}

test "damaged text is read or refused, without a panic" (position: u8, damage: Text) {
  text = "weights 4.5 6 8 # kg\n123\n2 1 3\n"
  at = Int(position) % text.size
  _ = parse("{text[..at]}{damage}{text[at + 1..]}") catch _ { return }
}
