// What each change does to the bells in their own order.
fn results(notation: Str, stage: Stage) -> Text {
  in_order = List.filled_by(stage, i => i + 1)
  parse(notation, stage).map(change => symbols.spell(change.apply(in_order))).join(" ")
}

test results {
  "x", 2            => "21"
  "x-X", 4          => "2143 2143 2143"
  "14.36.123456", 6 => "132465 213546 123456"
  "4.3.1.6", 6      => "132465 213546 132546 132546"
  "3.1.5.2", 5      => "21354 13254 21435 12435"
  "0e.tA", 16       => "1325476980EATCBD 132547698E0TACBD"
}

test "a dot is optional beside a cross" {
  expect parse(each("x.14.x.x.12", "x.14xx.12", "-14--12"), 4) == parse("x14xx12", 4)
}

test "each side of a comma is rung forward and then backward" {
  expect parse("x14x14,12", 4) == parse("x14x14x14x12", 4)
  expect parse("3,1.5.1.5.1", 5) == parse("3.1.5.1.5.1.5.1.5.1", 5)
  expect parse("x14,12.34x", 4) == parse("x14x12.34x34.12", 4)
}

test "malformed notation is refused" {
  expect parse(
    each(".", ".x", "x.", "14..12", "x..x", ",", "x,", ",x", "x.,12", "x,.12"),
    6,
  ) fails :missing_change
  expect parse(each("x,12,14", "x,,12"), 6) fails :second_comma
  expect parse(each("F", "1é", "&x", "x+2"), 16) fails :not_places(_)
  expect parse(each("7", "18", "0", "x,e"), 6) fails :past_stage(_)
  expect parse(each("41", "11", "1443"), 6) fails :not_rising(_)
  expect parse("x16x13,12", 6) fails :unpaired("13")
  expect parse(each("x", "5-"), 5) fails :unpaired("x")
}

// Swaps the places that don't stay, if they all fall into adjacent pairs.
fn swapped_around(staying: [Int], stage: Stage) -> List<Int>? {
  var round = List<Int>()
  while round.size < stage {
    place = round.size + 1
    if staying.has(place) {
      round.push(place)
    } else if place < stage and not staying.has(place + 1) {
      round.extend([place + 1, place])
    } else {
      return none
    }
  }

  round
}

test "every set of places on every stage makes the change that a plain model does" {
  set_time_limit(120s)
  for stage in 2..=16 {
    in_order = List.filled_by(stage, i => i + 1)
    for bits in 1..1 << stage {
      places = in_order.filter(place => (bits >> (place - 1)) & 1 == 1)
      expected = swapped_around(places, stage)
        else swapped_around(places + [1], stage)
        else swapped_around(places + [stage], stage)
        else swapped_around(places + [1, stage], stage)
      actual: List<Int>? = parse(symbols.spell(places), stage)[0].apply(in_order) catch _ { none }
      expect actual == expected
    }
  }
}
