// The symbols that ringers write for bells and places 1 to 16.

const symbols = "1234567890ETABCD"

// A letter may be in either case.
pub fn number_for(symbol: u8) -> Int? { (try symbols.find(symbol.upper_ascii())) + 1 }

pub fn spell(round: [Int]) -> Text {
  var text = ""
  for bell in round { text.add(symbols[bell - 1..bell]) }
  text
}

expect spell([2, 1, 9, 10, 11, 12, 13, 16]) == "2190ETAD"
