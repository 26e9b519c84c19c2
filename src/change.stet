// Changes, and the place notation that they're written in, such as x14x14,12.
import ./score { max_bells, min_bells }
import ./symbols

// How many places a method uses. The bells in any later ones stay there.
pub type Stage = Int where min_bells <= it <= max_bells

// The first place of each pair that swaps, counted from 0.
pub type Change { pairs: List<Int> }

pub type BadNotation =
  | missing_change
  | second_comma
  | not_places(Text)
  | past_stage(Text)
  | not_rising(Text)
  | unpaired(Text)

BadNotation is Shown {
  fn text(self) -> Text {
    match self {
      :missing_change => "a dot or a comma needs a change on each side"
      :second_comma => "place notation has one comma at most"
      :not_places(change) => "\"{change}\" isn't a change"
      :past_stage(change) => "the change \"{change}\" has a place beyond the method's stage"
      :not_rising(change) => "the places in the change \"{change}\" aren't in rising order"
      :unpaired(change) => "the change \"{change}\" leaves a place unpaired"
    }
  }
}

const crosses = ascii_set("xX-")

pub fn Change.apply(self, round: [Int]) -> List<Int> {
  var next = copy round
  for place in @pairs { next.swap(place, place + 1) }
  next
}

pub fn parse(notation: Str, stage: Stage) -> List<Change> fails BadNotation {
  (left, some(right)) = notation.cut(',') else return parse_side(notation, stage)
  if right.has(',') { fail :second_comma }
  there_and_back(parse_side(left, stage)) + there_and_back(parse_side(right, stage))
}

fn there_and_back(changes: [Change]) -> List<Change> {
  copy changes + changes[..changes.size - 1].reversed()
}

fn parse_side(side: Str, stage: Stage) -> List<Change> fails BadNotation {
  var changes = List<Change>()
  for between_dots in side.split('.') {
    if between_dots.is_empty() { fail :missing_change }
    for i, places in between_dots.split_in(crosses).list() {
      if i > 0 { changes.push(cross(stage)) }
      if not places.is_empty() { changes.push(parse_places(places, stage)) }
    }
  }

  changes
}

fn cross(stage: Stage) -> Change fails BadNotation {
  if stage % 2 == 1 { fail :unpaired("x") }
  Change { pairs: pairs_within(0, stage) }
}

// Reads the places that stay. The first and last stay too if the pairs leave them over.
fn parse_places(places: Str, stage: Stage) -> Change fails BadNotation {
  var pairs = List<Int>(), free = 0  // The places before `free` are settled.
  for symbol in places.bytes {
    place = (symbols.number_for(symbol) else fail :not_places(places)) - 1
    if place >= stage { fail :past_stage(places) }
    if place < free { fail :not_rising(places) }
    if free == 0 { free = place % 2 }
    if (place - free) % 2 == 1 { fail :unpaired(places) }
    pairs.append(pairs_within(free, place))
    free = place + 1
  }

  Change { pairs: pairs + pairs_within(free, stage) }
}

fn pairs_within(from: Int, to: Int) -> List<Int> {
  List.filled_by((to - from) / 2, i => from + 2 * i)
}
