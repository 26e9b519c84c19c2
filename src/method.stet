// A method is the changes of one lead, and the calls that may alter how that lead ends.
import ./change { Change }
import ./score { max_bells }

pub table Call | letter: Char {
  plain        | 'p'
  bob          | 'b'
  single       | 's'
}

pub type Method {
  leads: Map<Call, List<Change>>,
  pub readonly course: Int,  // how many plain leads it takes for one to end where the first began
}

pub type BadCall = longer_than_lead(Call) | not_in_method(Call)

BadCall is Shown {
  fn text(self) -> Text {
    match self {
      :longer_than_lead(call) => "the {call.name} is longer than the lead"
      :not_in_method(call) => "this method has no {call.name}"
    }
  }
}

pub fn Method.new(take plain: List<Change>) -> Method {
  Method { course: leads_in_course(plain), leads: Map.of_pairs([(Call.plain, plain)]) }
}

// Changes move places, whichever bells are in them, so the answer is the same from any round.
fn leads_in_course(lead: [Change]) -> Int {
  in_order = List.filled_by(max_bells, place => place)
  var came_from = copy in_order
  for each in lead { came_from = each.apply(came_from) }

  var round = copy came_from, leads = 1
  while round != in_order {
    round = came_from.map(place => round[place])
    leads += 1
  }

  leads
}

// The call's changes take the place of as many at the end of the plain lead.
pub fn Method.add_call(edit self, call: Call, changes: [Change]) fails BadCall {
  plain = @lead(:plain)
  if changes.size > plain.size { fail :longer_than_lead(call) }
  @leads[call] = plain[..plain.size - changes.size] + changes
}

pub fn Method.lead(self, call: Call) -> [Change] fails BadCall {
  @leads.get(call) else fail :not_in_method(call)
}
