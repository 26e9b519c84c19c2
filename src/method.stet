// A method is the changes of one lead, and the calls that may alter how that lead ends.
import ./change { Change }

pub table Call | letter: Char {
  plain        | 'p'
  bob          | 'b'
  single       | 's'
}

pub type Method { leads: Map<Call, List<Change>> }

pub type BadCall = longer_than_lead(Call) | not_in_method(Call)

BadCall is Shown {
  fn text(self) -> Text {
    match self {
      :longer_than_lead(call) => "the {call.name} is longer than the lead"
      :not_in_method(call) => "this method has no {call.name}"
    }
  }
}

pub fn Method.new(take plain: List<Change>) -> Method {
  Method { leads: Map.of_pairs([(Call.plain, plain)]) }
}

// The call's changes take the place of as many at the end of the plain lead.
pub fn Method.add_call(edit self, call: Call, changes: [Change]) fails BadCall {
  plain = @lead(:plain)
  if changes.size > plain.size { fail :longer_than_lead(call) }
  @leads[call] = plain[..plain.size - changes.size] + changes
}

pub fn Method.lead(self, call: Call) -> [Change] fails BadCall {
  @leads.get(call) else fail :not_in_method(call)
}
