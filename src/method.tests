test "a call replaces the end of the lead, or all of it" {
  var method = Method.new(change.parse("3,1.5.1", 5))
  expect method.lead(:bob) fails :not_in_method(:bob)
  method.add_call(:bob, change.parse("3.123", 5))
  method.add_call(:single, change.parse("5.5.5,1", 5))
  expect method.lead(:plain) == change.parse("3.1.5.1.5.1", 5)
  expect method.lead(:bob) == change.parse("3.1.5.1.3.123", 5)
  expect method.lead(:single) == change.parse("5.5.5.5.5.1", 5)
}

test "a call can't be longer than the lead" {
  var method = Method.new(change.parse("x14", 4))
  expect method.add_call(:bob, change.parse("x14x", 4)) fails :longer_than_lead(:bob)
}
