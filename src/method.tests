test "a call replaces the end of the lead, or all of it" {
  var method = Method.new(change.parse("3,1.5.1", 5))
  expect method.lead(:bob) fails :not_in_method(:bob)
  method.add_call(:bob, change.parse("3.123", 5))
  method.add_call(:single, change.parse("5.5.5,1", 5))
  expect method.lead(:plain) == change.parse("3.1.5.1.5.1", 5)
  expect method.lead(:bob) == change.parse("3.1.5.1.3.123", 5)
  expect method.lead(:single) == change.parse("5.5.5.5.5.1", 5)
}

test "a call can't be longer than the lead" {
  var method = Method.new(change.parse("x14", 4))
  expect method.add_call(:bob, change.parse("x14x", 4)) fails :longer_than_lead(:bob)
}

test "a plain course is as many leads as it takes for one to end on the opening round" {
  expect Method.new(change.parse("x16x16x16,12", 6)).course == 5
  expect Method.new(change.parse("3,1.5.1.5.1", 5)).course == 3

  // Each of these leads passes through its opening round before it ends.
  expect Method.new(change.parse("xxxx", 2)).course == 1
  expect Method.new(change.parse("xxx", 2)).course == 2
}
