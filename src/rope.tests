const tick = one / 100

// Returns the tension after a steady pull on a rope whose top is held still.
fn Rope.settle(edit self, pull: Int) -> Int {
  for _ in 0..500 { _ = @step(pull, 0, tick) }
  @step(pull, 0, tick)
}

test "a steady pull reaches the wheel, along with the tail's weight" {
  pull = each(0, one / 5, one)
  var rope = Rope.new()
  expect (rope.settle(pull) - pull - tail_weight).abs() < one / 10_000
}

test "pushing on the tail only makes slack" {
  var rope = Rope.new()
  _ = rope.settle(one / 5)
  expect rope.settle(-one / 5) == 0
  expect rope.stretch < 0
}

test "a wheel that pays out faster than the tail falls isn't pushed" {
  var rope = Rope.new()
  _ = rope.settle(one / 5)
  expect rope.stretch > 0
  expect rope.step(0, 2 * one, tick) == 0
}
