test "at the quota, a new queue is refused and an old one still opens" {
  var state = State {}
  for number in 0..10_000 { state.apply(:open("disk{number}", 8)) }
  expect state.apply(:open("another", 8)) fails :too_many_queues
  state.apply(:open("disk0", 8))
  expect state.queues.size == 10_000
}

test "a removed queue doesn't count toward the quota, even if its token is kept" {
  var state = State {}
  for number in 0..10_000 { state.apply(:open("disk{number}", 8)) }
  if each(false, true) { state.apply(:takeover("disk0")) }
  state.apply(:removal("disk0"))
  state.apply(:open("another", 8))
  expect state.apply(:open("disk0", 8)) fails :too_many_queues
}
