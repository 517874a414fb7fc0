test "at the quota, a new queue is refused and an old one still opens" {
  var state = State {}
  for number in 0..10_000 { state.apply(:open("disk{number}", 8)) }
  expect state.apply(:open("another", 8)) fails :too_many_queues
  state.apply(:open("disk0", 8))
  expect state.queues.size == 10_000
}
