import ./backend { Backend }
import ./protocol

test "at the quota, a new queue is refused and an old one still opens" {
  var state = State {}
  for number in 0..10_000 { state.apply(:open("disk{number}", 8)) }
  expect state.apply(:open("another", 8)) fails :too_many_queues
  state.apply(:open("disk0", 8))
  expect state.queues.size == 10_000
}

test "a removed queue doesn't count toward the quota, even if its token is kept" {
  var state = State {}
  for number in 0..10_000 { state.apply(:open("disk{number}", 8)) }
  if each(false, true) { state.apply(:takeover("disk0")) }
  state.apply(:removal("disk0"))
  state.apply(:open("another", 8))
  expect state.apply(:open("disk0", 8)) fails :too_many_queues
}

// Runs a backend's lines, and returns their replies.
fn State.answer(edit self, lines: [Text]) -> List<Text> {
  lines.map(line => {
    :change(change, _) = protocol.parse(line) else panic("it's a report")
    @apply(change) catch refusal { return "ERR {refusal.name}" }
    "OK"
  })
}

fn State.catch_up(edit self, edit backend: Backend) {
  while not backend.is_up_to_date() { backend.take_replies(@answer(backend.batch())) }
}

// Tries a crash after each of the backend's reports, and then each way that its work could go on.
fn expect_safe_repeats(state: State, backend: Backend, stride: u16, moves_left: Int) {
  batch = backend.batch()
  for ran in 0..=batch.size {
    var restarted = copy state, repeating = copy backend
    _ = restarted.answer(batch[..ran])
    restarted.catch_up(edit repeating)
    expect restarted.queues["ring"].chains == backend.in_flight
  }

  if moves_left == 0 { return }
  for head in 0..state.queues["ring"].size {
    var later = copy backend
    later.work_on(u16(head), stride)
    expect_safe_repeats(state, later, stride, moves_left - 1)
  }
}

test "in a small ring, repeating reports is safe for any work, whichever of them took effect" {
  (size, moves) = each((1, 8), (2, 8), (3, 6))
  (heads_in_flight, stride) = (each(0..=size), u16(each(1..=size)))
  var state = State {}, backend = Backend.new(first_index: 65_533)
  state.apply(:open("ring", size))
  for head in 0..heads_in_flight { backend.work_on(u16(head)) }
  state.catch_up(edit backend)
  expect_safe_repeats(state, backend, stride, moves)
}

test "unconfirmed pops may span 32,767 indexes, even in the largest ring" {
  (size, ran) = (each(16_384, 32_767, 32_768), each(0..=5))
  var state = State {}, backend = Backend.new(first_index: 60_000)
  state.apply(:open("ring", size))
  for (head, stride) in [(0, 1), (0, 1), (1, 16_384), (2, 16_382), (3, 1)] {
    backend.work_on(u16(head), u16(stride))
  }

  _ = state.answer(backend.batch()[..ran])
  state.catch_up(edit backend)
  expect state.queues["ring"].chains == backend.in_flight
  expect state.queues["ring"].furthest == 27_231
}
