// A backend that repeats its reports after a crash or a disk fault, as README.md tells it to.
import random
import server/scenarios { close, set_disk_fault }
import ../backend { Backend }
import ./helpers { heal_disk, restart, send, with_server }

with scenarios

// **Examples**

test "repeated completions that had taken effect get not_in_flight, and the chains end the same" {
  ran = each(0..=5)
  reports: List<Text> = ["USED rep 0", "POP rep 2 2", "POP rep 3 3", "USED rep 2", "USED rep 1"]
  with_server(() => {
    expect send("setup", "OPEN rep 4\nPOP rep 0 0\nPOP rep 1 1") == "OK\nOK\nOK"
    expect send_reports(reports[..ran]).count(reply => reply == "OK") == ran
    restart(:kill)

    first = if ran >= 1 { "ERR not_in_flight" } else { "OK" }
    last = if ran == 5 { "ERR not_in_flight" } else { "OK" }
    expect send("again", reports.join("\n")) == "{first}\nOK\nOK\nOK\n{last}"
    expect send("again", "RECOVER rep") == "OK 1\n3 3"
  })
}

test "a backend that has sent too much to repeat gets its chains from a takeover" {
  with_server(() => {
    expect send("a", "OPEN q 2\nPOP q 0 0") == "OK\nOK"
    _ = send("a", "USED q 0\nPOP q 0 1\nPOP q 1 2\nUSED q 1\nPOP q 1 3\nUSED q 1\nPOP q 1 4")
    restart(:kill)
    expect send("b", "TAKE q") == "OK 2 1 4\n0 1\n1 4"
  })
}

// **Driving the model backend**

// Sends a backend's lines without waiting, and returns their replies.
fn send_reports(lines: [Text]) -> List<Text> {
  if lines.is_empty() { return [] }
  send("backend", lines.join("\n")).lines().map(reply => "{reply}")
}

fn catch_up(edit backend: Backend) {
  while not backend.is_up_to_date() {
    batch = backend.batch()
    replies = send_reports(batch)
    expect replies.size == batch.size
    backend.take_replies(replies)
  }
}

// Pops or completes some heads of a small ring. Half of the time, its pops skip indexes.
fn Backend.work_at_random(edit self, size: Int, edit rng: random.Rng) {
  max_stride = if rng.below(2) == 0 { 1 } else { size }
  for _ in 0..=rng.below(12) {
    @work_on(u16(rng.below(size)), stride: u16(1 + rng.below(max_stride)))
  }
}

fn Backend.report_into_trouble(edit self, edit rng: random.Rng) {
  if rng.below(2) == 0 {
    @report_into_a_crash(edit rng)
  } else {
    @report_into_a_disk_fault(edit rng)
  }
}

// The server runs some or all of a batch, and crashes before some or all of the replies arrive.
fn Backend.report_into_a_crash(edit self, edit rng: random.Rng) {
  batch = @batch()
  if batch.is_empty() { return }
  replies = send_reports(batch.first_items(1 + rng.below(2 * batch.size)))
  @take_replies(replies.first_items(rng.below(2) * rng.below(replies.size)))
  restart(:kill)
  close("backend")
}

// The disk refuses records, or can't sync them, for some stretch of a batch.
fn Backend.report_into_a_disk_fault(edit self, edit rng: random.Rng) {
  batch = @batch()
  if batch.is_empty() { return }
  from = rng.below(batch.size)
  to = from + 1 + rng.below(batch.size - from)

  var replies = send_reports(batch[..from])
  set_disk_fault(if rng.below(3) == 0 { :error } else { :full }, optional: true)
  replies.append(send_reports(batch[from..to]))
  heal_disk()
  replies.append(send_reports(batch[to..]))
  expect replies.size == batch.size
  @take_replies(replies)
}

// **What the model backend ends with**

test "a backend that reuses its heads, and repeats its unanswered reports, loses no chain" {
  with_server(() => {
    expect send("backend", "OPEN ring 2") == "OK"
    var backend = Backend.new(first_index: 0)
    backend.work_on(0)
    catch_up(edit backend)

    for head in [0, 0, 1, 1, 1, 1, 1] { backend.work_on(u16(head)) }
    _ = send_reports(backend.batch())
    restart(:kill)
    close("backend")

    catch_up(edit backend)
    expect send("reader", "RECOVER ring") == "OK 2\n0 1\n1 4"
  })
}

test "a backend that repeats its reports ends with just its own chains, whichever took effect" (
  seed: u32,
) {
  var rng = random.new(seed)
  size = 1 + rng.below(4)
  with_server(() => {
    expect send("setup", "OPEN ring {size}") == "OK"
    var backend = Backend.new(first_index: 65_530)
    for _ in 0..4 {
      backend.work_at_random(size, edit rng)
      for _ in 0..=rng.below(2) { backend.report_into_trouble(edit rng) }
      catch_up(edit backend)
      expect send("backend", "RECOVER ring") == backend.recovery()
    }
  })
}

test "whatever the disk refuses, a replacement is told of each chain or has yet to pop it" (
  seed: u32,
) {
  var rng = random.new(seed)
  (size, first_index) = (2 + rng.below(7), u16(65_530))
  with_server(() => {
    expect send("setup", "OPEN ring {size}") == "OK"
    var backend = Backend.new(first_index)
    for _ in 0..=rng.below(4) {
      if rng.below(2) == 0 { catch_up(edit backend) }
      backend.work_at_random(size, edit rng)
      backend.report_into_trouble(edit rng)
    }

    lines = send("replacement", "TAKE ring").lines().map(line => "{line}")
    ["OK", _, _, furthest] = lines[0].words().list()[..] else panic("it's a takeover's reply")
    resumes_at = if furthest.to_int() is some(index) { u16(index) +% 1 } else { first_index }
    for chain in backend.in_flight {
      expect lines.has("{chain.head} {chain.index}")
        or chain.index -% first_index >= resumes_at -% first_index
    }
  })
}
