// Runs the real event loop and WAL under faults and crashes, with a window onto the state that a
// scene in scenes/ doesn't have, and checks the in-flight set at every step.
import fake_net
import net
import sim
import streams
import system { FakeDisk }
import tasks
import ./server
import ./queue { Chain }
import ./storage { load, run_with_writer }

// **Watching the journal**

// The real journal, which shows its state to the Accounts after each request.
shared type WatchedJournal { real: RealJournal }

WatchedJournal is Journal {
  fn execute(edit self, session: SessionId, request: Request) -> Reply {
    reply = @real.execute(session, request)
    Accounts.observe(chains_of(@real.state), request, reply)
    reply
  }

  fn end_session(edit self, session: SessionId) { @real.end_session(session) }

  fn dump(self, checkpoint: wal.Checkpoint) {
    @real.dump(checkpoint)
    Accounts.note_checkpoint()
  }
}

data QueuedChain { queue: Name, chain: Chain }
data QueuedHead { queue: Name, head: u16 }

fn QueuedChain.head(self) -> QueuedHead { QueuedHead { queue: @queue, head: @chain.head } }

fn chains_of(state: State) -> List<QueuedChain> {
  var chains = List<QueuedChain>()
  for name, queue in state.queues {
    for chain in queue.chains { chains.push(QueuedChain { queue: name, chain }) }
  }

  chains
}

shared port Accounts = Watcher {
  observe,
  restart,
  await_reply,
  confirm,
  is_popped_minus_used,
  indexes,
  note_checkpoint,
  checkpoint_count,
}

// What the server has in flight, beside two accounts of what it should have. It outlasts crashes.
type Watcher {
  chains: List<QueuedChain> = [],

  // The reports that the server has accepted, whether or not they're confirmed yet.
  popped: Set<QueuedChain> = Set(),
  used: List<QueuedHead> = [],

  // Whether each head is in flight, as its backend was told. It's absent while a reply is due.
  confirmed: Map<QueuedHead, Bool> = Map(),
  checkpoints: Int = 0,
}

fn Watcher.observe(edit self, take chains: List<QueuedChain>, request: Request, reply: Reply) {
  @chains = chains
  match (request, reply) {
    (:change(:pop(queue, chain), _), :done) => @popped.add(QueuedChain { queue, chain })
    (:change(:used(queue, head), _), :done) => @used.push(QueuedHead { queue, head })
    else => {}
  }
}

// A crash may undo reports that weren't confirmed, so the count of reports starts again from what
// was replayed. `confirmed` carries on, and judges that.
fn Watcher.restart(edit self, take chains: List<QueuedChain>) {
  @popped = Set.of(chains)
  @used = []
  @chains = chains
}

fn Watcher.indexes(self, queue: Name) -> List<u16> {
  @chains.filter(queued => queued.queue == queue).map(queued => queued.chain.index)
}

fn Watcher.note_checkpoint(edit self) { @checkpoints += 1 }
fn Watcher.checkpoint_count(self) -> Int { @checkpoints }
fn Watcher.await_reply(edit self, head: QueuedHead) { @confirmed.swap_remove(head) }

fn Watcher.confirm(edit self, head: QueuedHead, is_in_flight: Bool) {
  @confirmed[head] = is_in_flight
}

fn Watcher.is_popped_minus_used(self) -> Bool {
  heads = @chains.map(chain => chain.head())
  heads.all(head => backend_heads.has(head))
    and backend_heads.all(head => {
      popped = @popped.count(chain => chain.head() == head)
      heads.count(other => other == head) == popped - @used.count(other => other == head)
    })
    and @confirmed.all((head, is_in_flight) => heads.has(head) == is_in_flight)
    and queue_sizes.all(
      (queue, _) => @indexes(queue).map(index => index -% first_index).is_sorted()
    )
}

const queue_sizes: Map<Name, Int> = Map.of_pairs([("disk", 8), ("tiny", 1)])

// Both queues have a head 0, with the same indexes, so a report that reached the wrong one shows.
const backend_heads: List<QueuedHead> = [
  QueuedHead { queue: "disk", head: 0 },
  QueuedHead { queue: "disk", head: 1 },
  QueuedHead { queue: "disk", head: 2 },
  QueuedHead { queue: "tiny", head: 0 },
]

const first_index: u16 = 65_533

// **Running the server, and asking it**

with fake_net, Accounts = Watcher {}, Fs, Disk, FileInfo, FileControl = FakeDisk.new()

// A power failure loses some or all of what wasn't synced, and the seed decides which.
fn load_after_power_failure(seed: Int) -> (wal.Writer, State) {
  Disk.restart(seed)
  load_watched()
}

fn load_watched() -> (wal.Writer, State) {
  (writer, state) = load("data")
  Accounts.restart(chains_of(state))
  (writer, state)
}

fn run_server(checkpoint_size: Int = 4 << 20) {
  var (writer, state) = load_watched()
  writer.set_checkpoint_size(checkpoint_size)
  listener = net.listen("127.0.0.1", 7000)
  with wal.Wal = take writer, Journal = WatchedJournal { real: RealJournal { state } } {
    run_with_writer(() => server.serve(listener))
  }
}

fn reboot_server() {
  Disk.restart(Sim.below(4))
  run_server()
}

// The server starts listening in this time.
fn wait_for_server() { _ = tasks.sleep(1s) }

fn is_confirmed(request: Str) -> Bool { ask(request) == "OK" }

// Returns the first line of the reply, or nothing if there's no reply.
fn ask(request: Str) -> Text {
  _ = tasks.sleep(10ms * Sim.below(3))
  tasks.limit_waits(5s, () => {
    socket = net.connect("127.0.0.1", 7000)
    socket.add("{request}\n")
    var lines = streams.LineReader.new(100)
    if socket.next_line(edit lines) { lines.line().utf8_lossy() } else { "" }
  }) catch _ {
    ""
  }
}

// **Reports, under sampled faults of every kind**

// Pops a head, completes it and pops it again, and stops at the first report that isn't confirmed.
fn run_backend(own: QueuedHead) {
  QueuedHead { queue, head } = own
  if not is_confirmed("OPEN {queue} {queue_sizes[queue]}") { return }
  for (request, is_in_flight) in [
    ("POP {queue} {head} {first_index +% head}", true),
    ("USED {queue} {head}", false),
    ("POP {queue} {head} {first_index +% head +% 3}", true),
  ] {
    Accounts.await_reply(own)
    if not is_confirmed(request) { return }
    Accounts.confirm(own, is_in_flight)
  }
}

fn run_backends() {
  wait_for_server()
  _ = tasks.map(backend_heads, head => run_backend(head))

  // None of these may change what's in flight.
  for request in ["USED disk 7", "RECOVER disk", "LIST"] { _ = is_confirmed(request) }
}

test "at every step, the heads in flight are those popped minus those used" {
  always(
    () => Accounts.is_popped_minus_used(),
    () => {
      simulate(
        () => tasks.cancel_when(
          run_backends,
          () => sim.with_crashes(() => reboot_server() catch _ {}),
        )
      )
      _ = load_after_power_failure(Sim.below(4))
    },
  )

  expect Sim.has_faults() or has_every_last_pop()
}

fn has_every_last_pop() -> Bool {
  Accounts.indexes("disk") == [0, 1, 2] and Accounts.indexes("tiny") == [0]
}

// **Every disk fault in turn**

// The simulation above has too many faults to try them all. So the tests below count their way
// through the disk's operations in a run, with checkpoints among its requests, and leave none out.
const max_disk_changes = 130
const max_disk_calls = 280
const max_restart_changes = 40

type Fault = power_failure(after_changes: Int, seed: Int) | failed_call(number: Int)

fn each_power_failure() -> Fault { :power_failure(each(0..=max_disk_changes), each(0..3)) }
fn each_failed_call() -> Fault { :failed_call(each(0..=max_disk_calls)) }

// The last fault has to fall past the end of the run, or the count would leave some out.
fn Fault.is_last(self) -> Bool {
  match self {
    :power_failure(changes, _) => changes == max_disk_changes
    :failed_call(number) => number == max_disk_calls
  }
}

// The seed for the power failure that follows the run.
fn Fault.seed(self) -> Int {
  if self is :power_failure(_, seed) { seed } else { 0 }
}

fn run_with_checkpoints<T>(clients: concurrent fn() -> T) -> T {
  tasks.cancel_when(clients, () => run_server(checkpoint_size: 1) catch _ {})
}

fn run_with_fault<T>(fault: Fault, clients: concurrent fn() -> T) -> T {
  match fault {
    :power_failure(changes, _) => Disk.power_loss_after = changes
    :failed_call(number) => Disk.failing_calls = [number]
  }

  outcome = run_with_checkpoints(clients)
  if fault.is_last() {
    is_unused = match fault {
      :power_failure(_, _) => Disk.power_loss_after > 0
      :failed_call(_) => not Disk.failing_calls.is_empty()
    }

    expect is_unused and Accounts.checkpoint_count() >= 2
  }

  Disk.failing_calls = []
  outcome
}

// **Reports, under those faults**

// Checks the rule at every step of `work`, and once more after a power failure.
fn watch(seed: Int, work: fn()) {
  always(
    () => Accounts.is_popped_minus_used(),
    () => {
      work()
      _ = load_after_power_failure(seed)
    },
  )
}

fn expect_popped_minus_used(fault: Fault) {
  watch(fault.seed(), () => run_with_fault(fault, run_backends))
  if fault.is_last() { expect has_every_last_pop() }
}

test "popped minus used holds if the power fails at any change to the disk" {
  expect_popped_minus_used(each_power_failure())
}

test "popped minus used holds if any one call to the disk fails" {
  expect_popped_minus_used(each_failed_call())
}

test "nothing is lost if the power fails again at any point of the restart" {
  (changes, seed) = (each(0..=max_restart_changes), each(0..3))
  watch(seed, () => {
    run_with_checkpoints(() => {
      run_backends()
      Disk.power_loss_after = 0
    })

    Disk.restart(seed)
    Disk.power_loss_after = changes
    run_with_checkpoints(wait_for_server)
    expect changes < max_restart_changes or Disk.power_loss_after > 0
  })

  expect has_every_last_pop()
}

// **Takeovers, under those faults**

data Takeover { queue: Name, token: Int }

// Two queues change hands in turn. Returns the takeovers that were confirmed.
fn take_queues_in_turn() -> List<Takeover> {
  wait_for_server()
  var confirmed = List<Takeover>()
  for _ in 0..3 {
    for queue, size in queue_sizes {
      _ = ask("OPEN {queue} {size}")
      ["OK", _, token, _] = ask("TAKE {queue}").words().list()[..] else continue
      confirmed.push(Takeover { queue, token: token.to_int() else panic("it's a number") })
    }
  }

  confirmed
}

// After a power failure, every earlier backend has to be shut out, and every token has to be new.
fn expect_takeovers_to_last(fault: Fault) {
  confirmed = run_with_fault(fault, take_queues_in_turn)
  if fault.is_last() { expect confirmed.size == 6 }

  Disk.restart(fault.seed())
  later = run_with_checkpoints(() => {
    wait_for_server()
    for taken in confirmed {
      expect ask("POP {taken.queue} 0 0") == "ERR not_owner"
      for token in 1..taken.token {
        expect ask("POP {taken.queue} 0 0 {token}") == "ERR not_owner"
      }
    }

    take_queues_in_turn()
  })

  tokens = (confirmed + later).map(taken => taken.token)
  expect later.size == 6 and Set.of(tokens).size == tokens.size and tokens.is_sorted()
}

test "confirmed takeovers last if the power fails at any change to the disk" {
  expect_takeovers_to_last(each_power_failure())
}

test "confirmed takeovers last if any one call to the disk fails" {
  expect_takeovers_to_last(each_failed_call())
}

// **Removals, under those faults**

// What these tests compare of a state. Its queues are in order of name.
data Outline { queues: List<Row> = [], token_count: Int = 0 }
data Row { name: Name, size: Int, in_flight: Int = 0, token: Token? = none }

fn outline_of(state: State) -> Outline {
  rows = state.queues.map((name, queue) => {
    Row { name, size: queue.size, in_flight: queue.chains.size, token: queue.latest_token }
  })

  Outline { queues: rows.sorted_by(row => row.name[..]), token_count: state.token_count }
}

// A request, the first line of its reply, and the state that it leaves.
data Step { request: Text, reply: Text = "OK", leaves: Outline }

const busy_b = Row { name: "b", size: 8, in_flight: 1 }
const only_b_left = Outline { queues: [busy_b], token_count: 1 }

const removal_steps: List<Step> = [
  Step { request: "OPEN a 1", leaves: Outline { queues: [Row { name: "a", size: 1 }] } },
  Step { request: "DROP a", leaves: Outline {} },
  Step { request: "OPEN a 2", leaves: Outline { queues: [Row { name: "a", size: 2 }] } },
  Step {
    request: "OPEN b 8",
    leaves: Outline { queues: [Row { name: "a", size: 2 }, Row { name: "b", size: 8 }] },
  },
  Step { request: "POP b 1 7", leaves: Outline { queues: [Row { name: "a", size: 2 }, busy_b] } },
  Step {
    request: "TAKE a",
    reply: "OK 0 1 none",
    leaves: Outline { queues: [Row { name: "a", size: 2, token: 1 }, busy_b], token_count: 1 },
  },
  Step { request: "DROP a", leaves: only_b_left },
  Step { request: "DROP b", reply: "ERR not_empty", leaves: only_b_left },
  Step {
    request: "POP b 2 8",
    leaves: Outline { queues: [Row { name: "b", size: 8, in_flight: 2 }], token_count: 1 },
  },
  Step { request: "USED b 2", leaves: only_b_left },
  Step {
    request: "OPEN a 4",
    leaves: Outline { queues: [Row { name: "a", size: 4, token: 1 }, busy_b], token_count: 1 },
  },
  Step { request: "DROP a", leaves: only_b_left },
]

// Stops at the first step that isn't confirmed. Returns the states that a restart may then find.
fn run_removal_steps() -> List<Outline> {
  wait_for_server()
  var confirmed = Outline {}
  for step in removal_steps {
    reply = ask(step.request)
    if reply == "ERR not_saved" { return [confirmed] }
    if reply is "" | "ERR unconfirmed" { return [confirmed, step.leaves] }
    expect reply == step.reply
    confirmed = step.leaves
  }

  [confirmed]
}

fn expect_removals_to_last(fault: Fault) {
  allowed = run_with_fault(fault, run_removal_steps)
  if fault.is_last() { expect allowed == [only_b_left] }
  expect allowed.has(outline_of(load_after_power_failure(fault.seed()).1))
}

test "confirmed removals last, and lose no chain, if the power fails at any change to the disk" {
  expect_removals_to_last(each_power_failure())
}

test "confirmed removals last, and lose no chain, if any one call to the disk fails" {
  expect_removals_to_last(each_failed_call())
}
