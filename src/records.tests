import codec
import ./queue { Chain }

type SmallHead = u16 where it <= 4
type Offset = u16 where it <= 9
type Step = pop(SmallHead, Offset) | used(SmallHead)

test "a checkpoint and the changes after it rebuild the state" (
  before: List<Step>,
  after: List<Step>,
) {
  var live = State.new(), rebuilt = State.new()
  for name in ["disk", "idle"] { live.apply(:open(name, 4)) }
  for step in before {
    live.apply(change_of(step)) catch _ {}
  }

  dump(live, record => { expect is_readable(record) and replay(edit rebuilt, record) })
  for step in after {
    live.apply(change_of(step)) catch _ { continue }
    expect replay(edit rebuilt, encode(:state_change(change_of(step))))
  }

  expect rebuilt.queues.keys() == ["disk", "idle"]
  for name, queue in live.queues { expect rebuilt.queue(name).snapshot() == queue.snapshot() }
}

fn change_of(step: Step) -> Change {
  match step {
    :pop(head, offset) => :pop("disk", Chain { head, index: offset +% 65_531 })
    :used(head) => :used("disk", head)
  }
}

fn snapshot_record(name: Name, indexes: [u16], furthest: u16, stragglers: Size = 0) -> List<u8> {
  chains = List.filled_by(indexes.size, head => Chain { head: u16(head), index: indexes[head] })
  encode(:snapshot(name, Snapshot { size: 4, chains, furthest, stragglers }))
}

test "a record that's damaged or breaks a rule isn't replayed" {
  var state = State.new()
  expect replay(edit state, snapshot_record("disk", [1, 2], furthest: 5))
  expect not replay(edit state, "junk")
  expect not replay(edit state, encode(:state_change(:used("disk", 3))))
  expect not replay(edit state, snapshot_record("disk", [], furthest: 0))
  expect not replay(edit state, snapshot_record("other", [2, 1], furthest: 2))
  expect not replay(edit state, snapshot_record("other", [1, 2], furthest: each(1, 6)))

  // Only a straggler may have any index.
  expect replay(edit state, snapshot_record("slow", [9, 2, 2], furthest: 2, stragglers: 2))
  expect not replay(
    edit state,
    snapshot_record("other", [9, 2, 2], furthest: 2, stragglers: each(1, 4)),
  )
}

test "a checkpoint may have a name only once, as a queue or as a removed one" {
  records = [snapshot_record("disk", [], furthest: 0), encode(:removed_queue("disk", 3))]
  var state = State.new()
  expect replay(edit state, records[each(0, 1)])
  expect not replay(edit state, records[each(0, 1)])
}

test "a removal isn't replayed if it would lose a chain" {
  var state = State.new()
  expect replay(edit state, snapshot_record("disk", [1], furthest: 1))
  expect not replay(edit state, encode(:state_change(:removal(each("disk", "other")))))
}

fn replay_hex(edit state: State, hex: Str) -> Bool {
  replay(edit state, codec.from_hex(hex) else panic("it's hex"))
}

fn rows_of(queue: Queue) -> List<Text> { queue.chains.map(chain => "{chain.head} {chain.index}") }

test "records that the first version wrote give the same chains, order and furthest index" {
  var state = State.new()

  // A checkpoint of a queue of 32,768, and of one whose furthest chain has completed.
  expect replay_hex(edit state, "c22ea143626967833a43e27dfcfa01a302aa79a1a00219018000000101190080")
  expect replay_hex(edit state, "c22ea1446469736b833a43e27dfcfa02a102aa79a1a00119ffff04")
  expect rows_of(state.queue("big")) == ["2 32769", "0 0", "1 1"]
  expect rows_of(state.queue("disk")) == ["1 65535"]

  expect replay_hex(edit state, "c12073c2c8044362696702")                  // USED big 2
  expect replay_hex(edit state, "c12073c2e30e4362696782aa79a1a003190180")  // POP big 3 32769
  expect replay_hex(edit state, "c12073c2e30e446469736b82aa79a1a00000")    // POP disk 0 0
  expect rows_of(state.queue("big")) == ["3 32769", "0 0", "1 1"]
  expect rows_of(state.queue("disk")) == ["1 65535", "0 0"]
  expect state.queue("big").furthest == 1 and state.queue("disk").furthest == 2
}

// A checkpoint of a queue never popped, one that drained at index 0, one that drained at 7, and one
// with a chain in flight at 0.
const first_version_checkpoint: List<Text> = [
  "c22ea14469646c65833a43e27dfcfa006004",
  "c22ea1447a65726f833a43e27dfcfa006004",
  "c22ea145736576656e833a43e27dfcfa076004",
  "c22ea14462757379833a43e27dfcfa00a102aa79a1a0010004",
]

const second_version_checkpoint: List<Text> = [
  "c22ea14469646c65843a43e27d82e3fcfa00600004",
  "c22ea1447a65726f843a43e27d82e3fcfa00600004",
  "c22ea145736576656e843a43e27d82e3fcfa07600004",
  "c22ea14462757379843a43e27d82e3fcfa00a102aa79a1a001000004",
]

test "an earlier version's data has a furthest index wherever it shows that there was a pop" {
  (checkpoint, change) =
    each((first_version_checkpoint, "c12073"), (second_version_checkpoint, "c1a0bd"))
  var state = State.new()
  for record in checkpoint { expect replay_hex(edit state, record) }
  expect state.queue(each("idle", "zero")).furthest is none
  expect state.queue("seven").furthest == 7
  expect state.queue("busy").furthest == 0
  expect state.token_count == 0 and state.queues.all((_, queue) => queue.latest_token is none)

  expect replay_hex(edit state, "{change}c2e30e447a65726f82aa79a1a00100")  // POP zero 1 0
  expect replay_hex(edit state, "{change}c2c804447a65726f01")              // USED zero 1
  expect state.queue("zero").furthest == 0
}

test "a checkpoint that the third version wrote gives the same owners and count of tokens" {
  var state = State.new()
  expect replay_hex(edit state, "c22ea1436f6c64863a43e27d83b0b3b982e3fcfa006000020004")
  expect replay_hex(
    edit state,
    "c22ea14462757379863a43e27d83b0b3b982e3fcfa0aa102aa79a1a0010901010004",
  )
  expect state.queue("old").latest_token == 2 and state.queue("old").furthest is none
  expect state.queue("busy").latest_token == 1 and state.queue("busy").furthest == 10
  expect rows_of(state.queue("busy")) == ["1 9"] and state.token_count == 2
}

// These two tests pin the bytes on disk, so that renaming a case or a field can't change them.
test "a change is written as the same bytes as ever" {
  (change, hex) = each(
    (Change.open("disk", 8), "c1a0bdc29717446469736b08"),
    (Change.pop("disk", Chain { head: 1, index: 9 }), "c1a0bdc2e30e446469736b82aa79a1a00109"),
    (Change.used("disk", 1), "c1a0bdc2c804446469736b01"),
    (Change.takeover("disk"), "c1a0bdc1de2d446469736b"),
    (Change.removal("disk"), "c1a0bdc109cf446469736b"),
  )
  expect codec.hex(encode(:state_change(change))) == hex
}

test "a checkpoint is written as the same bytes as ever" {
  var state = State.new(), written = List<Text>()
  for name in ["idle", "zero", "slow", "gone"] { state.apply(:open(name, 2)) }
  changes: List<Change> = [
    :pop("zero", Chain { head: 0, index: 0 }),
    :used("zero", 0),
    :pop("slow", Chain { head: 0, index: 7 }),
    :pop("slow", Chain { head: 1, index: 9 }),
    :used("slow", 1),
    :pop("slow", Chain { head: 1, index: 11 }),
    :takeover("slow"),
    :takeover("gone"),
    :removal("gone"),
  ]
  for change in changes { state.apply(change) }

  dump(state, record => written.push(codec.hex(record)))
  expect written == [
    "c22ea14469646c65863a43e27d83b0b3b982e3fcfa006000e00002",
    "c22ea1447a65726f863a43e27d83b0b3b982e3fcfa006001e00002",
    "c22ea144736c6f77863a43e27d83b0b3b982e3fcfa0ba202aa79a1a00007010b01010102",
    "c2780c44676f6e6502",
  ]
}
