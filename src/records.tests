import ./queue { Chain }

type SmallHead = u16 where it <= 4
type Offset = u16 where it <= 9
type Step = pop(SmallHead, Offset) | used(SmallHead)

test "a checkpoint and the changes after it rebuild the state" (
  before: List<Step>,
  after: List<Step>,
) {
  var live = State.new(), rebuilt = State.new()
  for name in ["disk", "idle"] { live.apply(:open(name, 4)) }
  for step in before {
    live.apply(change_of(step)) catch _ {}
  }

  dump(live, record => { expect is_readable(record) and replay(edit rebuilt, record) })
  for step in after {
    live.apply(change_of(step)) catch _ { continue }
    expect replay(edit rebuilt, encode(:change(change_of(step))))
  }

  expect rebuilt.queues.keys() == ["disk", "idle"]
  for name, queue in live.queues { expect rebuilt.queue(name).snapshot() == queue.snapshot() }
}

fn change_of(step: Step) -> Change {
  match step {
    :pop(head, offset) => :pop("disk", Chain { head, index: offset +% 65_531 })
    :used(head) => :used("disk", head)
  }
}

fn snapshot_record(name: Name, indexes: [u16], furthest: u16) -> List<u8> {
  chains = List.filled_by(indexes.size, head => Chain { head: u16(head), index: indexes[head] })
  encode(:snapshot(name, Snapshot { size: 4, chains, furthest }))
}

test "a record that's damaged or breaks a rule isn't replayed" {
  var state = State.new()
  expect replay(edit state, snapshot_record("disk", [1, 2], furthest: 5))
  expect not replay(edit state, "junk")
  expect not replay(edit state, encode(:change(:used("disk", 3))))
  expect not replay(edit state, snapshot_record("disk", [], furthest: 0))
  expect not replay(edit state, snapshot_record("other", [2, 1], furthest: 2))
  expect not replay(edit state, snapshot_record("other", [1, 2], furthest: each(1, 6)))
}
