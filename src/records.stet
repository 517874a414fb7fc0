// What the WAL holds, and how it's read back.
import bytes { Bytes }
import ./queue { Queue, Snapshot, Token }
import ./state { Change, Name, RemovedQueue, State, max_queues }

// The WAL begins with a checkpoint, which has a snapshot of each queue, and the latest token of
// each removed one that had been taken. Changes follow it.
pub type Record =
  | snapshot(name: Name, snapshot: Snapshot)
  | removed_queue(name: Name, latest_token: Token)
  | state_change(Change)
  | state_change_v1(Change)  // Only for old data. It's replayed by the first version's rule.

// On disk, each case keeps the name that it was first written under.
Record is Bytes {
  removed_queue as "kept_token"
  state_change as "change_v2"
  state_change_v1 as "change"
}

pub fn encode(record: Record) -> List<u8> { bytes.encode(record) }

pub spec fn holds_change(encoded: [u8], change: Change) -> Bool {
  bytes.spells(encoded, Record.state_change(change))
}

pub spec fn holds_queue(encoded: [u8], name: Name, queue: Queue) -> Bool {
  bytes.spells(encoded, Record.snapshot(name, queue.snapshot()))
}

pub spec fn holds_removed(encoded: [u8], name: Name, gone: RemovedQueue) -> Bool {
  bytes.spells(encoded, Record.removed_queue(name, gone.latest_token))
}

// Calls `put` with each record of a checkpoint.
pub fn dump(state: State, put: fn([u8])) {
  for name, queue in state.queues { put(encode(:snapshot(name, queue.snapshot()))) }
  for name, gone in state.removed { put(encode(:removed_queue(name, gone.latest_token))) }
}

pub fn is_readable(encoded: [u8]) -> Bool { bytes.try_decode<Record>(encoded) is not none }

// Returns false if the record is damaged, or breaks a rule.
pub fn replay(edit state: State, encoded: [u8]) -> Bool {
  // A change is accepted as it was when it was saved, and has the same effect.
  claim every change: Change {
    if holds_change(encoded, change) {
      result == ((old state).refusal_of(change) is none)
        and if result { state.results_from(old state, change) }
    }
  }

  // So is one that the first version saved, by that version's rule.
  claim every change: Change {
    if bytes.spells(encoded, Record.state_change_v1(change)) {
      result == (old state).allows_v1(change)
        and if result { state.results_from_v1(old state, change) }
    }
  }

  // A queue comes back as it was, and the others are left alone.
  claim every name: Name, queue: Queue {
    if holds_queue(encoded, name, queue) {
      result == (not (old state).knows(name) and (old state).queues.size < max_queues)
        and if result {
          has_copy(state, name, queue)
            and identical(state.removed, (old state).removed)
            and state.queues.size == (old state).queues.size + 1
            and every other: Name {
              other == name or identical(state.queues.get(other), (old state).queues.get(other))
            }
        }
    }
  }

  // So does a removed queue's token, and that brings no queue back.
  claim every name: Name, gone: RemovedQueue {
    if holds_removed(encoded, name, gone) {
      result == not (old state).knows(name)
        and if result {
          state.removed.get(name) == gone
            and identical(state.queues, (old state).queues)
            and state.removed.size == (old state).removed.size + 1
            and every other: Name {
              other == name or state.removed.get(other) == (old state).removed.get(other)
            }
        }
    }
  }

  record = bytes.try_decode<Record>(encoded) else return false
  match record {
    :snapshot(name, snapshot) =>
      return state.restore(name, Queue.restore(snapshot) else return false)
    :removed_queue(name, latest_token) =>
      return state.restore_removed(name, RemovedQueue { latest_token })
    :state_change(change) => state.apply(change)
    :state_change_v1(change) => state.apply_v1(change)
  } catch _ {
    return false
  }

  true
}

// A checkpoint and a restart, without the disk between them. It's only here for its claim.
pub fn rebuild_from_checkpoint(state: State) -> State? {
  // Every record is accepted, and together they bring back every queue and no other, the same
  // removed queues' tokens, and the count of tokens.
  claim result is some(rebuilt)
    and rebuilt.queues.size == state.queues.size
    and rebuilt.removed.size == state.removed.size
    and every name, gone in state.removed { rebuilt.removed.get(name) == gone }
    and rebuilt.token_count == state.token_count
    and every name, queue in state.queues { has_copy(rebuilt, name, queue) }

  var rebuilt = State.new(), is_accepted = true
  spec var done = 0
  spec entries = state.queues.entry_list()
  spec removed = state.removed.entry_list()
  dump(state, record => {
    // The first `done` records have been accepted: the queues, and then the removed ones.
    invariant is_accepted and done <= entries.size + removed.size
    invariant rebuilt.queues.size == min(done, entries.size)
    invariant rebuilt.removed.size == done - rebuilt.queues.size
    invariant rebuilt.token_count <= state.token_count
    invariant every i, entry in entries {
      if i < done {
        has_copy(rebuilt, entry.key, entry.value)
      } else {
        not rebuilt.knows(entry.key)
      }
    }

    invariant every i, entry in removed {
      if entries.size + i < done {
        rebuilt.removed.get(entry.key) == entry.value
      } else {
        not rebuilt.knows(entry.key)
      }
    }

    prove if done < entries.size {
      holds_queue(record, entries[done].key, entries[done].value)
    } else {
      holds_removed(record, removed[done - entries.size].key, removed[done - entries.size].value)
    }

    if not replay(edit rebuilt, record) { is_accepted = false }
    spec done += 1
  })

  if is_accepted { rebuilt } else { none }
}

spec fn has_copy(state: State, name: Name, queue: Queue) -> Bool {
  state.queues.get(name) is some(found)
    and found.size == queue.size
    and found.latest_token == queue.latest_token
    and found.chains == queue.chains
    and found.furthest == queue.furthest
    and found.stragglers == queue.stragglers
}
