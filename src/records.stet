// What the log holds, and how it's read back.
import bytes { Bytes }
import ./queue { Queue, Snapshot }
import ./state { Change, Name, State }

// The log begins with a checkpoint, which has a snapshot of each queue. Changes follow it.
pub type Record = change(Change) | snapshot(name: Name, snapshot: Snapshot)
Record is Bytes

pub fn encode(record: Record) -> List<u8> { bytes.encode(record) }

pub spec fn holds_change(encoded: [u8], change: Change) -> Bool {
  bytes.spells(encoded, Record.change(change))
}

// Calls `put` with each record of a checkpoint.
pub fn dump(state: State, put: fn([u8])) {
  for name, queue in state.queues { put(encode(:snapshot(name, queue.snapshot()))) }
}

pub fn is_readable(encoded: [u8]) -> Bool { bytes.try_decode<Record>(encoded) is not none }

// Returns false if the record is damaged, or breaks a rule.
pub fn replay(edit state: State, encoded: [u8]) -> Bool {
  // A change is accepted as it was when it was logged, and has the same effect.
  claim every change: Change {
    if holds_change(encoded, change) {
      result == ((old state).refusal_of(change) is none)
        and if result { state.results_from(old state, change) }
    }
  }

  record = bytes.try_decode<Record>(encoded) else return false
  match record {
    :change(change) => {
      state.apply(change) catch _ { return false }
      true
    }
    :snapshot(name, snapshot) => state.restore(name, Queue.restore(snapshot) else return false)
  }
}
