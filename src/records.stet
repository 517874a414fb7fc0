// What the log holds, and how it's read back.
import bytes { Bytes }
import ./state { Change, State }

pub type Record = change(Change)
Record is Bytes

pub fn encode(record: Record) -> List<u8> { bytes.encode(record) }

// Returns false if the record is damaged, or breaks a rule.
pub fn replay(edit state: State, encoded: [u8]) -> Bool {
  record = bytes.try_decode<Record>(encoded) else return false
  match record {
    :change(change) => state.apply(change) catch _ { return false }
  }

  true
}
