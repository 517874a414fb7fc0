// Opens the write-ahead log (the WAL), which holds the records on disk, and keeps it synced and
// checkpointed.
import tasks
import server/wal
import ./journal { Journal }
import ./records
import ./state { State }

// Opens the WAL in a folder, and rebuilds the state from it.
pub fn load(folder: Path) -> (wal.Writer, State) {
  var state = State.new()
  writer = wal.open(folder, "journal", record => records.replay(edit state, record))
  (writer, state)
}

// Runs `work` while the WAL is synced and checkpointed in the background, and then closes the WAL.
pub fn run_with_writer(work: fn()) {
  tasks.cancel_when(
    () => {
      wait_for_checkpoint()
      work()
    },
    () => wal.run_writer(write_checkpoint, records.is_readable),
  )
}

// Finishes the checkpoint that a crash leaves due, so that repeated crashes don't keep growing the
// WAL. A disk that has no room for one mustn't keep backends from recovering, hence the limit.
fn wait_for_checkpoint() {
  tasks.limit_waits(5s, () => {
    while wal.is_checkpoint_due() and tasks.sleep(10ms) is :woke {}
  })
}

fn write_checkpoint(checkpoint: wal.Checkpoint) -> Bool {
  Journal.dump(checkpoint)
  true
}

// Waits until every change so far is on disk. If it returns false, they may or may not be kept.
pub fn sync() -> Bool {
  claim if result {
    last wal.last_seq() returned newest and wal.wait_synced(newest) returned true
  }

  wal.wait_synced(wal.last_seq())
}
