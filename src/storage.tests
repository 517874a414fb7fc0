import system { FakeDisk }
import ./queue { Chain }
import ./state { Change }

with Fs, Disk, FileInfo, FileControl = FakeDisk.new()

fn write_wal(changes: [Change]) {
  var writer = wal.open_blocking("data", "journal", _ => true)
  for change in changes { writer.append(records.encode(:state_change(change))) }
  wal.ended(writer)
}

test "a WAL is loaded only if every record keeps the rules" {
  (head, is_valid) = each((1, true), (2, false))
  write_wal([:open("disk", 8), :pop("disk", Chain { head: 1, index: 0 }), :used("disk", u16(head))])
  if is_valid { expect load("data") succeeds } else { expect load("data") fails _ }
}

test "a checkpoint that's due at the start is finished before any request is served" {
  write_wal([:open("disk", 8), :pop("disk", Chain { head: 1, index: 0 })])
  var (writer, state) = load("data")
  writer.set_checkpoint_size(1)
  with wal.Wal = take writer, Journal = journal.RealJournal { state } {
    expect wal.is_checkpoint_due()
    run_with_writer(() => {
      expect not wal.is_checkpoint_due() and Journal.dump.calls.size == 1
    })
  }
}
