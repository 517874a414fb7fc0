// Restarts, and a disk that's slow, full or failing. Faults during a takeover or a removal are with
// those scenes.
import sim
import tasks
import server/scenarios {
  checkpoint, count_writes_containing, kill, set_disk_fault, start, wait, write_bytes,
}
import ./helpers {
  Stop, fits_reply, heal_disk, heal_time, heal_time_with_copy, restart, restart_in_each_way, send,
  stop_server, wait_for_checkpoint, with_server,
}

with scenarios

// **Restarts**

test "what was confirmed survives a kill, a power failure and a shutdown" {
  with_server(() => {
    expect send("old", "OPEN disk 8\nPOP disk 5 65535\nPOP disk 7 1\nPOP disk 2 0\nUSED disk 7")
      == "OK\nOK\nOK\nOK\nOK"
    restart_in_each_way()
    expect send("new", "RECOVER disk") == "OK 2\n5 65535\n2 0"
    expect send("new", "USED disk 7\nPOP disk 2 0\nLIST") == "ERR not_in_flight\nOK\nOK 1\ndisk 8 2"
  })
}

// Otherwise `restart_in_each_way` wouldn't try both a checkpoint and the records that it replaces.
test "a checkpoint is written while a scene waits for one, and not before" {
  with_server(() => {
    expect send("a", "OPEN idle 2\nOPEN disk 8\nTAKE disk") == "OK\nOK\nOK 0 1 none"
    expect count_writes_containing("idle") == 1
    wait_for_checkpoint()
    expect count_writes_containing("idle") > 1
  })
}

// **No reply comes before its sync**

// A report, a request whose reply would show that it took effect, and that reply.
const giveaways: List<(Text, Text, Text)> = [
  ("POP disk 2 1", "POP disk 2 1", "OK"),
  ("POP disk 2 1", "RECOVER disk", "OK 2\n1 0\n2 1"),
  ("POP disk 2 1", "POP disk 2 2", "ERR head_in_flight"),
  ("POP disk 2 1", "POP disk 3 1", "ERR index_in_flight"),
  ("POP disk 2 8", "POP disk 3 65535", "ERR too_far"),
  ("USED disk 1", "USED disk 1", "ERR not_in_flight"),
  ("USED disk 1", "LIST", "OK 1\ndisk 8 0"),
  ("OPEN other 8", "OPEN other 4", "ERR size_differs"),
  ("POP disk 2 1", "DROP disk", "ERR not_empty"),
]

test "while a record is being synced, no reply gives it away" {
  (report, witness, answer) = each(giveaways)
  with_server(() => {
    expect send("backend", "OPEN disk 8\nPOP disk 1 0") == "OK\nOK"
    set_disk_fault(:slow(5s))
    expect write_bytes("backend", "{report}\n", 2s).bytes() == ""
    expect write_bytes("witness", "{witness}\n", 2s).bytes() == ""
    expect write_bytes("backend", "", 10s).bytes() == "OK\n"
    expect write_bytes("witness", "", 10s).bytes() == "{answer}\n"
  })
}

test "after a record's sync has failed, no reply gives it away until one succeeds" {
  (report, witness, answer) = each(giveaways)
  with_server(() => {
    expect send("backend", "OPEN disk 8\nPOP disk 1 0") == "OK\nOK"
    set_disk_fault(:error)
    expect send("backend", report) == "ERR unconfirmed"
    expect send("witness", witness) == "ERR unconfirmed"

    heal_disk()
    expect send("witness", witness) == answer
    restart(:power_loss)
    expect send("last", witness) == answer
  })
}

test "while syncs fail, nothing is confirmed, and a retry works afterward" {
  with_server(() => {
    expect send("a", "OPEN disk 8") == "OK"
    set_disk_fault(:error)
    expect send("a", "POP disk 1 0\nRECOVER disk") == "ERR unconfirmed\nERR unconfirmed"
    expect send("b", "POP disk 1 0") == "ERR unconfirmed"

    heal_disk()
    expect send("a", "POP disk 1 0") == "OK"
    restart(:power_loss)
    expect send("c", "RECOVER disk") == "OK 1\n1 0"
  })
}

test "if every sync fails, the server exits with 1 at its start, and loses nothing" {
  stop = each(Stop.all)
  with_server(() => {
    expect send("a", "OPEN disk 8\nPOP disk 1 0") == "OK\nOK"
    stop_server(stop)

    since = checkpoint()
    set_disk_fault(:error)
    start([])
    expect since.exit_codes() == [1]

    set_disk_fault(:ok)
    start([])
    expect send("b", "RECOVER disk") == "OK 1\n1 0"
  })
}

// **A full disk**

test "on a full disk, changes are refused and recovery still works" {
  with_server(() => {
    expect send("a", "OPEN disk 8\nPOP disk 1 0") == "OK\nOK"
    set_disk_fault(:full)
    expect send("a", each("POP disk 2 1", "USED disk 1", "OPEN other 8")) == "ERR not_saved"
    expect send("a", "OPEN disk 8\nPOP disk 1 0\nRECOVER disk") == "OK\nOK\nOK 1\n1 0"

    heal_disk()
    expect send("a", "POP disk 2 1\nLIST") == "OK\nOK 1\ndisk 8 2"
  })
}

test "after a crash with a full disk, recovery works if every record was synced" {
  with_server(() => {
    expect send("old", "OPEN disk 8\nPOP disk 1 0") == "OK\nOK"
    kill()
    set_disk_fault(:full)
    start([])
    expect send("new", "RECOVER disk\nPOP disk 2 1") == "OK 1\n1 0\nERR not_saved"
  })
}

test "after a crash during a sync, nothing is confirmed until there's room to copy the WAL" {
  with_server(() => {
    expect send("old", "OPEN disk 8") == "OK"
    set_disk_fault(:slow(5s))
    expect write_bytes("old", "POP disk 1 0\n", 1s).bytes() == ""
    kill()
    set_disk_fault(:full)
    start([])
    expect send("new", "RECOVER disk\nPOP disk 1 0") == "ERR unconfirmed\nERR unconfirmed"

    heal_disk(heal_time_with_copy)
    expect send("new", "RECOVER disk") == "OK 1\n1 0"
    restart(:power_loss)
    expect send("last", "RECOVER disk") == "OK 1\n1 0"
  })
}

// **Any fault, at any moment**

// This runs many times, with a crash, a power failure or a bad disk at each write and sync in turn.
test "whatever fails, a confirmed report is kept and a refused one isn't" {
  with_server(() => {
    expect send("setup", "OPEN disk 8\nPOP disk 1 65534\nPOP disk 3 0") == "OK\nOK\nOK"
    (pop, used) = simulate(() => {
      tasks.all(() => send("popper", "POP disk 2 65535"), () => send("user", "USED disk 1"))
    })

    wait(heal_time)
    report = send("reader", "RECOVER disk")
    has_1 = report.lines().has("1 65534")
    has_2 = report.lines().has("2 65535")
    expect report == match (has_1, has_2) {
      (true, true) => "OK 3\n1 65534\n2 65535\n3 0"
      (true, false) => "OK 2\n1 65534\n3 0"
      (false, true) => "OK 2\n2 65535\n3 0"
      (false, false) => "OK 1\n3 0"
    }

    expect fits_reply(pop, was_kept: has_2) and fits_reply(used, was_kept: not has_1)

    // What a recovering backend was told also has to last, even after a sync has failed.
    expect send("reader", "OPEN other 8") == "OK"
    restart(:power_loss)
    expect send("last", "RECOVER disk") == report
  })
}

test "whatever fails during a checkpoint, every queue is kept, and so is its furthest index" {
  with_server(() => {
    expect send("old", "OPEN disk 4\nPOP disk 1 65535\nPOP disk 2 2\nUSED disk 2")
      == "OK\nOK\nOK\nOK"
    expect send("old", "OPEN tiny 1\nPOP tiny 0 7\nOPEN idle 32768") == "OK\nOK\nOK"

    // A checkpoint writes the name again, unless a fault stops it.
    writes = count_writes_containing("disk")
    simulate(() => wait_for_checkpoint())
    expect count_writes_containing("disk") > writes or Sim.has_faults()

    restart(:power_loss)
    expect send("new", "RECOVER disk\nPOP disk 3 65533") == "OK 1\n1 65535\nERR too_far"
    expect send("new", "RECOVER tiny\nLIST") == "OK 1\n0 7\nOK 3\ndisk 4 1\nidle 32768 0\ntiny 1 1"
  })
}
