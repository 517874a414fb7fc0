// Removing a queue, and opening it again.
import tasks
import server/scenarios { set_disk_fault, wait, write_bytes }
import ./helpers {
  fits_reply, heal_disk, heal_time, lap_a_slow_chain, restart, restart_in_each_way, send,
  send_to_full_disk, with_server,
}

with scenarios

// **What a removal leaves**

test "a queue is removed only once its last chain has completed, however old that is" {
  with_server(() => {
    lap_a_slow_chain()
    expect send("a", "OPEN other 4\nPOP other 3 7") == "OK\nOK"
    expect send("operator", "DROP lap\nRECOVER lap") == "ERR not_empty\nOK 1\n3 65534"
    expect send("a", "USED lap 3") == "OK"
    expect send("operator", "DROP lap\nLIST") == "OK\nOK 1\nother 4 1"
    expect send("a", "RECOVER other") == "OK 1\n3 7"
  })
}

test "a removed queue stays gone through checkpoints and any restart, even if it was the last" {
  is_taken = each(false, true)
  with_server(() => {
    expect send("a", "OPEN disk 8\nPOP disk 0 7\nUSED disk 0") == "OK\nOK\nOK"
    if is_taken { expect send("a", "TAKE disk") == "OK 0 1 7" }
    expect send("operator", "DROP disk") == "OK"
    restart_in_each_way()

    expect send("b", "LIST") == "OK 0"
    for request in [
      "POP disk 0 8", "POP disk 0 8 1", "USED disk 0", "USED disk 0 2", "RECOVER disk", "TAKE disk",
      "DROP disk",
    ] {
      expect send("b", request) == "ERR no_queue"
    }
  })
}

test "a removed queue can be opened with any size, and has no chains or furthest index" {
  size = each(4, 8, 16)
  with_server(() => {
    expect send("a", "OPEN disk 8\nPOP disk 0 7\nUSED disk 0") == "OK\nOK\nOK"
    expect send("a", "DROP disk\nOPEN disk {size}") == "OK\nOK"
    restart_in_each_way()
    expect send("b", "LIST\nOPEN disk 2") == "OK 1\ndisk {size} 0\nERR size_differs"
    expect send("b", "POP disk {size} 0\nTAKE disk") == "ERR bad_head\nOK 0 1 none"
  })
}

test "backends that were shut out stay so when their queue is removed and opened again" {
  is_opened_first = each(false, true)
  with_server(() => {
    expect send("a", "OPEN disk 8\nTAKE disk\nTAKE disk") == "OK\nOK 0 1 none\nOK 0 2 none"
    expect send("operator", "DROP disk\nOPEN disk 4\nDROP disk") == "OK\nOK\nOK"
    if is_opened_first { expect send("operator", "OPEN disk 16") == "OK" }
    restart_in_each_way()

    expect send("old", "OPEN disk 16\nPOP disk 1 0\nPOP disk 1 0 1")
      == "OK\nERR not_owner\nERR not_owner"
    expect send("owner", "POP disk 1 5 2") == "OK"
    expect send("old", "USED disk 1\nUSED disk 1 1") == "ERR not_owner\nERR not_owner"
    expect send("new", "TAKE disk\nUSED disk 1 2") == "OK 1 3 5\n1 5\nERR not_owner"
  })
}

test "a removed queue's token isn't given out again" {
  with_server(() => {
    expect send("a", "OPEN other 8\nTAKE other") == "OK\nOK 0 1 none"
    expect send("a", "OPEN disk 8\nTAKE disk\nDROP disk") == "OK\nOK 0 2 none\nOK"
    restart_in_each_way()
    expect send("b", "TAKE other") == "OK 0 3 none"
  })
}

test "when a pop and two removals come at once, just one of them succeeds" {
  with_server(() => simulate(only: [], () => {
    expect send("setup", "OPEN disk 8") == "OK"
    requests = ["DROP disk", "POP disk 1 7", "DROP disk"]
    replies = tasks.map_index(3, i => send("{i}", requests[i]))
    (refusal, recovery) = if replies[1] == "OK" {
      ("not_empty", "OK 1\n1 7")
    } else {
      ("no_queue", "ERR no_queue")
    }

    expect replies.sorted() == ["ERR {refusal}", "ERR {refusal}", "OK"]
    expect send("reader", "RECOVER disk") == recovery
  }))
}

// **When the disk is slow or fails**

test "a removal is only confirmed, and only shows, once it's synced" {
  (witness, answer) = each(("DROP disk", "ERR no_queue"), ("LIST", "OK 0"), ("OPEN disk 4", "OK"))
  with_server(() => {
    expect send("backend", "OPEN disk 8") == "OK"
    set_disk_fault(:slow(5s))
    expect write_bytes("operator", "DROP disk\n", 2s).bytes() == ""
    expect write_bytes("witness", "{witness}\n", 2s).bytes() == ""
    expect write_bytes("operator", "", 10s).bytes() == "OK\n"
    expect write_bytes("witness", "", 10s).bytes() == "{answer}\n"
  })
}

test "a removal that isn't saved leaves the queue as it was" {
  with_server(() => {
    expect send("backend", "OPEN disk 8\nPOP disk 1 7\nUSED disk 1") == "OK\nOK\nOK"
    expect send_to_full_disk("operator", "DROP disk\nLIST") == "ERR not_saved\nOK 1\ndisk 8 0"
    restart(:power_loss)
    expect send("new", "TAKE disk\nDROP disk") == "OK 0 1 7\nOK"
  })
}

test "after an unconfirmed removal, no_queue means that the queue is gone for good" {
  with_server(() => {
    expect send("backend", "OPEN disk 8") == "OK"
    set_disk_fault(:error)
    expect send("operator", "DROP disk") == "ERR unconfirmed"
    expect send("operator", "DROP disk") == "ERR unconfirmed"

    heal_disk()
    expect send("operator", "DROP disk") == "ERR no_queue"
    restart(:power_loss)
    expect send("last", "LIST") == "OK 0"
  })
}

test "whatever fails, a removal that races a pop never loses its chain" {
  with_server(() => {
    expect send("setup", "OPEN disk 8\nOPEN other 8\nPOP other 2 9") == "OK\nOK\nOK"
    (dropped, popped) = simulate(() => {
      tasks.all(() => send("operator", "DROP disk"), () => send("backend", "POP disk 1 7"))
    })

    wait(heal_time)
    restart(:power_loss)
    chains = send("reader", "RECOVER disk")
    expect chains is "ERR no_queue" | "OK 0" | "OK 1\n1 7"
    (was_dropped, was_popped) = (chains == "ERR no_queue", chains == "OK 1\n1 7")

    expect if dropped == "ERR not_empty" { was_popped } else { fits_reply(dropped, was_dropped) }
    expect if popped == "ERR no_queue" { was_dropped } else { fits_reply(popped, was_popped) }
    expect send("reader", "RECOVER other") == "OK 1\n2 9"
  })
}
