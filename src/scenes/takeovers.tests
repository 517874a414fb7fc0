// Taking a queue over.
import tasks
import server/scenarios { day, set_disk_fault, wait, write_bytes }
import ./helpers {
  fits_reply, heal_disk, heal_time, long_name, open_many_queues, restart, restart_in_each_way, send,
  send_to_full_disk, send_without_reading, with_server,
}

with scenarios

// **Who may report**

test "a takeover shuts the old backend out, and tells the new one what it inherits" {
  with_server(() => {
    expect send("old", "OPEN disk 8\nPOP disk 5 40\nPOP disk 2 41\nUSED disk 2") == "OK\nOK\nOK\nOK"
    expect send("new", "TAKE disk") == "OK 1 1 41\n5 40"
    expect send("new", "USED disk 5 1\nPOP disk 5 42 1") == "OK\nOK"

    expect send("old", "USED disk 5\nPOP disk 2 41") == "ERR not_owner\nERR not_owner"
    expect send("old", "OPEN disk 8\nRECOVER disk\nLIST") == "OK\nOK 1\n5 42\nOK 1\ndisk 8 1"

    // Those requests left the queue with its owner, on any connection and however much later.
    wait(day * 30, jumps: 4)
    expect send("newer", "USED disk 5\nUSED disk 5 1") == "ERR not_owner\nOK"
  })
}

test "only a queue's latest token gets a report as far as the other rules" {
  (report, answer) = each(
    ("POP disk 5 42", "OK"),
    ("POP disk 0 43", "OK"),
    ("USED disk 5", "OK"),
    ("USED disk 7", "ERR not_in_flight"),
    ("POP disk 8 43", "ERR bad_head"),
    ("POP disk 0 51", "ERR too_far"),
    ("POP disk 5 43", "ERR head_in_flight"),
    ("POP disk 0 42", "ERR index_in_flight"),
  )
  with_server(() => {
    expect send("a", "OPEN disk 8\nOPEN other 8\nPOP disk 5 42") == "OK\nOK\nOK"
    expect send("a", "TAKE disk\nTAKE nope\nTAKE disk\nTAKE other")
      == "OK 1 1 42\n5 42\nERR no_queue\nOK 1 2 42\n5 42\nOK 0 3 none"

    // No token, an earlier one, another queue's, and one that hasn't been given out.
    for token in ["", "1", "3", "4"] { expect send("a", "{report} {token}") == "ERR not_owner" }
    expect send("a", "RECOVER disk\n{report} 2") == "OK 1\n5 42\n{answer}"
  })
}

test "when several backends take a queue at once, each gets its own token and the latest wins" {
  with_server(() => simulate(only: [], () => {
    expect send("setup", "OPEN disk 8") == "OK"
    replies = tasks.map_index(3, i => send("{i}", "TAKE disk"))
    expect replies.sorted() == ["OK 0 1 none", "OK 0 2 none", "OK 0 3 none"]
    pops = tasks.map_index(3, i => send("{i}", "POP disk {i} {i} {i + 1}"))
    expect pops == ["ERR not_owner", "ERR not_owner", "OK"]
  }))
}

test "a report that was held back from before a takeover is refused after it" {
  with_server(() => {
    listing = open_many_queues()
    name = long_name(0)
    send_without_reading("old", "{"LIST\n".repeat(200)}POP {name} 1 0\n")
    wait(5s)
    expect send("new", "TAKE {name}") == "OK 0 1 none"
    expect write_bytes("old", "", 10s).bytes() == "{listing.repeat(200)}ERR not_owner\n"
  })
}

test "owners, the count of tokens and furthest indexes survive checkpoints and any restart" {
  with_server(() => {
    expect send("a", "OPEN disk 8\nOPEN idle 2\nOPEN fresh 2\nOPEN free 2") == "OK\nOK\nOK\nOK"
    expect send("a", "TAKE fresh\nPOP fresh 0 0 1\nUSED fresh 0 1") == "OK 0 1 none\nOK\nOK"
    expect send("a", "TAKE disk\nTAKE disk\nPOP disk 5 42 3") == "OK 0 2 none\nOK 0 3 none\nOK"
    restart_in_each_way()

    expect send("b", "USED disk 5\nUSED disk 5 2\nPOP fresh 0 1\nPOP free 0 0 3")
      == "ERR not_owner\nERR not_owner\nERR not_owner\nERR not_owner"
    expect send("b", "USED disk 5 3\nPOP free 0 0") == "OK\nOK"
    expect send("b", "TAKE disk\nTAKE fresh\nTAKE idle") == "OK 0 4 42\nOK 0 5 0\nOK 0 6 none"
  })
}

// **When the disk is slow or fails**

test "a takeover is only confirmed, and only shows, once it's synced" {
  with_server(() => {
    expect send("old", "OPEN disk 8\nPOP disk 1 0") == "OK\nOK"
    set_disk_fault(:slow(5s))
    expect write_bytes("new", "TAKE disk\n", 2s).bytes() == ""
    expect write_bytes("old", "USED disk 1\n", 2s).bytes() == ""
    expect write_bytes("new", "", 10s).bytes() == "OK 1 1 0\n1 0\n"
    expect write_bytes("old", "", 10s).bytes() == "ERR not_owner\n"
  })
}

test "a takeover that isn't saved leaves the queue with its backend, and uses no token" {
  with_server(() => {
    expect send("old", "OPEN disk 8\nTAKE disk") == "OK\nOK 0 1 none"
    expect send_to_full_disk("new", "TAKE disk\nPOP disk 1 0 2") == "ERR not_saved\nERR not_owner"
    expect send("old", "POP disk 1 0 1") == "OK"
    expect send("new", "TAKE disk") == "OK 1 2 0\n1 0"
  })
}

test "after an unconfirmed takeover, a backend takes the queue again and uses the new token" {
  with_server(() => {
    expect send("old", "OPEN disk 8\nPOP disk 1 0") == "OK\nOK"
    set_disk_fault(:error)
    expect send("new", "TAKE disk") == "ERR unconfirmed"
    expect send("old", "USED disk 1") == "ERR unconfirmed"

    heal_disk()
    expect send("new", "TAKE disk") == "OK 1 2 0\n1 0"
    restart(:power_loss)
    expect send("last", "USED disk 1 1\nUSED disk 1 2") == "ERR not_owner\nOK"
  })
}

test "whatever fails, a late completion comes before a takeover's listing or not at all" {
  with_server(() => {
    expect send("setup", "OPEN disk 8\nTAKE disk\nPOP disk 1 7 1") == "OK\nOK 0 1 none\nOK"
    (used, taken) = simulate(() => {
      tasks.all(() => send("old", "USED disk 1 1"), () => send("new", "TAKE disk"))
    })

    wait(heal_time)
    restart(:power_loss)
    chains = send("reader", "RECOVER disk")
    expect chains is "OK 0" | "OK 1\n1 7"
    was_used = chains == "OK 0"
    was_taken = send("reader", "USED disk 0 1") == "ERR not_owner"
    (count, rows) = if was_used { (0, "") } else { (1, "\n1 7") }

    expect if used == "ERR not_owner" {
      was_taken and not was_used
    } else {
      fits_reply(used, was_used)
    }

    expect fits_reply(if taken == "OK {count} 2 7{rows}" { "OK" } else { taken }, was_taken)
    expect send("last", "TAKE disk") == "OK {count} {if was_taken { 3 } else { 2 }} 7{rows}"
  })
}
