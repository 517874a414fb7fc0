// Once the disk has refused a pop, that connection's later pops wait for it to come again.
import tasks
import server/scenarios { close, set_disk_fault, wait }
import ./helpers { heal_disk, heal_time_with_copy, send, send_to_full_disk, with_server }

with scenarios

// Leaves head 0 in flight at 10, with the pops at 11 and 12 refused on the connection "a".
fn leave_a_gap() {
  expect send("a", "OPEN gap 8\nPOP gap 0 10") == "OK\nOK"
  expect send_to_full_disk("a", "POP gap 1 11\nPOP gap 2 12") == "ERR not_saved\nERR not_saved"
}

// **Which pops have to wait**

test "a replacement doesn't skip the chains whose pops the disk refused" {
  with_server(() => {
    expect send("old", "OPEN q 8\nPOP q 0 10") == "OK\nOK"
    expect send_to_full_disk("old", "POP q 1 11\nPOP q 2 12") == "ERR not_saved\nERR not_saved"
    _ = send("old", "POP q 3 13")
    expect send("new", "TAKE q") == "OK 1 1 10\n0 10"
  })
}

test "after a refused pop, only new chains in that queue are refused, and other reasons come first" {
  (request, answer) = each(
    ("POP gap 3 13", "ERR not_saved"),
    ("POP gap 2 12", "ERR not_saved"),
    ("POP gap 3 9", "ERR not_saved"),
    ("POP gap 1 12", "ERR not_saved"),
    ("POP gap 2 11", "ERR not_saved"),
    ("POP gap 3 19", "ERR too_far"),
    ("POP gap 8 13", "ERR bad_head"),
    ("POP gap 0 13", "ERR head_in_flight"),
    ("POP gap 3 10", "ERR index_in_flight"),
    ("POP gap 3 13 1", "ERR not_owner"),
    ("POP gap 0 10", "OK"),
    ("USED gap 0", "OK"),
    ("OPEN gap 8", "OK"),
    ("DROP gap", "ERR not_empty"),
    ("RECOVER gap", "OK 1\n0 10"),
    ("POP other 1 11", "OK"),
    ("TAKE other", "OK 0 1 none"),
    ("DROP other", "OK"),
  )
  with_server(() => {
    expect send("a", "OPEN other 8") == "OK"
    leave_a_gap()
    expect send("a", "{request}\nPOP gap 4 14") == "{answer}\nERR not_saved"
  })
}

test "a refused pop is waited for even if a failed sync turned its reply into unconfirmed" {
  with_server(() => {
    expect send("a", "OPEN gap 8") == "OK"
    set_disk_fault(:error)
    expect send("a", "POP gap 0 10") == "ERR unconfirmed"
    expect send("a", "POP gap 1 11") == "ERR unconfirmed"  // The WAL now refuses records.

    heal_disk(heal_time_with_copy)
    expect send("a", "POP gap 2 12\nRECOVER gap") == "ERR not_saved\nOK 1\n0 10"
    expect send("a", "POP gap 0 10\nPOP gap 1 11\nPOP gap 2 12") == "OK\nOK\nOK"
  })
}

test "when several connections have pops refused at once, each waits only for its own" {
  with_server(() => simulate(only: [], () => {
    expect send("setup", "OPEN gap 8") == "OK"
    set_disk_fault(:full)
    refusals = tasks.map_index(3, i => send("{i}", "POP gap {i} {i}"))
    expect refusals.all(reply => reply == "ERR not_saved")
    heal_disk()

    requests = ["POP gap 0 0\nPOP gap 3 3", "POP gap 4 4", "POP gap 5 5\nPOP gap 2 2"]
    replies = tasks.map_index(3, i => send("{i}", requests[i]))
    expect replies == ["OK\nOK", "ERR not_saved", "ERR not_saved\nOK"]
    close("1")
    expect send("1", "POP gap 4 4\nRECOVER gap") == "OK\nOK 4\n0 0\n2 2\n3 3\n4 4"
  }))
}

// **What ends the wait**

test "pops are accepted again once the first that was refused comes again, and may then skip" {
  with_server(() => {
    leave_a_gap()
    expect send_to_full_disk("a", "POP gap 1 11") == "ERR not_saved"
    expect send("a", "POP gap 2 12") == "ERR not_saved"
    expect send("a", "POP gap 1 11\nPOP gap 3 13") == "OK\nOK"
    expect send("a", "RECOVER gap") == "OK 3\n0 10\n1 11\n3 13"
  })
}

test "a refused pop that comes again lets the others in, even if it then adds no chain" {
  (elsewhere, again, answer) = each(
    ("POP gap 1 11", "POP gap 1 11", "OK"),
    ("POP gap 1 12", "POP gap 1 11", "ERR head_in_flight"),
    ("POP gap 2 11", "POP gap 1 11", "ERR index_in_flight"),
    ("POP gap 2 12", "POP gap 1 11 7", "ERR not_owner"),
  )
  with_server(() => {
    leave_a_gap()
    expect send("b", elsewhere) == "OK"
    expect send("a", "POP gap 3 13\n{again}\nPOP gap 3 13") == "ERR not_saved\n{answer}\nOK"
  })
}

test "a takeover ends the wait for a refused pop, unless it's refused too" {
  taker = each("a", "b")
  with_server(() => {
    leave_a_gap()
    expect send_to_full_disk(taker, "TAKE gap") == "ERR not_saved"
    expect send("a", "POP gap 3 13") == "ERR not_saved"
    expect send(taker, "TAKE gap") == "OK 1 1 10\n0 10"
    expect send("a", "POP gap 3 13\nPOP gap 3 13 1") == "ERR not_owner\nOK"
  })
}

test "a removal ends the wait for a refused pop, unless it's refused too" {
  with_server(() => {
    expect send("a", "OPEN spare 2") == "OK"
    expect send_to_full_disk("a", "POP spare 0 5\nDROP spare") == "ERR not_saved\nERR not_saved"
    expect send("a", "POP spare 1 6") == "ERR not_saved"
    expect send("b", "DROP spare\nOPEN spare 4") == "OK\nOK"
    expect send("a", "POP spare 1 0\nRECOVER spare") == "OK\nOK 1\n1 0"
  })
}
