// Opening and listing queues, and reporting and recovering their chains.
import tasks
import server/scenarios { close }
import ./helpers { lap_a_slow_chain, restart, restart_in_each_way, send, with_server }

with scenarios

// **Opening and listing**

test "a queue can be opened again, but only with the same size" {
  with_server(() => {
    expect send("a", "OPEN disk 8") == "OK"
    expect send("b", "OPEN disk 8\nOPEN disk 16\nOPEN other 16") == "OK\nERR size_differs\nOK"
  })
}

test "when two backends open a queue at once with different sizes, only one succeeds" {
  with_server(() => {
    replies =
      simulate(only: [], () => tasks.map([4, 8], size => send("{size}", "OPEN disk {size}")))
    expect replies.sorted() == ["ERR size_differs", "OK"]
  })
}

test "an operator sees every queue's size and count, by name" {
  with_server(() => {
    expect send("operator", "LIST") == "OK 0"
    _ = send("backend", "OPEN b 8\nOPEN a 4\nPOP b 0 0\nPOP b 1 1")
    expect send("operator", "LIST") == "OK 2\na 4 0\nb 8 2"
  })
}

// **Reports and recoveries**

test "a recovering backend gets the heads in flight in available-index order" {
  with_server(() => {
    expect send("old", "OPEN disk 8") == "OK"
    for report in ["POP disk 5 65534", "POP disk 7 65535", "POP disk 1 1", "POP disk 2 0"] {
      expect send("old", report) == "OK"
    }

    expect send("old", "USED disk 7") == "OK"
    close("old")

    expect send("new", "RECOVER disk") == "OK 3\n5 65534\n2 0\n1 1"
    expect send("new", "USED disk 2\nRECOVER disk") == "OK\nOK 2\n5 65534\n1 1"
  })
}

test "a refused request changes nothing, and the connection stays open" {
  (request, refusal) = each(
    ("USED disk 2", "not_in_flight"),
    ("USED other 1", "no_queue"),
    ("POP other 1 10", "no_queue"),
    ("RECOVER other", "no_queue"),
    ("TAKE other", "no_queue"),
    ("DROP other", "no_queue"),
    ("DROP disk", "not_empty"),
    ("DROP other 1", "bad_arguments"),
    ("POP disk 2 15", "too_far"),
    ("POP disk 1 11", "head_in_flight"),
    ("POP disk 2 10", "index_in_flight"),
    ("POP disk 4 11", "bad_head"),
    ("POP disk 2 65547", "bad_index"),
    ("OPEN disk 8", "size_differs"),
    ("USED disk", "bad_arguments"),
    ("USED disk 1 0", "bad_token"),
    ("USED other 1 x", "bad_token"),
    ("USED other 1 1", "no_queue"),
    ("POP other 1 10 1", "no_queue"),

    // A queue that has never been taken accepts no token, whatever else is wrong with the report.
    ("USED disk 1 1", "not_owner"),
    ("USED disk 2 1", "not_owner"),
    ("POP disk 2 11 1", "not_owner"),
    ("POP disk 1 10 1", "not_owner"),
    ("POP disk 4 11 1", "not_owner"),
  )
  with_server(() => {
    expect send("a", "OPEN disk 4\nPOP disk 1 10") == "OK\nOK"
    expect send("a", request) == "ERR {refusal}"
    expect send("a", "RECOVER disk\nLIST") == "OK 1\n1 10\nOK 1\ndisk 4 1"
  })
}

test "when several connections pop or complete one head at once, only one succeeds" {
  with_server(() => simulate(only: [], () => {
    expect send("setup", "OPEN disk 8") == "OK"
    pops = tasks.map_index(3, i => send("{i}", "POP disk 1 {i}"))
    expect pops.sorted() == ["ERR head_in_flight", "ERR head_in_flight", "OK"]
    completions = tasks.map_index(3, i => send("{i}", "USED disk 1"))
    expect completions.sorted() == ["ERR not_in_flight", "ERR not_in_flight", "OK"]
  }))
}

// **Slow chains, and the furthest index**

test "a slow chain doesn't stop its queue" {
  with_server(() => {
    expect send("a", "OPEN slow 4\nPOP slow 0 0") == "OK\nOK"
    for index in 1..=5 {
      expect send("a", "POP slow 1 {index}\nUSED slow 1") == "OK\nOK"
    }

    expect send("a", "POP slow 2 6\nRECOVER slow") == "OK\nOK 2\n0 0\n2 6"

    expect send("a", "POP slow 1 11\nPOP slow 1 1") == "ERR too_far\nERR too_far"
    expect send("a", "POP slow 1 10\nPOP slow 3 6\nPOP slow 3 7") == "OK\nERR index_in_flight\nOK"
    expect send("a", "RECOVER slow") == "OK 4\n0 0\n2 6\n3 7\n1 10"

    expect send("a", "POP slow 0 0\nPOP slow 0 11") == "OK\nERR head_in_flight"
    expect send("a", "USED slow 3\nPOP slow 3 14") == "OK\nOK"
    expect send("a", "RECOVER slow") == "OK 4\n0 0\n2 6\n1 10\n3 14"
  })
}

test "a chain from an earlier lap stays first, through checkpoints and any kind of restart" {
  with_server(() => {
    lap_a_slow_chain()
    expect send("a", "POP lap 0 65534\nPOP lap 2 65533") == "OK\nOK"
    restart_in_each_way()

    expect send("b", "RECOVER lap") == "OK 3\n3 65534\n2 65533\n0 65534"
    expect send("b", "POP lap 1 65534\nUSED lap 0") == "ERR index_in_flight\nOK"
    restart_in_each_way()
    expect send("c", "RECOVER lap") == "OK 2\n3 65534\n2 65533"
    expect send("c", "POP lap 1 65534\nRECOVER lap") == "OK\nOK 3\n3 65534\n2 65533\n1 65534"
  })
}

test "repeating an old chain's pop moves nothing, even if its index has come round again" {
  with_server(() => {
    lap_a_slow_chain()
    expect send("a", "POP lap 3 65534\nPOP lap 1 19997") == "OK\nERR too_far"
    expect send("a", "POP lap 1 45532\nRECOVER lap") == "OK\nOK 2\n3 65534\n1 45532"
  })
}

test "in the largest queue, the index opposite the furthest is ahead, and stays so at a restart" {
  with_server(() => {
    expect send("a", "OPEN big 32768\nPOP big 0 0\nPOP big 1 1\nPOP big 2 32769")
      == "OK\nOK\nOK\nOK"
    expect send("a", "RECOVER big") == "OK 3\n0 0\n1 1\n2 32769"
    restart(:kill)
    expect send("b", "RECOVER big") == "OK 3\n0 0\n1 1\n2 32769"
  })
}

test "a late pop on a drained queue moves the furthest index back" {
  with_server(() => {
    expect send("a", "OPEN d 8\nPOP d 0 11\nUSED d 0\nPOP d 1 10") == "OK\nOK\nOK\nOK"
    expect send("b", "TAKE d") == "OK 1 1 10\n1 10"
  })
}
