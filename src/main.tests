// These tests run the real main on a simulated network, disk and clock.
import tasks
import server/scenarios { checkpoint, close, send_sigterm, wait, write_bytes }

with scenarios

fn with_server(scenario: fn()) {
  scenarios.run(main, settings: ["--listen", "127.0.0.1:8090"], scenario)
}

// Sends lines on the named connection, which stays open. Returns the replies without their last
// newline, so it's empty if there were none.
fn send(connection: Str, lines: Str) -> Text {
  write_bytes(connection, "{lines}\n", 10s).bytes().utf8_lossy().trim_end()
}

test "a queue can be opened again, but only with the same size" {
  with_server(() => {
    expect send("a", "OPEN disk 8") == "OK"
    expect send("b", "OPEN disk 8\nOPEN disk 16\nOPEN other 16") == "OK\nERR size_differs\nOK"
  })
}

test "when two backends open a queue at once with different sizes, only one succeeds" {
  with_server(() => {
    replies =
      simulate(only: [], () => tasks.map([4, 8], size => send("{size}", "OPEN disk {size}")))
    expect replies.sorted() == ["ERR size_differs", "OK"]
  })
}

test "a recovering backend gets the heads in flight in available-index order" {
  with_server(() => {
    expect send("old", "OPEN disk 8") == "OK"
    for report in ["POP disk 5 65534", "POP disk 7 65535", "POP disk 1 1", "POP disk 2 0"] {
      expect send("old", report) == "OK"
    }

    expect send("old", "USED disk 7") == "OK"
    close("old")

    expect send("new", "RECOVER disk") == "OK 3\n5 65534\n2 0\n1 1"
    expect send("new", "USED disk 2\nRECOVER disk") == "OK\nOK 2\n5 65534\n1 1"
  })
}

test "an operator sees every queue's size and count, by name" {
  with_server(() => {
    expect send("operator", "LIST") == "OK 0"
    _ = send("backend", "OPEN b 8\nOPEN a 4\nPOP b 0 0\nPOP b 1 1")
    expect send("operator", "LIST") == "OK 2\na 4 0\nb 8 2"
  })
}

test "a refused request changes nothing, and the connection stays open" {
  (request, refusal) = each(
    ("USED disk 2", "not_in_flight"),
    ("USED other 1", "no_queue"),
    ("POP other 1 10", "no_queue"),
    ("RECOVER other", "no_queue"),
    ("POP disk 2 15", "too_far"),
    ("POP disk 1 11", "head_in_flight"),
    ("POP disk 2 10", "index_in_flight"),
    ("POP disk 4 11", "bad_head"),
    ("POP disk 2 65547", "bad_index"),
    ("OPEN disk 8", "size_differs"),
    ("USED disk", "bad_arguments"),
  )
  with_server(() => {
    expect send("a", "OPEN disk 4\nPOP disk 1 10") == "OK\nOK"
    expect send("a", request) == "ERR {refusal}"
    expect send("a", "RECOVER disk\nLIST") == "OK 1\n1 10\nOK 1\ndisk 4 1"
  })
}

test "when several connections pop or complete one head at once, only one succeeds" {
  with_server(() => simulate(only: [], () => {
    expect send("setup", "OPEN disk 8") == "OK"
    pops = tasks.map_index(3, i => send("{i}", "POP disk 1 {i}"))
    expect pops.sorted() == ["ERR head_in_flight", "ERR head_in_flight", "OK"]
    completions = tasks.map_index(3, i => send("{i}", "USED disk 1"))
    expect completions.sorted() == ["ERR not_in_flight", "ERR not_in_flight", "OK"]
  }))
}

test "a line that a dying backend didn't finish isn't taken for a report" {
  with_server(() => {
    expect send("old", "OPEN disk 16\nPOP disk 1 0\nPOP disk 12 1") == "OK\nOK\nOK"
    expect write_bytes("old", "USED disk 1", 1s).bytes() == ""
    close("old")
    wait(1s)
    expect send("new", "RECOVER disk") == "OK 2\n1 0\n12 1"
  })
}

test "a request may arrive in pieces, and may end with CR LF" {
  with_server(() => {
    expect write_bytes("a", "OPEN disk 1", 1s).bytes() == ""
    expect send("a", "6\r") == "OK"
    expect send("a", "OPEN disk 16") == "OK"
  })
}

test "a line that isn't a command closes the connection, and the lines after it aren't run" {
  (line, refusal) =
    each(("POST / HTTP/1.1", "unknown_command"), ("OPEN {"x".repeat(300)} 8", "line_too_long"))
  with_server(() => {
    reply = write_bytes("stranger", "{line}\nOPEN disk 8\n", 1s)
    expect reply.bytes() == "ERR {refusal}\n"
    expect reply.is_closed()
    expect send("backend", "OPEN disk 4") == "OK"
  })
}

test "a shutdown doesn't wait long for an idle client" {
  with_server(() => {
    expect send("a", "OPEN disk 8") == "OK"
    since = checkpoint()
    send_sigterm()
    expect since.exit_codes() == [0]
    elapsed_ms = checkpoint().at - since.at
    expect elapsed_ms < 1000
  })
}
