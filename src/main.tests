// These tests run the real main on a simulated network, disk and clock.
import tasks
import server/scenarios { checkpoint, send_sigterm, write_bytes }

with scenarios

fn with_server(scenario: fn()) {
  scenarios.run(main, settings: ["--listen", "127.0.0.1:8090"], scenario)
}

// Sends lines on the named connection, which stays open. Returns the replies without their last
// newline, so it's empty if there were none.
fn send(connection: Str, lines: Str) -> Text {
  write_bytes(connection, "{lines}\n", 10s).bytes().utf8_lossy().trim_end()
}

test "a queue can be opened again, but only with the same size" {
  with_server(() => {
    expect send("a", "OPEN disk 8") == "OK"
    expect send("b", "OPEN disk 8\nOPEN disk 16\nOPEN other 16") == "OK\nERR size_differs\nOK"
  })
}

test "when two backends open a queue at once with different sizes, only one succeeds" {
  with_server(() => {
    replies =
      simulate(only: [], () => tasks.map([4, 8], size => send("{size}", "OPEN disk {size}")))
    expect replies.sorted() == ["ERR size_differs", "OK"]
  })
}

test "a request may arrive in pieces, and may end with CR LF" {
  with_server(() => {
    expect write_bytes("a", "OPEN disk 1", 1s).bytes() == ""
    expect send("a", "6\r") == "OK"
    expect send("a", "OPEN disk 16") == "OK"
  })
}

test "a line that isn't a command closes the connection, and the lines after it aren't run" {
  (line, refusal) =
    each(("POST / HTTP/1.1", "unknown_command"), ("OPEN {"x".repeat(300)} 8", "line_too_long"))
  with_server(() => {
    reply = write_bytes("stranger", "{line}\nOPEN disk 8\n", 1s)
    expect reply.bytes() == "ERR {refusal}\n"
    expect reply.is_closed()
    expect send("backend", "OPEN disk 4") == "OK"
  })
}

test "a shutdown doesn't wait long for an idle client" {
  with_server(() => {
    expect send("a", "OPEN disk 8") == "OK"
    since = checkpoint()
    send_sigterm()
    expect since.exit_codes() == [0]
    elapsed_ms = checkpoint().at - since.at
    expect elapsed_ms < 1000
  })
}
