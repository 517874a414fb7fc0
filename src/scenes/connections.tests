// Reading lines, and clients that are slow, new, or there at a shutdown.
import tasks
import server/scenarios {
  checkpoint, close, send_sigterm, set_disk_fault, start, wait, write_bytes, write_bytes_until,
}
import ./helpers { long_name, open_many_queues, send, send_without_reading, with_server }

with scenarios

// **Lines**

test "a line that a dying backend didn't finish isn't taken for a report" {
  with_server(() => {
    expect send("old", "OPEN disk 16\nPOP disk 1 0\nPOP disk 12 1") == "OK\nOK\nOK"
    expect write_bytes("old", "USED disk 1", 1s).bytes() == ""
    close("old")
    wait(1s)
    expect send("new", "RECOVER disk") == "OK 2\n1 0\n12 1"
  })
}

test "a request may arrive in pieces, and may end with CR LF" {
  with_server(() => {
    expect write_bytes("a", "OPEN disk 1", 1s).bytes() == ""
    expect send("a", "6\r") == "OK"
    expect send("a", "OPEN disk 16") == "OK"
  })
}

test "a line that isn't a command closes the connection, and the lines after it aren't run" {
  (line, refusal) =
    each(("POST / HTTP/1.1", "unknown_command"), ("OPEN {"x".repeat(300)} 8", "line_too_long"))
  with_server(() => {
    reply = write_bytes("stranger", "{line}\nOPEN disk 8\n", 1s)
    expect reply.bytes() == "ERR {refusal}\n"
    expect reply.is_closed()
    expect send("backend", "OPEN disk 4") == "OK"
  })
}

test "a name that isn't UTF-8 is a bad name, and the requests after it are run" {
  with_server(() => {
    reply = write_bytes("a", concat(["OPEN d", [0xe9], "sk 8\nOPEN disk 8\n"]), 1s)
    expect reply.bytes() == "ERR bad_name\nOK\n" and not reply.is_closed()
  })
}

test "a line may have 256 bytes with its ending and no more, however it's split" {
  ending = each("\n", "\r\n")
  split_at = each(1, 255)
  with_server(() => {
    longest = "OPEN disk 8".pad_end(256 - ending.size) + ending
    expect write_bytes("a", longest[..split_at], 1s).bytes() == ""
    expect write_bytes("a", longest[split_at..], 1s).bytes() == "OK\n"

    too_long = "OPEN other 8".pad_end(257 - ending.size) + ending
    expect write_bytes("a", too_long[..split_at], 1s).bytes() == ""
    reply = write_bytes("a", too_long[split_at..], 1s)
    expect reply.bytes() == "ERR line_too_long\n" and reply.is_closed()
    expect send("b", "LIST") == "OK 1\ndisk 8 0"
  })
}

// **Slow and silent clients**

test "a client that doesn't read is held back, delays nobody, and later gets every reply" {
  with_server(() => {
    listing = open_many_queues()
    send_without_reading("slow", "{"LIST\n".repeat(200)}OPEN last 8\n")
    wait(5s)
    expect send("other", "RECOVER last") == "ERR no_queue"

    expect write_bytes("slow", "", 10s).bytes() == "{listing.repeat(200)}OK\n"
    expect send("slow", "RECOVER last") == "OK 0"
  })
}

test "a client that disconnects while it's held back has its backlog dropped" {
  with_server(() => {
    _ = open_many_queues()
    send_without_reading("slow", "{"LIST\n".repeat(500)}OPEN last 8\n")
    wait(5s)
    close("slow")
    wait(5s)
    expect send("other", "RECOVER last") == "ERR no_queue"
  })
}

test "a client that takes none of its replies is disconnected after a minute, and not before" {
  // Both overflow the socket, but only the larger number has the client held back.
  requests = each(30, 200)
  (delay, is_disconnected) = each((55s, false), (65s, true))
  with_server(() => {
    listing = open_many_queues()
    send_without_reading("slow", "LIST\n".repeat(requests))
    wait(delay, jumps: 10)

    reply = write_bytes("slow", "", 1s)
    expect reply.is_closed() == is_disconnected
    expect (reply.bytes() == listing.repeat(requests)) == not is_disconnected
    expect send("other", "LIST") == listing.trim_end()
  })
}

test "a client that's silent for ten minutes is disconnected, and its chains stay in flight" {
  with_server(() => {
    expect send("idle", "OPEN disk 8\nPOP disk 1 0") == "OK\nOK"
    wait(9m, jumps: 3)
    expect not write_bytes("idle", "", 1s).is_closed()
    wait(1m, jumps: 3)
    expect write_bytes("idle", "", 1s).is_closed()
    expect send("new", "RECOVER disk") == "OK 1\n1 0"
  })
}

// **New connections to a busy server**

test "backends that connect to a busy server don't wait for one sync each" {
  with_server(() => {
    expect send("worker", "OPEN disk 8") == "OK"
    set_disk_fault(:slow(1s))
    (_, replies) = tasks.all(
      () => send("worker", "POP disk 0 0\nUSED disk 0"),
      () => {
        wait(500ms)
        tasks.map_index(40, i => write_bytes("{i}", "TAKE disk\n", 5s).bytes().utf8_lossy())
      },
    )
    expect replies.count(reply => reply.starts_with("OK 0 ")) == 40
  })
}

const sync_time = 1s

// A request may just miss one sync, and then has to wait for that and for its own.
fn expect_prompt_reply(connection: Str, request: Str) {
  reply = write_bytes(connection, "{request}\n", sync_time * 2 + 400ms)
  expect reply.bytes().starts_with("OK")
}

type Workers = Int where 1 <= it <= 3
type Newcomers = Int where 1 <= it <= 40
type GapMs = Int where 0 <= it <= 150

test "on a busy server, no request waits over two syncs, on an old connection or a new one" (
  workers: Workers,
  has_backlog: Bool,
  newcomers: Newcomers,
  gap_ms: GapMs,
  they_leave: Bool,
) {
  with_server(() => {
    listing = open_many_queues()
    queue = long_name(0)
    for i in 0..workers { expect send("worker{i}", "OPEN {queue} 8") == "OK" }
    set_disk_fault(:slow(sync_time))
    tasks.all(
      () => tasks.map_index(workers, i => {
        for _ in 0..4 { expect_prompt_reply("worker{i}", "TAKE {queue}") }
      }),

      // This client's replies take several rounds, in which the server never waits for a socket.
      () => if has_backlog {
        _ = write_bytes_until("setup", "TAKE {queue}\nLIST\n".repeat(100), 60s, reply => {
          reply.bytes().size > 100 * listing.size
        })
      },
      () => tasks.map_index(newcomers, i => {
        wait(500ms + Duration.from_ms(gap_ms * i))
        expect_prompt_reply("new{i}", "TAKE {queue}")
        if they_leave { close("new{i}") }
      }),
    )
  })
}

// **Shutdown**

// Sends SIGTERM, and returns what the connection gets if it begins to read after the delay.
fn read_during_shutdown(connection: Str, delay: Duration) -> Text {
  (_, reply) = tasks.all(
    () => send_sigterm(),
    () => {
      wait(delay)
      write_bytes(connection, "", 1s)
    },
  )
  reply.bytes().utf8_lossy()
}

test "a shutdown doesn't wait long for an idle client" {
  with_server(() => {
    expect send("a", "OPEN disk 8") == "OK"
    since = checkpoint()
    send_sigterm()
    expect since.exit_codes() == [0]
    elapsed_ms = checkpoint().at - since.at
    expect elapsed_ms < 1000
  })
}

test "a shutdown gives a client half a second to take its replies" {
  (delay, gets_all) = each((400ms, true), (600ms, false))
  with_server(() => {
    listing = open_many_queues()
    send_without_reading("slow", "LIST\n".repeat(30))
    wait(1s)
    expect (read_during_shutdown("slow", delay) == listing.repeat(30)) == gets_all
  })
}

test "a shutdown confirms every pop that it has kept, even to a client that's held back" {
  with_server(() => {
    _ = open_many_queues()
    expect send("slow", "OPEN disk 128") == "OK"
    requests = List.filled_by(100, head => "POP disk {head} {head}\nLIST\n").join("")
    send_without_reading("slow", requests)
    wait(1s)
    confirmed = read_during_shutdown("slow", 100ms).lines().count(line => line == "OK")
    expect 0 < confirmed < 100

    start([])
    expect send("new", "RECOVER disk").lines()[0] == "OK {confirmed}"
  })
}

test "a shutdown confirms a report that's being synced" {
  with_server(() => {
    expect send("a", "OPEN disk 8") == "OK"
    set_disk_fault(:slow(1s))
    (reply, _) = tasks.all(
      () => send("a", "POP disk 1 0"),
      () => {
        wait(100ms)
        send_sigterm()
      },
    )
    expect reply == "OK"
  })
}
