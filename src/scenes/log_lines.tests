// What the operator reads on standard error.
import server/scenarios { checkpoint }
import ./helpers { send, with_server }

with scenarios

test "rejected completions and recoveries are logged with their queue and heads" {
  with_server(() => {
    since = checkpoint()
    _ = send("a", "OPEN disk 8\nPOP disk 5 0\nPOP disk 2 1\nPOP disk 3 2\nUSED disk 3\nLIST")
    _ = send("a", "USED disk 3\nRECOVER disk\nRECOVER other")
    expect since.log_lines() == [
      `warn: rejected a completion queue="disk" head=3 reason="not_in_flight"`,
      `info: recovering a queue queue="disk" in_flight=2 heads="5 2"`,
      `warn: rejected a recovery queue="other" reason="no_queue"`,
    ]
  })
}

test "each not_owner is logged once, and no other refused pop is" {
  with_server(() => {
    since = checkpoint()
    _ = send("a", "OPEN disk 8\nPOP disk 5 0 7\nUSED disk 2 9\nPOP disk 8 0")
    expect since.log_lines() == [
      `warn: rejected a pop queue="disk" head=5 reason="not_owner" token=7`,
      `warn: rejected a completion queue="disk" head=2 reason="not_owner" token=9`,
    ]
  })
}

test "a takeover is logged as a recovery is, with its token" {
  with_server(() => {
    since = checkpoint()
    _ = send("a", "OPEN disk 8\nPOP disk 5 0\nPOP disk 2 1\nTAKE disk\nTAKE other")
    _ = send("a", "POP disk 5 0\nUSED disk 2")
    expect since.log_lines() == [
      `info: taking a queue over queue="disk" in_flight=2 heads="5 2" token=1`,
      `warn: rejected a takeover queue="other" reason="no_queue"`,
      `warn: rejected a pop queue="disk" head=5 reason="not_owner"`,
      `warn: rejected a completion queue="disk" head=2 reason="not_owner"`,
    ]
  })
}

test "each removal is logged with its queue, and a refused one with the reason too" {
  with_server(() => {
    since = checkpoint()
    _ = send("a", "OPEN disk 8\nPOP disk 5 0\nDROP disk\nUSED disk 5\nDROP disk\nDROP disk")
    expect since.log_lines() == [
      `warn: rejected a removal queue="disk" reason="not_empty"`,
      `info: removing a queue queue="disk"`,
      `warn: rejected a removal queue="disk" reason="no_queue"`,
    ]
  })
}

test "a large recovery's log line has its count, and its first 128 heads" {
  with_server(() => {
    heads = List.filled_by(130, number => "{32_767 - number}")
    pops = List.filled_by(130, index => "POP disk {heads[index]} {index}")
    _ = send("a", "OPEN disk 32768\n{pops.join("\n")}")
    since = checkpoint()
    _ = send("a", "RECOVER disk")
    expect since.log_lines() == [
      "info: recovering a queue queue=\"disk\" in_flight=130 heads=\"{heads[..128].join(" ")}\"",
    ]
  })
}
