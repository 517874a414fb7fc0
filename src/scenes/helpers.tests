// What the scenes in this folder share. A scene runs the real main on a simulated network, disk and
// clock.
import server/scenarios { kill, power_loss, send_sigterm, set_disk_fault, start, wait, write_bytes }
import ../main

pub fn with_server(autostart: Bool = true, scene: fn()) {
  scenarios.run(main.main, autostart: autostart, settings: ["--listen", "127.0.0.1:8090"], scene)
}

// Sends lines on the named connection, which stays open. Returns the replies without their last
// newline, so it's empty if there were none.
pub fn send(connection: Str, lines: Str) -> Text {
  write_bytes(connection, "{lines}\n", 10s).bytes().utf8_lossy().trim_end()
}

// Sends requests, and leaves their replies in the socket.
pub fn send_without_reading(connection: Str, requests: Str) {
  expect write_bytes(connection, requests, 0s).bytes() == ""
}

pub type Stop = kill | power_loss | sigterm

pub fn stop_server(stop: Stop) {
  match stop {
    :kill => kill()
    :power_loss => power_loss()
    :sigterm => send_sigterm()
  }
}

pub fn restart(stop: Stop) {
  stop_server(stop)
  start([])
}

// The test runs once for each kind of stop, with a checkpoint before it and without one.
pub fn restart_in_each_way() {
  if each(false, true) { wait_for_checkpoint() }
  restart(each(Stop.all))
}

// The server takes a checkpoint within an hour of any write. A few long jumps get there cheaply.
pub fn wait_for_checkpoint() { wait(2h, jumps: 4) }

// After a disk fault, the server goes on refusing records until it has tried the disk again. That
// takes longer if it has to copy all of its records first.
pub const heal_time = 5s
pub const heal_time_with_copy = 1m

pub fn heal_disk(time: Duration = heal_time) {
  set_disk_fault(:ok)
  wait(time)
}

// Sends lines while the disk refuses records, and returns their replies once it has healed.
pub fn send_to_full_disk(connection: Str, lines: Str) -> Text {
  set_disk_fault(:full)
  replies = send(connection, lines)
  heal_disk()
  replies
}

// Whether a change may have got this reply under faults, given whether it turned out to be kept.
pub fn fits_reply(reply: Str, was_kept: Bool) -> Bool {
  match reply {
    "OK" => was_kept
    "ERR not_saved" => not was_kept
    else => reply is "" | "ERR unconfirmed"
  }
}

pub fn long_name(number: Int) -> Text { number.zero_pad(64) }

// Opens queues with the first 50 long names. Returns the reply that `LIST` then gets, which is
// about 3.5 KB.
pub fn open_many_queues() -> Text {
  names = List.filled_by(50, number => long_name(number))
  _ = send("setup", names.map(name => "OPEN {name} 8").join("\n"))
  "OK 50\n{names.map(name => "{name} 8 0\n").join("")}"
}

// Leaves head 3 in flight at 65534, and takes the furthest index round to 65532 in long strides.
pub fn lap_a_slow_chain() {
  expect send("a", "OPEN lap 20000\nPOP lap 3 65534") == "OK\nOK"
  for index in [15_000, 30_000, 46_000, 65_532] {
    expect send("a", "POP lap 1 {index}\nUSED lap 1") == "OK\nOK"
  }
}
