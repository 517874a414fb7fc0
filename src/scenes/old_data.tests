// Data that earlier versions wrote still opens.
import codec
import server/scenarios { start, write_file }
import ./helpers { restart_in_each_way, send, with_server }

with scenarios

fn with_old_wal(hex: [Text], scenario: fn()) {
  with_server(autostart: false, () => {
    var contents = codec.from_hex(hex.join("")) else panic("it's hex")
    contents.grow_to(69_632, 0)
    write_file("data/journal.0", contents)
    write_file("data/journal.1", "\n{"-".repeat(62)}\n")
    start([])
    scenario()
  })
}

// The start of data/journal.0, as the first version left it when it was killed after `OPEN big
// 32768`, `POP big 0 0`, `POP big 1 1` and `POP big 2 32769`. It took that last pop for a late one.
const first_version_wal: List<Text> = [
  "0a323138343231333439362031200a0a3330373732363030303520313520c12073c2971743626967",
  "1900800a0a3335363135363235373520313520c12073c2e30e4362696782aa79a1a000000a0a3839",
  "3735393630393120313520c12073c2e30e4362696782aa79a1a001010a0a36303534313433332031",
  "3520c12073c2e30e4362696782aa79a1a0021901800a",
]

test "a WAL that the first version wrote opens with the order that it gave" {
  with_old_wal(first_version_wal, () => {
    expect send("a", "RECOVER big") == "OK 3\n2 32769\n0 0\n1 1"

    // The same index now counts as ahead, and each pop keeps its meaning from then on.
    expect send("a", "POP big 3 32769") == "OK"
    restart_in_each_way()
    expect send("b", "RECOVER big") == "OK 4\n2 32769\n0 0\n1 1\n3 32769"
    expect send("b", "TAKE big") == "OK 4 1 32769\n2 32769\n0 0\n1 1\n3 32769"
  })
}

// The same, as the second version left it after `OPEN old 4`, `POP old 1 9`, `POP old 2 10` and
// `USED old 2`.
const second_version_wal: List<Text> = [
  "0a323138343231333439362031200a0a39323932323738393020313520c1a0bdc29717436f6c6404",
  "0a0a3233313935323335343020313520c1a0bdc2e30e436f6c6482aa79a1a001090a0a3338353630",
  "343339333220313520c1a0bdc2e30e436f6c6482aa79a1a002fb4a0a0a3133343738393734363420",
  "313520c1a0bdc2c804436f6c64020a",
]

test "a WAL that the second version wrote opens with no queue taken" {
  with_old_wal(second_version_wal, () => {
    expect send("a", "POP old 3 8\nTAKE old") == "OK\nOK 2 1 10\n3 8\n1 9"
  })
}

// The same, as the third version left it after `OPEN old 4`, `OPEN busy 4`, `POP busy 1 9`, `TAKE
// busy` and `TAKE old`.
const third_version_wal: List<Text> = [
  "0a323138343231333439362031200a0a39323932323738393020313520c1a0bdc29717436f6c6404",
  "0a0a36363032383633303820313520c1a0bdc297174462757379040a0a3130373937393139363020",
  "313520c1a0bdc2e30e446275737982aa79a1a001090a0a3334393239343930373920313520c1a0bd",
  "c1de2d44627573790a0a3335393735313836383020313520c1a0bdc1de2d436f6c640a",
]

test "a WAL that the third version wrote opens with its owners, and its queues can be removed" {
  with_old_wal(third_version_wal, () => {
    expect send("a", "LIST\nDROP busy\nDROP old") == "OK 2\nbusy 4 1\nold 4 0\nERR not_empty\nOK"
    restart_in_each_way()
    expect send("b", "LIST\nUSED busy 1") == "OK 1\nbusy 4 1\nERR not_owner"
    expect send("b", "TAKE busy") == "OK 1 3 9\n1 9"
  })
}

// The same, as the fourth version left it after `OPEN fresh 2`, `TAKE fresh`, `DROP fresh`, `OPEN
// gone 1`, `TAKE gone` and `DROP gone`.
const fourth_version_wal: List<Text> = [
  "0a323138343231333439362031200a0a3138353539383832303620313520c1a0bdc2971745667265",
  "7368020a0a38323930333037323020313520c1a0bdc1de2d4566726573680a0a3632393438313031",
  "20313520c1a0bdc109cf4566726573680a0a3431313937333838363420313520c1a0bdc297174467",
  "6f6e65010a0a3335343239363736363720313520c1a0bdc1de2d44676f6e650a0a32343336373931",
  "34353720313520c1a0bdc109cf44676f6e650a",
]

test "a WAL that the fourth version wrote opens with its removed queues' tokens" {
  with_old_wal(fourth_version_wal, () => {
    expect send("a", "RECOVER gone\nOPEN gone 2\nOPEN fresh 2") == "ERR no_queue\nOK\nOK"
    expect send("a", "POP gone 0 0\nPOP fresh 0 0") == "ERR not_owner\nERR not_owner"
    expect send("a", "POP gone 0 0 2\nPOP fresh 0 0 1") == "OK\nOK"
  })
}
