// chain-journal --listen HOST:PORT [--data DIR]
//
// Remembers which descriptor chains a storage backend has in flight. README.md has the protocol.
import cli
import conns
import net
import serving
import system
import server/config
import server/wal
import ./journal { Journal }
import ./records
import ./server
import ./session
import ./state
import ./storage

data Options is cli.Cli {
  listen: net.Address,  // where backends and operators connect
  data: cli.File?,      // the folder that holds the journal (data by default)
}

// The other modules' claims are about these functions, so nothing may go around them.
claim never uses state.State.apply except [journal.commit, records.replay]
claim never uses state.State.apply_v1 except [records.replay]
claim never uses state.State.restore except [records.replay]
claim never uses state.State.restore_removed except [records.replay]
claim never uses records.replay except [storage.load]
claim never uses wal.write except [journal.commit]
claim never uses journal.commit except [Journal.execute]
claim never uses Journal.execute except [session.Session.run_requests]
claim never uses Journal.end_session except [server.Server.end_session]
claim never uses session.Session.release_replies except [server.Server.answer_due_sessions]
claim never uses conns.Conns.send except [server.Server.send_replies]
claim never uses conns.Conns.close except [server.Server.send_replies]
claim never uses conns.Conns.abort except [server.Server.send_replies]
claim never uses session.Session.clear_outbox except [server.Server.send_replies]
claim never uses Net.write except [conns.Conns.add, conns.Conns.wait, conns.Conns.wait_and_accept]

// The exit code is 2 for a bad option, 3 if the data is in use, 4 if it's damaged, and 1 for any
// other failure.
pub fn main() {
  system.private_file_modes()
  Options { listen: address, data } = cli.read<Options>("chain-journal")
  config.reserve_port(address.host, address.port)  // Clients wait while the WAL is replayed.
  (writer, state) = storage.load(data?.path() else "data")

  _serving = serving.begin()
  listener = net.listen(address.host, address.port)
  port = LocalPort.of_conn(listener) else address.port.number()
  with wal.Wal = take writer, Journal = journal.RealJournal { state } {
    storage.run_with_writer(() => {
      Console.line("listening on {address.line_with_port(port)}")
      server.serve(listener)
    })
  }
}
