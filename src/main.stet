// chain-journal --listen HOST:PORT
//
// Remembers which descriptor chains a storage backend has in flight. README.md has the protocol.
import cli
import net
import serving
import ./journal { Journal }
import ./server

data Options is cli.Cli {
  listen: net.Address,  // where backends and operators connect
}

// The exit code is 2 for a bad option, and 1 for any other failure.
fn main() {
  Options { listen: address } = cli.read<Options>("chain-journal")
  _serving = serving.begin()
  with Journal = journal.Queues {} {
    listener = net.listen(address.host, address.port)
    port = LocalPort.of_conn(listener) else address.port.number()
    Console.line("listening on {address.line_with_port(port)}")
    server.serve(listener)
  }
}
