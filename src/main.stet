import cli
import net
import shared_state
import tasks
import server/listener
import ./ecu { Ecu }
import ./talk { Bench }

// Simulates an engine control unit for testers, who reach it over a line protocol.
data Options is cli.Cli {
  listen: net.Address,  // where testers connect
}

// The exit code is 2 for a bad option or setting, and 1 for any other failure.
fn main() {
  Options { listen: address } = cli.read<Options>("bench-ecu")
  with Bench = shared_state.new(Ecu.new()) {
    has_listened = listener.serve(
      address.host,
      address.port,
      talk.options,
      port => Console.line("listening on {address.line_with_port(port)}"),
      connection => talk.serve_tester(edit connection),
      talk.send_goodbye,
    )
    if not has_listened { tasks.quit(1) }
  }
}
