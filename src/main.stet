must only panic explicitly

import cli
import net
import shared_state
import sockets
import tasks
import server/listener
import ./access { Gate }
import ./audit
import ./ecu { Ecu }
import ./lockout { Policy, PositiveDuration }
import ./refusals { Refusals, Tally }
import ./secrecy
import ./seed_key { Secret }
import ./talk { Bench }

// Every change to the control unit is a tester's request, so the claims of `Ecu.handle` cover it.
claim never uses Bench except [talk.ask_ecu]

// Nothing takes from the count of refusals without logging it.
claim never uses Refusals except [audit.log_reply, audit.settle_refusals]

// Simulates an engine control unit for testers, who reach it over a line protocol.
data Options is cli.Cli {
  listen: net.Address,                   // where testers connect
  idle_timeout: PositiveDuration = 60s,  // how long a session lasts without a request
  first_delay: PositiveDuration = 10s,   // the wait for a seed after the third wrong key
  max_delay: PositiveDuration = 10m,     // the ceiling at which that wait stops doubling
}

// The exit code is 2 for a bad option or setting, and 1 for any other failure.
fn main() {
  Options { listen: address, idle_timeout, first_delay, max_delay } = cli.read<Options>("bench-ecu")
  secret = Secret.from_env()
  gate = Gate.new(idle_timeout, Policy { first_delay, ceiling: max_delay })
  with Bench = shared_state.new(Ecu.new(gate)), Refusals = Tally.new() {
    has_listened = until_hangup(
      () => listener.serve(
        address.host,
        address.port,
        talk.listener_options(idle_timeout),
        port => Console.line("listening on {address.line_with_port(port)}"),
        connection => talk.serve_tester(edit connection, secret),
        talk.send_goodbye,
      )
    )
    if not has_listened { tasks.quit(1) }
    audit.settle_refusals()  // Every connection has ended, so no refusal can follow.
  }
}

// The listener stops itself at SIGTERM or Ctrl-C. A hangup, as when the bench's terminal is closed,
// would end the process with its count of refusals unlogged. So this cancels `serve` instead, and
// has the signal take effect when main returns.
fn until_hangup(serve: fn() -> Bool) -> Bool {
  // All the while that the bench serves, only a reply moves the tally. So no connection's start or
  // end, and no timer, starts a new ten.
  claim never uses Refusals except [audit.log_reply]

  sockets.receive_signals([:hup], signals => tasks.cancel_when(serve, () => {
    if signals.next() is some(hangup) { Signals.exit_with_signal(hangup) }
  }))
}
