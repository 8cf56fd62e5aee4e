// Serves one tester: reads each line, has the control unit act on it, and sends the reply.
import net
import shared_state { SharedState }
import tasks
import server/listener
import ./ecu { Ecu, Reply, Request }
import ./protocol

const max_line_size = 1_024

pub shared port Bench = SharedState<Ecu>

pub const options: listener.Options = listener.Options {
  files_per_connection: 0,
  shutdown_timeout: 4s,
  limits: tasks.Limits { cpu: :per_slice(10s), memory: 1 << 20 },
}

pub fn serve_tester(edit connection: listener.Connection) {
  send_line(edit connection, protocol.greeting)
  loop {
    connection.mark_idle()  // A shutdown doesn't wait for a connection that is between requests.
    line = connection.read_line(max_line_size)

    // A typing slip doesn't close the connection. The listener turns web browsers away itself.
    command = protocol.parse(line) catch bad_line {
      send_line(edit connection, bad_line.reply)
      continue
    }

    match command {
      :blank => {}
      :help => send_line(edit connection, protocol.help())
      :quit => return send_line(edit connection, "ok bye")
      :request(request) => send_line(edit connection, protocol.format(ask_ecu(request)))
    }
  }
}

fn ask_ecu(request: Request) -> Reply {
  shared_state.change(Bench, (unit, _) => unit.handle(request))
}

fn send_line(edit connection: listener.Connection, line: Str) { connection.send("{line}\n") }

// The listener calls this whenever a connection ends, unless serve_tester returned normally.
pub fn send_goodbye(socket: net.Conn, reason: listener.EndReason) {
  farewell = match reason {
    :full => "error busy: the bench has too many connections"
    :idle => "error silent: closing a connection that isn't in use"
    :draining => "error shutting-down: the bench is stopping"
    :too_long => "error line-too-long: a line may have {max_line_size} bytes"
    :stopped(_) | :closed | :aborted => return
  }

  _ = Net.write(socket, "{farewell}\n")
}
