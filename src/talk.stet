// Serves one tester: reads each line, has the control unit act on it, and sends the reply.
import net
import shared_state { SharedState }
import tasks
import server/listener
import ./access { Session }
import ./audit
import ./ecu { Ecu, Reply, Request }
import ./protocol
import ./seed_key { Secret }

const max_line_size = 1_024

pub shared port Bench = SharedState<Ecu>

pub fn listener_options(session_timeout: Duration) -> listener.Options {
  listener.Options {
    idle_timeout: session_timeout + 1h,  // A connection outlives its session.
    files_per_connection: 0,
    shutdown_timeout: 4s,
    limits: tasks.Limits { cpu: :per_slice(10s), memory: 1 << 20 },
  }
}

pub fn serve_tester(edit connection: listener.Connection, secret: Secret) {
  address = connection.address()
  var session = Session.new()
  send_line(edit connection, protocol.greeting)
  loop {
    connection.mark_idle()  // A shutdown doesn't wait for a connection that is between requests.
    line = connection.read_line(max_line_size)

    // A typing slip doesn't close the connection. The listener turns web browsers away itself.
    command = protocol.parse(line) catch bad_line {
      send_line(edit connection, bad_line.reply)
      continue
    }

    match command {
      :blank => {}
      :help => send_line(edit connection, protocol.help())
      :quit => return send_line(edit connection, "ok bye")
      :request(request) => {
        reply = ask_ecu(edit session, request, secret)
        audit.log_reply(address, reply)  // This comes first, since sending may end the connection.
        send_line(edit connection, protocol.format(reply))
      }
    }
  }
}

fn ask_ecu(edit session: Session, request: Request, secret: Secret) -> Reply {
  // A change may run more than once, so it works on a copy of the session.
  (reply, next_session) = shared_state.change(Bench, (unit, _) => {
    var draft = copy session
    answer = unit.handle(edit draft, request, secret, Clock.monotonic())
    (answer, draft)
  })

  session = next_session
  reply
}

fn send_line(edit connection: listener.Connection, line: Str) { connection.send("{line}\n") }

// The listener calls this whenever a connection ends, unless serve_tester returned normally.
pub fn send_goodbye(socket: net.Conn, reason: listener.EndReason) {
  farewell = match reason {
    :full => "error busy: the bench has too many connections"
    :idle => "error silent: closing a connection that isn't in use"
    :draining => "error shutting-down: the bench is stopping"
    :too_long => "error line-too-long: a line may have {max_line_size} bytes"
    :stopped(_) | :closed | :aborted => return
  }

  _ = Net.write(socket, "{farewell}\n")
}
