// Serves one tester: reads each line, has the control unit act on it, and sends the reply.
import net
import shared_state { SharedState }
import tasks
import server/listener
import ./access { Session }
import ./audit
import ./ecu { Ecu, Reply, Request }
import ./protocol
import ./seed_key { Secret }

pub shared port Bench = SharedState<Ecu>

pub fn listener_options(session_timeout: Duration) -> listener.Options {
  listener.Options {
    idle_timeout: session_timeout + 1h,  // A connection outlives its session.
    files_per_connection: 0,
    shutdown_timeout: 4s,
    limits: tasks.Limits { cpu: :per_slice(10s), memory: 1 << 20 },
  }
}

pub fn serve_tester(edit connection: listener.Connection, secret: Secret) {
  // All that a tester is sent is fixed text, an error that shows its own latest line, or the
  // control unit's reply to its latest request.
  claim before send_line(_, text) {
    text == protocol.greeting
      or text == protocol.help()
      or text == protocol.bye
      or (text == protocol.unfinished_line and listener.Connection.read_line failed :closed)
      or (last listener.Connection.read_line returned line
        and protocol.BadLine.all.any(bad_line => text == protocol.format_bad_line(bad_line, line)))
      or (last ask_ecu returned reply and text == protocol.format(reply))
  }

  claim never uses network except [
    send_line,
    listener.Connection.read_line,
    listener.Connection.address,
  ]

  // All that's logged is made from such a reply.
  claim before audit.log_reply(_, logged) {
    last ask_ecu returned reply and identical(logged, reply)
  }

  // Each reply is given to the log exactly once, before it's sent or another line is read.
  claim before audit.log_reply { ask_ecu.calls.size == audit.log_reply.calls.size + 1 }
  claim before send_line { ask_ecu.calls.size == audit.log_reply.calls.size }
  claim before listener.Connection.read_line { ask_ecu.calls.size == audit.log_reply.calls.size }

  claim never uses Log except [audit.log_reply, shared_state.change]
  claim never uses Stdout

  // The control unit is only asked what the tester's latest line says, and only once for that line.
  claim before ask_ecu(_, asked) {
    last listener.Connection.read_line returned line
      and any protocol.parse(parsed) returned command {
        parsed == line and command is :request(request) and identical(asked, request)
      }
  }

  claim before ask_ecu {
    after ask_ecu returned _ { listener.Connection.read_line returned _ }
  }

  // A connection starts in the default session, and each request gets it as the last one left it,
  // but for a slip if it's unlocked and a line since then wasn't understood.
  claim before ask_ecu(given) {
    (ask_ecu never called and given.phase is :default)
      or (last ask_ecu(left) returned _
        and given.is_same_but_for_slip(left, has_bad_line_since_request()))
  }

  address = connection.address()
  var session = Session.new()
  send_line(edit connection, protocol.greeting)
  loop {
    // The prover can find this by itself, but only in a long search that an edit may upset.
    invariant (ask_ecu never called and session.phase is :default)
      or (last ask_ecu(left) returned _
        and session.is_same_but_for_slip(left, has_bad_line_since_request()))

    connection.mark_idle()  // A shutdown doesn't wait for a connection that is between requests.
    line = connection.read_line(protocol.max_line_size) catch :closed {
      // What's left has no newline. It may have been cut short, so it isn't carried out.
      if protocol.is_blank(connection.buffered()) { fail listener.EndReason.closed }
      return send_line(edit connection, protocol.unfinished_line)
    }

    // A bad line doesn't close the connection. The listener turns web browsers away itself.
    command = protocol.parse(line) catch bad_line {
      session.note_bad_line()
      send_line(edit connection, protocol.format_bad_line(bad_line, line))
      continue
    }

    match command {
      :blank => {}
      :help => send_line(edit connection, protocol.help())
      :quit => return send_line(edit connection, protocol.bye)
      :request(request) => {
        reply = ask_ecu(edit session, request, secret)
        audit.log_reply(address, reply)  // This comes first, since sending may end the connection.
        send_line(edit connection, protocol.format(reply))
      }
    }
  }
}

// Whether a line has failed to parse since the latest request.
spec fn has_bad_line_since_request() -> Bool {
  after ask_ecu returned _ { protocol.parse failed }
}

fn ask_ecu(edit session: Session, request: Request, secret: Secret) -> Reply {
  // The control unit gets this session and this request, at the present time. What it answers and
  // what it leaves are kept as they are.
  claim before Ecu.handle(_, given, asked, _, time) {
    identical(given, old session)
      and identical(asked, request)
      and last Clock.monotonic returned time
  }

  claim last Ecu.handle(_, left) returned reply
    and identical(result, reply)
    and identical(session, left)

  // A second change would escape the claims in this one.
  claim shared_state.change.calls.size == 1

  // A change may run more than once, so it works on a copy of the session.
  (reply, next_session) = shared_state.change(Bench, (unit, _) => {
    claim before Ecu.handle(given) { identical(given, old unit) }
    claim last Ecu.handle(left) returned _ and identical(unit, left)

    var session_copy = copy session
    answer = unit.handle(edit session_copy, request, secret, Clock.monotonic())
    (answer, session_copy)
  })

  session = next_session
  reply
}

fn send_line(edit connection: listener.Connection, line: Str) {
  // serve_tester's claims are about `line`, so nothing else may be sent with it.
  claim before listener.Connection.send(_, bytes) { bytes == "{line}\n".bytes }
  claim never uses network except [listener.Connection.send]

  connection.send("{line}\n")
}

// The listener calls this whenever a connection ends, unless serve_tester returned normally.
pub fn send_goodbye(socket: net.Conn, reason: listener.EndReason) {
  // A tester who is cut off is told why, unless it has gone or may be partway through a reply.
  claim Net.write.calls.size == if reason is :stopped(_) | :closed | :aborted { 0 } else { 1 }

  // The line is written out on purpose, so that a mistake in `protocol.busy` fails this claim.
  claim before Net.write(_, bytes) {
    if reason is :full {
      bytes == "error busy: the bench has too many connections\n".bytes
    }
  }

  farewell = match reason {
    :full => protocol.busy
    :idle => protocol.silent
    :draining => protocol.shutting_down
    :too_long => protocol.line_too_long
    :stopped(_) | :closed | :aborted => return
  }

  _ = Net.write(socket, "{farewell}\n")
}
