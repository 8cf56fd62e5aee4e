// Tries the built server, for what a simulation can't show: real sockets and many testers.
// It runs with the program's path in PROGRAM and a free port in PORT.
import exec
import net
import settings
import server/listener

const tester_count = 200

fn read_line(edit tester: listener.Connection) -> Text { tester.read_line(1_024).utf8_lossy() }

fn expect_line(edit tester: listener.Connection, expected: Str) {
  line = read_line(edit tester)
  if line != expected { panic("expected {expected}, but got {line}") }
}

fn main() {
  program = Env.get("PROGRAM") else panic("PROGRAM isn't set")
  port = settings.port("PORT") else panic("PORT isn't set")
  command = exec.any_program(program, ["--listen", "127.0.0.1:{port}"])
  secret = exec.Variable { name: "WORKSHOP_SECRET", value: "000102030405060708090a0b0c0d0e0f" }
  :started(server) = exec.start(command, exec.Start {
    env: [secret],
    output: :pipe,
    error: :inherit,
  }) else panic("the server didn't start")

  if Exec.stream(server, :output)?.next() is none { panic("the server didn't start") }

  var sockets = List<net.Conn>(), testers = List<listener.Connection>()
  for _ in 0..tester_count { sockets.push(net.connect("127.0.0.1", port)) }
  for socket in sockets { testers.push(listener.wrap_outgoing(socket.id(), 30s)) }
  for edit tester in testers {
    expect_line(edit tester, "ok bench ECU ready, type help for the commands")
    tester.send("read idle-speed\n")
    expect_line(edit tester, "ok idle-speed 800")
  }

  if exec.stop(server, :term, 10s) is not :exited(0) { panic("the server didn't stop cleanly") }
}
