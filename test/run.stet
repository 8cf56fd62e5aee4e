// Tries the built server, for what a simulation can't show: real sockets, real seeds and load.
// It runs with the program's path in PROGRAM and a free port in PORT.
import codec
import exec
import net
import settings
import siphash
import unix
import server/listener { Connection }

const secret_bytes: [u8; 16] = [0x5a; 16]
const tester_count = 200
const seeds_per_tester = 500

// Reads a reply that has to begin with `start`, and returns the rest of it.
fn read_reply(edit tester: Connection, start: Str) -> Text {
  line = tester.read_line(1_024).utf8_lossy()
  line.strip_prefix(start) else panic("expected {start}, but got {line}")
}

fn expect_line(edit peer: Connection, expected: Str) {
  line = peer.read_line(1_024).utf8_lossy()
  if line != expected { panic("expected {expected}, but got {line}") }
}

fn expect_closed(edit peer: Connection) {
  rest = peer.read_some(1_024) catch :closed { return }
  panic("expected nothing more, but got {rest.utf8_lossy()}")
}

fn exchange(edit tester: Connection, line: Str, start: Str) {
  tester.send("{line}\n")
  _ = read_reply(edit tester, start)
}

fn unlock_and_write(edit tester: Connection) {
  exchange(edit tester, "session extended", "ok session extended")
  exchange(edit tester, "write idle-speed 900", "error locked:")
  tester.send("seed\n")
  seed = read_reply(edit tester, "ok seed ")
  key = codec.hex(siphash.siphash(secret_bytes, seed).le_bytes())
  exchange(edit tester, "key {key}".pad_end(1_024), "ok unlocked")  // the longest line allowed
  exchange(edit tester, "write idle-speed 900", "ok idle-speed 900")
}

fn check_seeds_differ(edit testers: [Connection]) {
  for edit tester in testers {
    tester.send("session extended\n{"seed\n".repeat(seeds_per_tester)}")
    tester.flush()
  }

  var seeds = Set<Text>()
  for edit tester in testers {
    _ = read_reply(edit tester, "ok session extended")
    for _ in 0..seeds_per_tester {
      if not seeds.add(read_reply(edit tester, "ok seed ")) { panic("a seed was repeated") }
    }
  }
}

fn launch_bench(
  port: net.Port,
  log: exec.Stdio,
  take limits: List<exec.ResourceLimit> = [],
) -> exec.Child {
  program = Env.get("PROGRAM") else panic("PROGRAM isn't set")
  options: List<Text> = ["--idle-timeout", "10m", "--first-delay", "10m"]
  command = exec.any_program(program, ["--listen", "127.0.0.1:{port}"] + options)
  secret = exec.Variable { name: "WORKSHOP_SECRET", value: codec.hex(secret_bytes) }
  start = exec.Start { env: [secret], output: :pipe, error: log, limits }
  :started(server) = exec.start(command, start) else panic("the server didn't start")
  server
}

// Launches a bench, and waits until it says that it's listening.
fn start_bench(
  port: net.Port,
  log: exec.Stdio = :inherit,
  take limits: List<exec.ResourceLimit> = [],
) -> exec.Child {
  server = launch_bench(port, log, limits)
  if Exec.stream(server, :output)?.next() is none { panic("the server isn't listening") }
  server
}

fn stop_bench(server: exec.Child) {
  if exec.stop(server, :term, 10s) is not :exited(0) { panic("the server didn't stop cleanly") }
}

fn greeted_tester(socket: net.Conn) -> Connection {
  var tester = listener.wrap_outgoing(socket.id(), 30s)
  _ = read_reply(edit tester, "ok bench ECU ready")
  tester
}

// Sends the longest lines allowed: one with every byte but a line feed, and one of hex digits. In
// the first, only punctuation parts 0 to 9 from A to F, so they have a key's shape.
fn check_bad_lines_are_shown(edit tester: Connection) {
  odd_bytes = List.filled_by(256, byte => u8(byte)).filter(byte => byte != '\n')
  script = concat([odd_bytes.repeat(4), "junk\n", "a ".repeat(512), "\n"])
  start = "error unknown-command: type help for the commands; you sent: "
  for _ in 0..1_000 {
    tester.send(script)
    expect_line(
      edit tester,
      start + `????????? ?? ?????????????????? !"#$%&'()*+,-./**********:;<...`,
    )
    expect_line(edit tester, "{start}{"* ".repeat(30)}...")
  }
}

// Ends a script partway through the longest line allowed, and goes on reading.
fn check_unfinished_line(port: net.Port) {
  socket = net.connect("127.0.0.1", port)
  var tester = greeted_tester(socket)
  tester.send("ping\n".repeat(1_000) + "power-cycle".pad_end(1_024))
  tester.flush()
  Net.shutdown(socket)
  for _ in 0..1_000 { expect_line(edit tester, "ok pong") }
  _ = read_reply(edit tester, "error unfinished-line:")
  expect_closed(edit tester)
}

fn check_many_testers(port: net.Port) {
  server = start_bench(port)
  var sockets = List<net.Conn>(), testers = List<Connection>()
  for _ in 0..tester_count { sockets.push(net.connect("127.0.0.1", port)) }
  for socket in sockets { testers.push(greeted_tester(socket)) }

  check_seeds_differ(edit testers)
  check_bad_lines_are_shown(edit testers[0])
  check_unfinished_line(port)
  unlock_and_write(edit testers[0])
  exchange(edit testers[1], "read idle-speed", "ok idle-speed 900")
  stop_bench(server)
}

// The log goes to a pipe that nobody reads until the flood and the events are over.
fn check_events_survive_flood(port: net.Port) {
  server = start_bench(port, log: :pipe)
  sockets = [net.connect("127.0.0.1", port), net.connect("127.0.0.1", port)]
  var flooder = greeted_tester(sockets[0]), other = greeted_tester(sockets[1])
  for _ in 0..100 {
    flooder.send("key x\n".repeat(1_000))
    for _ in 0..1_000 { _ = read_reply(edit flooder, "error not-extended:") }
  }

  unlock_and_write(edit other)
  exchange(edit other, "power-cycle", "ok power cycled")

  var log = log_of(server)
  for _ in 0..10 { _ = read_reply(edit log, "warn: key refused ") }
  expect_line(edit log, "warn: refusals not logged count=99990")
  expect_line(edit log, `info: unlocked tester="127.0.0.1"`)
  _ = read_reply(edit log, `info: calibration changed tester="127.0.0.1" by="write" revision=1 `)
  expect_line(edit log, `info: power cycled tester="127.0.0.1"`)

  _ = Exec.signal(server, :term, false)
  expect_closed(edit log)
  stop_bench(server)
}

// A reader that paused loses nothing, so long as it reads on while the bench stops.
fn check_log_is_whole_if_read(port: net.Port) {
  server = start_bench(port, log: :pipe)
  socket = net.connect("127.0.0.1", port)
  var tester = greeted_tester(socket), log = log_of(server)
  unlock_and_write(edit tester)
  for _ in 2..=1_000 {
    exchange(edit tester, "write idle-speed 900", "ok idle-speed 900")
  }

  _ = Exec.signal(server, :term, false)
  _ = read_reply(edit log, "info: unlocked ")
  start = `info: calibration changed tester="127.0.0.1" by="write"`
  for revision in 1..=1_000 { _ = read_reply(edit log, "{start} revision={revision} ") }
  expect_closed(edit log)
  stop_bench(server)
}

const rival_drafts: List<Str> = [
  "idle-speed=700 rev-limit=5000 fuel-trim=-10 fan-start=90",
  "idle-speed=1100 rev-limit=7400 fuel-trim=20 fan-start=110",
]

// Two testers send a whole calibration at once, a thousand times over, and never leave a mixture.
fn check_rival_drafts(port: net.Port) {
  server = start_bench(port, log: :pipe)
  sockets = List.filled_by(2, _ => net.connect("127.0.0.1", port))
  var rivals = sockets.map(socket => greeted_tester(socket)), log = log_of(server)
  for edit rival in rivals {
    unlock_and_write(edit rival)
    _ = read_reply(edit log, "info: unlocked ")
    _ = read_reply(edit log, "info: calibration changed ")
  }

  for revision in 3..1_003 {
    for at in [revision % 2, 1 - revision % 2] {
      for value in rival_drafts[at].words() { rivals[at].send("stage {value.replace("=", " ")}\n") }
      rivals[at].send("apply {revision - 1}\n")
      rivals[at].flush()
    }

    var replies = List<Text>()
    for edit rival in rivals {
      for _ in 0..4 { _ = read_reply(edit rival, "ok staged ") }
      replies.push(read_reply(edit rival, ""))
    }

    winner = replies.find("ok applied revision={revision}") else panic("nobody won: {replies}")
    if replies[1 - winner] != "error conflict: revision={revision}" { panic("no loser: {replies}") }
    state = "revision={revision} {rival_drafts[winner]}"
    rivals[1 - winner].send("calibration\n")
    expect_line(edit rivals[1 - winner], "ok calibration {state}")
    logged = read_reply(edit log, `info: calibration changed tester="127.0.0.1" by="apply" `)
    if logged.replace("_", "-") != state { panic("expected {state}, but logged {logged}") }
  }

  stop_bench(server)
}

fn check_count_logged_at(signal: unix.SignalKind, ending: exec.StopResult, port: net.Port) {
  server = start_bench(port, log: :pipe)
  socket = net.connect("127.0.0.1", port)
  var tester = greeted_tester(socket), log = log_of(server)
  for _ in 0..13 { exchange(edit tester, "key x", "error not-extended:") }

  _ = Exec.signal(server, signal, false)
  for _ in 0..10 { _ = read_reply(edit log, "warn: key refused ") }
  expect_line(edit log, "warn: refusals not logged count=3")
  expect_closed(edit log)
  if exec.wait_for_end(server) != ending { panic("the server ended wrongly at {signal.name}") }
}

// With 256 open files, the bench has room for 160 testers.
fn check_full_bench(port: net.Port) {
  server =
    start_bench(port, limits: [exec.ResourceLimit { resource: :files, soft: 256, hard: 256 }])
  var sockets = List<net.Conn>(), testers = List<Connection>()
  for _ in 0..160 {
    socket = net.connect("127.0.0.1", port)
    var tester = greeted_tester(socket)
    exchange(edit tester, "ping", "ok pong")
    sockets.push(socket)
    testers.push(tester)
  }

  socket = net.connect("127.0.0.1", port)
  var latecomer = listener.wrap_outgoing(socket.id(), 30s)
  expect_line(edit latecomer, "error busy: the bench has too many connections")
  expect_closed(edit latecomer)
  exchange(edit testers[0], "ping", "ok pong")
  stop_bench(server)
}

fn check_port_in_use(port: net.Port) {
  server = start_bench(port)
  second = launch_bench(port, log: :pipe)
  if Exec.stream(second, :output)?.next() is not none {
    panic("a second bench said it's listening")
  }

  if exec.wait_for_end(second) is not :exited(1) { panic("a second bench didn't exit with 1") }

  socket = net.connect("127.0.0.1", port)
  var tester = greeted_tester(socket)
  exchange(edit tester, "ping", "ok pong")
  stop_bench(server)
}

fn log_of(server: exec.Child) -> Connection {
  listener.wrap_outgoing(Exec.stream(server, :error) else panic("the log isn't a pipe"), 30s)
}

fn main() {
  port = settings.port("PORT") else panic("PORT isn't set")
  check_many_testers(port)
  check_rival_drafts(port)
  check_full_bench(port)
  check_port_in_use(port)
  check_events_survive_flood(port)
  check_log_is_whole_if_read(port)
  check_count_logged_at(:term, :exited(0), port)
  check_count_logged_at(:int, :exited(0), port)
  check_count_logged_at(:hup, :killed(1), port)
}
