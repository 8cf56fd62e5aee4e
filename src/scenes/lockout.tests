// Wrong keys, and the wait for a seed that they bring.
import tasks
import server/scenarios { wait }
import ../main { with_bench }
import ./helpers {
  Ending, ask, end_session, no_seed, repeated, send_wrong_key, start_extended, unlock,
}

test "the wait doubles from the third wrong key, and the right key resets it" with scenarios {
  with_bench(["--first-delay", "2s", "--max-delay", "7s"], () => {
    expect send_wrong_key("ann") == "error wrong-key: failures=1 wait-ms=0"
    expect send_wrong_key("ann") == "error wrong-key: failures=2 wait-ms=0"
    for at, delay in [2s, 4s, 7s, 7s] {
      failures = at + 3
      expect send_wrong_key("ann") == "error wrong-key: failures={failures} wait-ms={delay.ms()}"
      wait(delay - 500ms)
      expect ask("ann", "seed").starts_with("error locked-out: failures={failures} wait-ms=")
      wait(500ms)
    }

    unlock("ann")
    expect ask("ann", "status") == "ok session=extended access=unlocked failures=0 wait-ms=0"
    expect send_wrong_key("ann") == "error wrong-key: failures=1 wait-ms=0"
  })
}

test "by default, the wait runs from 10 seconds to 10 minutes" with scenarios {
  with_bench(() => {
    for at, delay in [0s, 0s, 10s, 20s, 40s, 80s, 160s, 320s, 10m, 10m] {
      expect send_wrong_key("ann") == "error wrong-key: failures={at + 1} wait-ms={delay.ms()}"
      wait(delay, jumps: 5)
    }
  })
}

test "a tester who waits as long as a reply says gets a seed, and not much sooner" with scenarios {
  question = each("status", "seed")
  with_bench(() => {
    for _ in 0..3 { _ = send_wrong_key("ann") }
    wait(3s)
    start_extended("bob")
    (_, digits) = ask("bob", question).cut_text("failures=3 wait-ms=")
    shown = Duration.from_ms((digits else "").to_int() else panic("no wait is shown"))

    // An `ask` takes a little over 100 ms, so these come about 50 ms before and after the end.
    wait(shown - 150ms)
    expect ask("bob", "seed").starts_with("error locked-out: failures=3 ")
    expect ask("bob", "seed").starts_with("ok seed ")
  })
}

test "no new session, connection or date escapes a lockout" with scenarios {
  ending = each(Ending.idle, Ending.new_session, Ending.default_session, Ending.reconnect)
  with_bench(["--first-delay", "5m"], () => {
    for tester in ["ann", "bob", "ann"] { _ = send_wrong_key(tester) }
    end_session("ann", ending)
    scenarios.move_clock(24h)
    start_extended("ann")
    expect ask("ann", "seed").starts_with("error locked-out: failures=3 ")
  })
}

test "a lockout under a low ceiling leaves an unlocked session as it is" with scenarios {
  with_bench(["--first-delay", "10m", "--max-delay", "1m"], () => {
    unlock("ann")
    start_extended("cat")
    replies = ask("cat", repeated("seed\nkey x", 3).join("\n"))
    expect replies.lines().last() == "error wrong-key: failures=3 wait-ms=60000"

    expect ask("ann", "write idle-speed 900") == "ok idle-speed 900"
    expect ask("ann", "status")
      .starts_with("ok session=extended access=unlocked failures=3 wait-ms=")
    start_extended("ann")
    expect ask("ann", "seed").starts_with("error locked-out: failures=3 wait-ms=")
  })
}

test "a power cycle ends a lockout, and keeps what was written" with scenarios {
  with_bench(() => {
    unlock("ann")
    _ = ask("ann", "write fan-start 100\nclear-faults")
    for _ in 0..3 { _ = send_wrong_key("bob") }

    expect ask("bob", "power-cycle") == "ok power cycled"
    expect ask("ann", "status") == "ok session=default access=locked failures=0 wait-ms=0"
    expect ask("ann", "read fan-start\nfaults") == "ok fan-start 100\nok faults none"
    unlock("bob")
  })
}

// Guesses until it's locked out, and returns the replies to its keys.
fn guess_until_locked_out(tester: Str) -> List<Text> {
  start_extended(tester)
  var replies = List<Text>()
  while ask(tester, "seed").starts_with("ok seed ") { replies.push(ask(tester, "key 00")) }
  expect ask(tester, "seed").starts_with("error locked-out: failures=3 ")
  replies
}

test "testers who guess at the same time get three guesses between them" with scenarios {
  with_bench(["--first-delay", "5m"], () => {
    replies =
      simulate(only: [], () => tasks.map_index(4, i => guess_until_locked_out("tester-{i}")))
    expect replies.flat_map(own => own.filter(reply => reply != no_seed)).sorted() == [
      "error wrong-key: failures=1 wait-ms=0",
      "error wrong-key: failures=2 wait-ms=0",
      "error wrong-key: failures=3 wait-ms=300000",
    ]
  })
}
