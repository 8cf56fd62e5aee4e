// What's logged, and how refusals are kept from flooding the log.
import tasks
import server/scenarios { checkpoint, send_sigterm, wait, write_bytes }
import ../main { with_bench }
import ./helpers {
  ask, ask_repeatedly, changed, no_seed, not_extended, repeated, send_wrong_key, unlock,
}
import ./steps { Exchange, Step, Steps, Tester, take_step }

const key_refused = `warn: key refused tester="127.0.0.1" reason="not_extended"`
const power_cycled = `info: power cycled tester="127.0.0.1"`

// The log's lines, cut off before a tester's address and what follows it.
fn messages(since: scenarios.Checkpoint) -> List<Text> {
  since.log_lines().map(line => "{line.cut_text(" tester=").0}")
}

test "unlock attempts, lockouts and power cycles are logged" with scenarios {
  with_bench(() => {
    since = checkpoint()
    _ = ask("ann", "session extended\n{"seed\nkey 00\n".repeat(4)}power-cycle")
    unlock("ann")
    expect since.log_lines() == [
      `warn: wrong key tester="127.0.0.1" failures=1`,
      `warn: wrong key tester="127.0.0.1" failures=2`,
      `warn: wrong key tester="127.0.0.1" failures=3`,
      `warn: lockout started tester="127.0.0.1" failures=3 wait_ms=10000`,
      `warn: seed refused in lockout tester="127.0.0.1" failures=3 wait_ms=10000`,
      `warn: key refused tester="127.0.0.1" reason="no_seed"`,
      `info: power cycled tester="127.0.0.1"`,
      `info: unlocked tester="127.0.0.1"`,
    ]
  })
}

test "every lockout is logged, and not just the first" with scenarios {
  with_bench(["--first-delay", "2s", "--max-delay", "3s"], () => {
    since = checkpoint()
    for _ in 0..5 {
      _ = send_wrong_key("ann")
      wait(3s)
    }

    expect since.log_lines().filter(line => line.contains("lockout")) == [
      `warn: lockout started tester="127.0.0.1" failures=3 wait_ms=2000`,
      `warn: lockout started tester="127.0.0.1" failures=4 wait_ms=3000`,
      `warn: lockout started tester="127.0.0.1" failures=5 wait_ms=3000`,
    ]
  })
}

test "a seed that's refused partway through a wait is logged with what's left" with scenarios {
  with_bench(() => {
    for _ in 0..3 { _ = send_wrong_key("ann") }
    wait(3s)
    since = checkpoint()
    shown = ask("ann", "seed").trim_prefix("error locked-out: failures=3 wait-ms=")
    expect shown.to_int() is some(ms) and 6_000 < ms < 7_000
    expect since.log_lines()
      == [`warn: seed refused in lockout tester="127.0.0.1" failures=3 wait_ms=` + shown]
  })
}

test "an unlocked session's key is logged as refused, and its seed isn't" with scenarios {
  with_bench(() => {
    unlock("ann")
    since = checkpoint()
    expect ask("cat", "seed") == not_extended
    for line in ["seed", "key x"] {
      expect ask("ann", line).starts_with("error already-unlocked:")
    }

    expect ask("ann", "status") == "ok session=extended access=unlocked failures=0 wait-ms=0"
    expect since.log_lines() == [`warn: key refused tester="127.0.0.1" reason="already_unlocked"`]
  })
}

test "changes that are made at the same time are logged in their order" with scenarios {
  with_bench(() => {
    for i in 0..3 { unlock("tester-{i}") }
    since = checkpoint()
    _ = simulate(only: [], () => tasks.map_index(3, i => {
      for _ in 0..2 {
        ask_repeatedly("tester-{i}", "write fuel-trim {i}", 2, "ok fuel-trim {i}")
      }
    }))

    expect since.log_lines().size == 12
    for at, line in since.log_lines() {
      expect line.starts_with(changed + `by="write" ` + "revision={at + 1} ")
    }
  })
}

test "an apply, an undo or a clearing that alters nothing is still logged" with scenarios {
  with_bench(() => {
    unlock("ann")
    since = checkpoint()
    expect ask("ann", "stage idle-speed 800") == "ok staged idle-speed 800"
    expect ask("ann", "apply 0") == "ok applied revision=1"
    ask_repeatedly("ann", "clear-faults", 2, "ok faults cleared")
    expect ask("ann", "undo 1") == "ok undone revision=2"
    expect ask("ann", "faults") == "ok faults none"
    expect since.log_lines() == [
      changed + `by="apply" revision=1 idle_speed=800 rev_limit=6500 fuel_trim=0 fan_start=96`,
      `info: faults cleared tester="127.0.0.1"`,
      `info: faults cleared tester="127.0.0.1"`,
      changed + `by="undo" revision=2 idle_speed=800 rev_limit=6500 fuel_trim=0 fan_start=96`,
    ]
  })
}

test "ten refusals are logged, with no count" with scenarios {
  with_bench(["--first-delay", "10m"], () => {
    since = checkpoint()
    ask_repeatedly("ann", "key x", 10, not_extended)
    unlock("ann")
    expect since.log_lines() == repeated(key_refused, 10) + [`info: unlocked tester="127.0.0.1"`]
  })
}

test "an eleventh refusal is only counted, and an event starts a new ten" with scenarios {
  with_bench(["--first-delay", "10m"], () => {
    since = checkpoint()
    ask_repeatedly("ann", "key x", 11, not_extended)
    expect ask("ann", "power-cycle") == "ok power cycled"
    ask_repeatedly("ann", "key x", 3, not_extended)
    send_sigterm()
    expect since.log_lines()
      == repeated(key_refused, 10)
        + ["warn: refusals not logged count=1", power_cycled]
        + repeated(key_refused, 3)
  })
}

test "asking for a seed all through a lockout doesn't flood the log" with scenarios {
  with_bench(["--first-delay", "10m"], () => {
    since = checkpoint()
    for _ in 0..3 { _ = send_wrong_key("ann") }
    ask_repeatedly("ann", "seed", 500, "error locked-out:")
    expect ask("ann", "power-cycle") == "ok power cycled"
    expect messages(since)
      == repeated("warn: wrong key", 3)
        + ["warn: lockout started"]
        + repeated("warn: seed refused in lockout", 10)
        + ["warn: refusals not logged count=490", "info: power cycled"]
  })
}

test "both kinds of refusal share the ten, and other requests don't renew it" with scenarios {
  with_bench(["--first-delay", "10m"], () => {
    for _ in 0..3 { _ = send_wrong_key("ann") }
    since = checkpoint()
    ask_repeatedly("ann", "seed", 6, "error locked-out:")
    _ = ask("ann", "session extended\nping\nstatus")
    ask_repeatedly("ann", "key x", 6, no_seed)
    expect ask("ann", "power-cycle") == "ok power cycled"
    expect messages(since)
      == repeated("warn: seed refused in lockout", 6)
        + repeated("warn: key refused", 4)
        + ["warn: refusals not logged count=2", "info: power cycled"]
  })
}

test "all testers share the ten, and a shutdown logs the count" with scenarios {
  with_bench(["--first-delay", "10m"], () => {
    since = checkpoint()
    for i in 0..30 {
      expect ask("tester-{i}", "key x\nquit") == "{not_extended}\nok bye"
    }

    send_sigterm()
    expect since.log_lines() == repeated(key_refused, 10) + ["warn: refusals not logged count=20"]
  })
}

test "a change and a clearing of faults are events, and start a new ten" with scenarios {
  with_bench(() => {
    unlock("ann")
    unlock("bob")
    since = checkpoint()
    ask_repeatedly("cat", "key x", 12, not_extended)
    _ = ask("ann", "stage fuel-trim 3\nundo 5\nwrite rev-limit 7000")
    expect ask("cat", "key x") == not_extended
    _ = ask("ann", "undo 1\nclear-faults")
    expect since.log_lines()
      == repeated(key_refused, 10) + [
        "warn: refusals not logged count=2",
        changed + `by="write" revision=1 idle_speed=800 rev_limit=7000 fuel_trim=0 fan_start=96`,
        key_refused,
        changed + `by="undo" revision=2 idle_speed=800 rev_limit=6500 fuel_trim=0 fan_start=96`,
        `info: faults cleared tester="127.0.0.1"`,
      ]
  })
}

test "a refusal during a shutdown is in its one count" with scenarios {
  with_bench(() => {
    since = checkpoint()
    ask_repeatedly("ann", "key x", 11, not_extended)
    _ = write_bytes("ann", "key", 1s)
    _ = tasks.all(send_sigterm, () => {
      wait(1s)
      expect ask("ann", " x").starts_with(not_extended)
    })

    expect since.log_lines() == repeated(key_refused, 10) + ["warn: refusals not logged count=2"]
  })
}

test "testers who are refused at the same time share the ten and the count" with scenarios {
  with_bench(() => {
    since = checkpoint()
    _ = simulate(only: [], () => tasks.map_index(4, i => {
      for _ in 0..3 { ask_repeatedly("tester-{i}", "key x", 2, not_extended) }
    }))

    expect ask("ann", "power-cycle") == "ok power cycled"
    expect since.log_lines()
      == repeated(key_refused, 10) + ["warn: refusals not logged count=14", power_cycled]
  })
}

// What the log should hold, worked out from the testers' side of the conversation alone.
type ExpectedLog { lines: List<Text> = [], refusals: List<Text> = [] }

// Ends the stretch since the last event.
fn ExpectedLog.settle(edit self) {
  @lines.extend(@refusals.first_items(10))
  if @refusals.size > 10 {
    @lines.push("warn: refusals not logged count={@refusals.size - 10}")
  }

  @refusals.clear()
}

fn ExpectedLog.add_event(edit self, line: Str) {
  @settle()
  @lines.push(line)
}

fn ExpectedLog.note(edit self, exchange: Exchange) {
  Exchange { line, reply } = exchange
  if reply == "ok unlocked" {
    @add_event("info: unlocked")
  } else if reply == "ok power cycled" {
    @add_event("info: power cycled")
  } else if reply == "ok faults cleared" {
    @add_event("info: faults cleared")
  } else if reply.starts_with("ok ") and line.cut(' ').0 is "write" | "apply" | "undo" {
    @add_event("info: calibration changed")
  } else if reply.starts_with("error wrong-key:") {
    @add_event("warn: wrong key")
    if not reply.ends_with("wait-ms=0") { @lines.push("warn: lockout started") }
  } else if reply.starts_with("error locked-out:") {
    @refusals.push("warn: seed refused in lockout")
  } else if line.starts_with("key ") {
    @refusals.push("warn: key refused")
  }
}

fn ExpectedLog.follow(edit self, tester: Tester, step: Step) {
  for exchange in take_step(tester, step) { @note(exchange) }
  if step is :end(:own_power_cycle | :other_power_cycle) { @add_event("info: power cycled") }
}

test "whatever testers do, the log has each event, ten refusals and a count" (steps: Steps)
    with scenarios {
  with_bench(() => {
    since = checkpoint()
    var expected = ExpectedLog {}
    for (tester, step) in steps { expected.follow(tester, step) }

    send_sigterm()
    expected.settle()
    expect messages(since) == expected.lines
  })
}
