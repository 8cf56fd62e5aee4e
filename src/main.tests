// These tests run the real main on a simulated network and clock.
import tasks
import server/scenarios { checkpoint, close, run_command, send_sigterm, wait, write_bytes }
import ./scenes/helpers {
  Ending, ask, ask_repeatedly, bad_value, changed, end_session, expect_calibration,
  expect_only_change, factory_values, key_for, locked, next_key, no_draft, no_seed, not_extended,
  nothing_to_undo, partial_draft, repeated, secret_digits, send_wrong_key, unknown_command,
  unknown_parameter, unlock,
}

// Plays a scene on a bench that's already listening.
pub fn with_bench(options: [Str] = [], scene: fn()) {
  settings: List<Str> = ["--listen", "127.0.0.1:8090", "WORKSHOP_SECRET={secret_digits}"]
  scenarios.run(main, settings: settings + options, scene)
}

// Plays a scene that starts the bench itself.
pub fn with_stopped_bench(secret: Str, scene: fn()) {
  scenarios.run(main, autostart: false, settings: ["WORKSHOP_SECRET={secret}"], scene)
}

test "a time of zero is refused" with scenarios {
  option = each("--idle-timeout", "--first-delay", "--max-delay")
  with_stopped_bench(secret_digits, () => {
    result = run_command("--listen 127.0.0.1:8090 {option} 0s")
    expect result.exit_code == 2 and result.stderr.contains(option)
  })
}

test "a script with a slip in it applies nothing, and its draft can be mended" with scenarios {
  with_bench(() => {
    unlock("ann")
    since = checkpoint()
    script = "stage idle-speed 1000\nstage rev_limit 7000\nstage fan-start 200\napply 0"
    expect ask("ann", script).lines() == [
      "ok staged idle-speed 1000",
      "{unknown_parameter}stage rev_limit 7000",
      "error out-of-range: fan-start is 85 to 115 degrees Celsius",
      partial_draft,
    ]
    expect_calibration(0, factory_values)
    expect ask("ann", "draft") == "ok draft idle-speed=1000"
    expect since.log_lines().is_empty()

    expect ask("ann", "stage rev-limit 7000") == "ok staged rev-limit 7000"
    expect ask("ann", "apply 0") == "ok applied revision=1"
    expect_calibration(1, "idle-speed=1000 rev-limit=7000 fuel-trim=0 fan-start=96")
  })
}

test "a slip outlasts apply's other errors, and holds up nothing else" with scenarios {
  with_bench(() => {
    unlock("ann")
    unlock("bob")
    expect ask("ann", "stgae fuel-trim 5") == "{unknown_command}stgae fuel-trim 5"
    expect ask("ann", "apply 0") == no_draft
    _ = ask("ann", "stage idle-speed 900\ndraft")
    expect ask("ann", "apply 7") == "error conflict: revision=0"
    expect ask("bob", "stage fan-start 100") == "ok staged fan-start 100"
    expect ask("bob", "apply 0") == "ok applied revision=1"
    expect ask("ann", "undo 1") == "ok undone revision=2"
    expect ask("ann", "write rev-limit 7000") == "ok rev-limit 7000"
    expect ask("ann", "apply 3") == partial_draft
    expect ask("ann", "apply 3") == "ok applied revision=4"
  })
}

test "discard and a new session forget slips, and a refused write isn't one" with scenarios {
  with_bench(() => {
    unlock("ann")
    _ = ask("ann", "stage fuel-trim 26\ndiscard\nstage fuel-trim 25")
    expect ask("ann", "apply 0") == "ok applied revision=1"

    _ = ask("ann", "stage fuel-trim x\nsession extended\npnig")
    expect ask("ann", "key {next_key("ann")}") == "ok unlocked"
    _ = ask("ann", "write idle-speed 5000\nstage idle-speed 900")
    expect ask("ann", "apply 1") == "ok applied revision=2"
  })
}

test "slips don't keep a session alive, and end with it" with scenarios {
  with_bench(["--idle-timeout", "500ms"], () => {
    unlock("ann")
    _ = ask("ann", "stage idle-speed 900")
    for _ in 0..10 { _ = ask("ann", "pnig") }  // Each takes about 100 ms.
    expect ask("ann", "apply 0") == locked
    unlock("ann")
    _ = ask("ann", "stage idle-speed 900")
    expect ask("ann", "apply 0") == "ok applied revision=1"
  })
}

test "a restart brings back the factory's state" with scenarios {
  with_bench(() => {
    unlock("ann")
    expect ask("ann", "write fan-start 100\nclear-faults") == "ok fan-start 100\nok faults cleared"
    for _ in 0..3 { _ = send_wrong_key("bob") }

    send_sigterm()
    scenarios.start([])
    expect_only_change("fan-start", 96)
    expect_calibration(0, factory_values)
    expect ask("reader", "status") == "ok session=default access=locked failures=0 wait-ms=0"
    unlock("reader")
    expect ask("reader", "undo 0") == nothing_to_undo
  })
}

test "unlock attempts, lockouts and power cycles are logged" with scenarios {
  with_bench(() => {
    since = checkpoint()
    _ = ask("ann", "session extended\n{"seed\nkey 00\n".repeat(4)}power-cycle")
    unlock("ann")
    expect since.log_lines() == [
      `warn: wrong key tester="127.0.0.1" failures=1`,
      `warn: wrong key tester="127.0.0.1" failures=2`,
      `warn: wrong key tester="127.0.0.1" failures=3`,
      `warn: lockout started tester="127.0.0.1" failures=3 wait_ms=10000`,
      `warn: seed refused in lockout tester="127.0.0.1" failures=3 wait_ms=10000`,
      `warn: key refused tester="127.0.0.1" reason="no_seed"`,
      `info: power cycled tester="127.0.0.1"`,
      `info: unlocked tester="127.0.0.1"`,
    ]
  })
}

test "every lockout is logged, and not just the first" with scenarios {
  with_bench(["--first-delay", "2s", "--max-delay", "3s"], () => {
    since = checkpoint()
    for _ in 0..5 {
      _ = send_wrong_key("ann")
      wait(3s)
    }

    expect since.log_lines().filter(line => line.contains("lockout")) == [
      `warn: lockout started tester="127.0.0.1" failures=3 wait_ms=2000`,
      `warn: lockout started tester="127.0.0.1" failures=4 wait_ms=3000`,
      `warn: lockout started tester="127.0.0.1" failures=5 wait_ms=3000`,
    ]
  })
}

test "a seed that's refused partway through a wait is logged with what's left" with scenarios {
  with_bench(() => {
    for _ in 0..3 { _ = send_wrong_key("ann") }
    wait(3s)
    since = checkpoint()
    shown = ask("ann", "seed").trim_prefix("error locked-out: failures=3 wait-ms=")
    expect shown.to_int() is some(ms) and 6_000 < ms < 7_000
    expect since.log_lines()
      == [`warn: seed refused in lockout tester="127.0.0.1" failures=3 wait_ms=` + shown]
  })
}

const key_refused = `warn: key refused tester="127.0.0.1" reason="not_extended"`
const power_cycled = `info: power cycled tester="127.0.0.1"`

// The log's lines, cut off before a tester's address and what follows it.
fn messages(since: scenarios.Checkpoint) -> List<Text> {
  since.log_lines().map(line => "{line.cut_text(" tester=").0}")
}

test "ten refusals are logged, with no count" with scenarios {
  with_bench(["--first-delay", "10m"], () => {
    since = checkpoint()
    ask_repeatedly("ann", "key x", 10, not_extended)
    unlock("ann")
    expect since.log_lines() == repeated(key_refused, 10) + [`info: unlocked tester="127.0.0.1"`]
  })
}

test "an eleventh refusal is only counted, and an event starts a new ten" with scenarios {
  with_bench(["--first-delay", "10m"], () => {
    since = checkpoint()
    ask_repeatedly("ann", "key x", 11, not_extended)
    expect ask("ann", "power-cycle") == "ok power cycled"
    ask_repeatedly("ann", "key x", 3, not_extended)
    send_sigterm()
    expect since.log_lines()
      == repeated(key_refused, 10)
        + ["warn: refusals not logged count=1", power_cycled]
        + repeated(key_refused, 3)
  })
}

test "asking for a seed all through a lockout doesn't flood the log" with scenarios {
  with_bench(["--first-delay", "10m"], () => {
    since = checkpoint()
    for _ in 0..3 { _ = send_wrong_key("ann") }
    ask_repeatedly("ann", "seed", 500, "error locked-out:")
    expect ask("ann", "power-cycle") == "ok power cycled"
    expect messages(since)
      == repeated("warn: wrong key", 3)
        + ["warn: lockout started"]
        + repeated("warn: seed refused in lockout", 10)
        + ["warn: refusals not logged count=490", "info: power cycled"]
  })
}

test "both kinds of refusal share the ten, and other requests don't renew it" with scenarios {
  with_bench(["--first-delay", "10m"], () => {
    for _ in 0..3 { _ = send_wrong_key("ann") }
    since = checkpoint()
    ask_repeatedly("ann", "seed", 6, "error locked-out:")
    _ = ask("ann", "session extended\nping\nstatus")
    ask_repeatedly("ann", "key x", 6, no_seed)
    expect ask("ann", "power-cycle") == "ok power cycled"
    expect messages(since)
      == repeated("warn: seed refused in lockout", 6)
        + repeated("warn: key refused", 4)
        + ["warn: refusals not logged count=2", "info: power cycled"]
  })
}

test "all testers share the ten, and a shutdown logs the count" with scenarios {
  with_bench(["--first-delay", "10m"], () => {
    since = checkpoint()
    for i in 0..30 {
      expect ask("tester-{i}", "key x\nquit") == "{not_extended}\nok bye"
    }

    send_sigterm()
    expect since.log_lines() == repeated(key_refused, 10) + ["warn: refusals not logged count=20"]
  })
}

test "a change and a clearing of faults are events, and start a new ten" with scenarios {
  with_bench(() => {
    unlock("ann")
    unlock("bob")
    since = checkpoint()
    ask_repeatedly("cat", "key x", 12, not_extended)
    _ = ask("ann", "stage fuel-trim 3\nundo 5\nwrite rev-limit 7000")
    expect ask("cat", "key x") == not_extended
    _ = ask("ann", "undo 1\nclear-faults")
    expect since.log_lines()
      == repeated(key_refused, 10) + [
        "warn: refusals not logged count=2",
        changed + `by="write" revision=1 idle_speed=800 rev_limit=7000 fuel_trim=0 fan_start=96`,
        key_refused,
        changed + `by="undo" revision=2 idle_speed=800 rev_limit=6500 fuel_trim=0 fan_start=96`,
        `info: faults cleared tester="127.0.0.1"`,
      ]
  })
}

test "changes that are made at the same time are logged in their order" with scenarios {
  with_bench(() => {
    for i in 0..3 { unlock("tester-{i}") }
    since = checkpoint()
    _ = simulate(only: [], () => tasks.map_index(3, i => {
      for _ in 0..2 {
        ask_repeatedly("tester-{i}", "write fuel-trim {i}", 2, "ok fuel-trim {i}")
      }
    }))

    expect since.log_lines().size == 12
    for at, line in since.log_lines() {
      expect line.starts_with(changed + `by="write" ` + "revision={at + 1} ")
    }
  })
}

test "a refusal during a shutdown is in its one count" with scenarios {
  with_bench(() => {
    since = checkpoint()
    ask_repeatedly("ann", "key x", 11, not_extended)
    _ = write_bytes("ann", "key", 1s)
    _ = tasks.all(send_sigterm, () => {
      wait(1s)
      expect ask("ann", " x").starts_with(not_extended)
    })

    expect since.log_lines() == repeated(key_refused, 10) + ["warn: refusals not logged count=2"]
  })
}

test "testers who are refused at the same time share the ten and the count" with scenarios {
  with_bench(() => {
    since = checkpoint()
    _ = simulate(only: [], () => tasks.map_index(4, i => {
      for _ in 0..3 { ask_repeatedly("tester-{i}", "key x", 2, not_extended) }
    }))

    expect ask("ann", "power-cycle") == "ok power cycled"
    expect since.log_lines()
      == repeated(key_refused, 10) + ["warn: refusals not logged count=14", power_cycled]
  })
}

type Tester = ann | bob
type Times = Int where 1 <= it <= 25

// Everything that a tester can say without knowing a key, whether or not it's logged today.
table Remark   | line: Str {
  seed         | "seed"
  key          | "key x"
  extended     | "session extended"
  default      | "session default"
  ping         | "ping"
  status       | "status"
  look         | "read idle-speed"
  calibration  | "calibration"
  faults       | "faults"
  write        | "write idle-speed 900"
  write_wildly | "write idle-speed 1"
  stage        | "stage fuel-trim 3"
  draft        | "draft"
  discard      | "discard"
  apply        | "apply 0"
  undo         | "undo 1"
  clear_faults | "clear-faults"
  nonsense     | "nonsense"
  power_cycle  | "power-cycle"
}

type Step =
  | repeat(Remark, Times)
  | refused_keys(Times)
  | guess(Times)
  | unlock
  | apply_and_undo
  | reconnect
  | overlong_line
  | pause

type Steps = List<(Tester, Step)> where it.size <= 12

// What the log should hold, worked out from the testers' side of the conversation alone.
type ExpectedLog { lines: List<Text> = [], refusals: List<Text> = [], revision: Int = 0 }

// Ends the stretch since the last event.
fn ExpectedLog.settle(edit self) {
  @lines.extend(@refusals.first_items(10))
  if @refusals.size > 10 {
    @lines.push("warn: refusals not logged count={@refusals.size - 10}")
  }

  @refusals.clear()
}

fn ExpectedLog.add_event(edit self, line: Str) {
  @settle()
  @lines.push(line)
}

// Has the tester send all of `lines` at once, and returns the last reply.
fn ExpectedLog.converse(edit self, tester: Tester, lines: [Text]) -> Text {
  received = ask(tester.name, lines.join("\n"))
  replies = received.lines()
  expect replies.size == lines.size
  for at, reply in replies {
    if reply == "ok unlocked" {
      @add_event("info: unlocked")
    } else if reply == "ok power cycled" {
      @add_event("info: power cycled")
    } else if reply == "ok faults cleared" {
      @add_event("info: faults cleared")
    } else if reply.starts_with("ok ") and lines[at].cut(' ').0 is "write" | "apply" | "undo" {
      @add_event("info: calibration changed")
      @revision += 1
    } else if reply.starts_with("error wrong-key:") {
      @add_event("warn: wrong key")
      if not reply.ends_with("wait-ms=0") { @lines.push("warn: lockout started") }
    } else if reply.starts_with("error locked-out:") {
      @refusals.push("warn: seed refused in lockout")
    } else if lines[at].starts_with("key ") {
      @refusals.push("warn: key refused")
    }
  }

  replies.last() else panic("no line was sent")
}

fn ExpectedLog.take_step(edit self, tester: Tester, step: Step) {
  match step {
    :repeat(remark, times) => _ = @converse(tester, repeated(remark.line, times))
    :refused_keys(times) => _ = @converse(tester, repeated("key x", times + 10))
    :guess(times) => {
      guesses = repeated("seed", times).flat_map(line => ["{line}", "key x"])
      _ = @converse(tester, ["session extended"] + guesses)
    }
    :unlock => {
      reply = @converse(tester, ["session extended", "seed"])
      if reply.strip_prefix("ok seed ") is some(seed) {
        expect @converse(tester, ["key {key_for(seed)}"]) == "ok unlocked"
      }
    }
    :apply_and_undo => {
      @take_step(tester, :unlock)
      for command in ["apply", "undo"] {
        @take_step(tester, :refused_keys(1))
        _ = @converse(tester, ["stage fan-start 100", "{command} {@revision}"])
      }
    }
    :reconnect => {
      _ = @converse(tester, ["ping"])
      close(tester.name)
    }
    :overlong_line => {
      expect ask(tester.name, "x".repeat(1_025)).starts_with("error line-too-long:")
      close(tester.name)
    }
    :pause => wait(90s, jumps: 2)  // Sessions lapse, and a short lockout ends.
  }
}

test "whatever testers do, the log has each event, ten refusals and a count" (steps: Steps)
    with scenarios {
  with_bench(() => {
    since = checkpoint()
    var expected = ExpectedLog {}
    for (tester, step) in steps { expected.take_step(tester, step) }

    send_sigterm()
    expected.settle()
    expect messages(since) == expected.lines
  })
}

table Mistake       | line: Str {
  unknown_command   | "stgae fuel-trim 5"
  unknown_parameter | "read boost"
  bad_value         | "write fuel-trim x"
  out_of_range      | "stage fuel-trim 26"
}

type ScriptStep = say(Remark) | mistype(Mistake) | stage_and_apply | unlock | end(Ending)
type ScriptSteps = List<(Tester, ScriptStep)> where it.size <= 24

// Who is owed a warning, worked out from the testers' side of the conversation alone.
type Warnings { unlocked: Set<Tester> = Set(), owed: Set<Tester> = Set() }

fn Warnings.end_sessions(edit self, testers: [Tester]) {
  for tester in testers {
    @unlocked.swap_remove(tester)
    @owed.swap_remove(tester)
  }
}

fn Warnings.say(edit self, tester: Tester, line: Str) -> Text {
  reply = ask(tester.name, line)
  code = reply.cut(':').0
  is_slip = code is "error unknown-command" | "error unknown-parameter" | "error bad-value"
    or (code == "error out-of-range" and line.starts_with("stage "))
  if is_slip and @unlocked.has(tester) { @owed.add(tester) }
  if reply.starts_with("ok applied ") { expect not @owed.has(tester) }
  if reply == partial_draft { expect @owed.has(tester) }
  if reply == partial_draft or line == "discard" { @owed.swap_remove(tester) }
  if reply == "ok unlocked" { @unlocked.add(tester) }
  if reply.starts_with("ok session ") { @end_sessions([tester]) }
  if reply == "ok power cycled" { @end_sessions(Tester.all) }
  reply
}

fn Warnings.take_step(edit self, tester: Tester, step: ScriptStep) {
  match step {
    :say(remark) => _ = @say(tester, remark.line)
    :mistype(mistake) => _ = @say(tester, mistake.line)
    :stage_and_apply => {
      (before, _) = ask("reader", "calibration").cut_text(" idle-speed")
      _ = @say(tester, "stage fan-start 100")
      reply = @say(tester, "apply {before.trim_prefix("ok calibration revision=")}")
      expect (reply == partial_draft or reply.starts_with("ok applied ")) == @unlocked.has(tester)
    }
    :unlock => {
      if ask(tester.name, "status").contains("=default") { _ = @say(tester, "session extended") }
      if @say(tester, "seed").strip_prefix("ok seed ") is some(seed) {
        expect @say(tester, "key {key_for(seed)}") == "ok unlocked"
      }
    }
    :end(ending) => {
      _ = @say(tester, "ping")
      end_session(tester.name, ending)
      is_for_all = ending is :idle | :own_power_cycle | :other_power_cycle
      if is_for_all { @end_sessions(Tester.all) } else { @end_sessions([tester]) }
    }
  }
}

// Each tester begins unlocked, and at the end unlocks again if it has to, and applies twice.
fn expect_a_warning_for_each_slip(steps: [(Tester, ScriptStep)]) {
  with_bench(() => {
    var warnings = Warnings {}
    for tester in Tester.all { warnings.take_step(tester, :unlock) }
    for (tester, step) in steps { warnings.take_step(tester, step) }
    for tester in Tester.all {
      for step in [ScriptStep.unlock, :stage_and_apply, :stage_and_apply] {
        warnings.take_step(tester, step)
      }
    }
  })
}

test "whatever testers do, an apply is held up just when a warning is owed" (steps: ScriptSteps)
    with scenarios {
  expect_a_warning_for_each_slip(steps)
}

test "only a warning, discard or the session's end forgets a slip" with scenarios {
  steps = Remark.all.map(remark => ScriptStep.say(remark))
    + Ending.all.map(ending => ScriptStep.end(ending))
  expect_a_warning_for_each_slip([(:ann, :mistype(each(Mistake.all))), (:ann, each(steps))])
}

test "the bench doesn't start without a good secret, and doesn't show a bad one" with scenarios {
  given = each("", "0badc0de", "{secret_digits}0badc0de")
  with_stopped_bench(given, () => {
    result = run_command("--listen 127.0.0.1:8090")
    expect result.exit_code == 2
    expect result.stderr.contains("WORKSHOP_SECRET") and not result.stderr.contains("0badc0de")
  })
}

test "a shutdown tells an idle tester, and doesn't wait for it" with scenarios {
  with_bench(() => {
    expect ask("ann", "read fuel-trim") == "ok fuel-trim 0"
    since = checkpoint()
    send_sigterm()
    expect since.exit_codes() == [0]
    expect checkpoint().at - since.at < 1_000

    reply = write_bytes("ann", "", 1s)
    expect reply.bytes() == "error shutting-down: the bench is stopping\n"
    expect reply.is_closed()
  })
}
