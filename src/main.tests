// These tests run the real main on a simulated network and clock.
import server/scenarios { checkpoint, close, run_command, send_sigterm, wait, write_bytes }
import ./scenes/helpers {
  Ending, ask, bad_value, end_session, expect_calibration, expect_only_change, factory_values,
  key_for, messages, nothing_to_undo, partial_draft, repeated, secret_digits, send_wrong_key,
  unknown_command, unknown_parameter, unlock,
}

// Plays a scene on a bench that's already listening.
pub fn with_bench(options: [Str] = [], scene: fn()) {
  settings: List<Str> = ["--listen", "127.0.0.1:8090", "WORKSHOP_SECRET={secret_digits}"]
  scenarios.run(main, settings: settings + options, scene)
}

// Plays a scene that starts the bench itself.
pub fn with_stopped_bench(secret: Str, scene: fn()) {
  scenarios.run(main, autostart: false, settings: ["WORKSHOP_SECRET={secret}"], scene)
}

test "a time of zero is refused" with scenarios {
  option = each("--idle-timeout", "--first-delay", "--max-delay")
  with_stopped_bench(secret_digits, () => {
    result = run_command("--listen 127.0.0.1:8090 {option} 0s")
    expect result.exit_code == 2 and result.stderr.contains(option)
  })
}

test "a restart brings back the factory's state" with scenarios {
  with_bench(() => {
    unlock("ann")
    expect ask("ann", "write fan-start 100\nclear-faults") == "ok fan-start 100\nok faults cleared"
    for _ in 0..3 { _ = send_wrong_key("bob") }

    send_sigterm()
    scenarios.start([])
    expect_only_change("fan-start", 96)
    expect_calibration(0, factory_values)
    expect ask("reader", "status") == "ok session=default access=locked failures=0 wait-ms=0"
    unlock("reader")
    expect ask("reader", "undo 0") == nothing_to_undo
  })
}

type Tester = ann | bob
type Times = Int where 1 <= it <= 25

// Everything that a tester can say without knowing a key, whether or not it's logged today.
table Remark   | line: Str {
  seed         | "seed"
  key          | "key x"
  extended     | "session extended"
  default      | "session default"
  ping         | "ping"
  status       | "status"
  look         | "read idle-speed"
  calibration  | "calibration"
  faults       | "faults"
  write        | "write idle-speed 900"
  write_wildly | "write idle-speed 1"
  stage        | "stage fuel-trim 3"
  draft        | "draft"
  discard      | "discard"
  apply        | "apply 0"
  undo         | "undo 1"
  clear_faults | "clear-faults"
  nonsense     | "nonsense"
  power_cycle  | "power-cycle"
}

type Step =
  | repeat(Remark, Times)
  | refused_keys(Times)
  | guess(Times)
  | unlock
  | apply_and_undo
  | reconnect
  | overlong_line
  | pause

type Steps = List<(Tester, Step)> where it.size <= 12

// What the log should hold, worked out from the testers' side of the conversation alone.
type ExpectedLog { lines: List<Text> = [], refusals: List<Text> = [], revision: Int = 0 }

// Ends the stretch since the last event.
fn ExpectedLog.settle(edit self) {
  @lines.extend(@refusals.first_items(10))
  if @refusals.size > 10 {
    @lines.push("warn: refusals not logged count={@refusals.size - 10}")
  }

  @refusals.clear()
}

fn ExpectedLog.add_event(edit self, line: Str) {
  @settle()
  @lines.push(line)
}

// Has the tester send all of `lines` at once, and returns the last reply.
fn ExpectedLog.converse(edit self, tester: Tester, lines: [Text]) -> Text {
  received = ask(tester.name, lines.join("\n"))
  replies = received.lines()
  expect replies.size == lines.size
  for at, reply in replies {
    if reply == "ok unlocked" {
      @add_event("info: unlocked")
    } else if reply == "ok power cycled" {
      @add_event("info: power cycled")
    } else if reply == "ok faults cleared" {
      @add_event("info: faults cleared")
    } else if reply.starts_with("ok ") and lines[at].cut(' ').0 is "write" | "apply" | "undo" {
      @add_event("info: calibration changed")
      @revision += 1
    } else if reply.starts_with("error wrong-key:") {
      @add_event("warn: wrong key")
      if not reply.ends_with("wait-ms=0") { @lines.push("warn: lockout started") }
    } else if reply.starts_with("error locked-out:") {
      @refusals.push("warn: seed refused in lockout")
    } else if lines[at].starts_with("key ") {
      @refusals.push("warn: key refused")
    }
  }

  replies.last() else panic("no line was sent")
}

fn ExpectedLog.take_step(edit self, tester: Tester, step: Step) {
  match step {
    :repeat(remark, times) => _ = @converse(tester, repeated(remark.line, times))
    :refused_keys(times) => _ = @converse(tester, repeated("key x", times + 10))
    :guess(times) => {
      guesses = repeated("seed", times).flat_map(line => ["{line}", "key x"])
      _ = @converse(tester, ["session extended"] + guesses)
    }
    :unlock => {
      reply = @converse(tester, ["session extended", "seed"])
      if reply.strip_prefix("ok seed ") is some(seed) {
        expect @converse(tester, ["key {key_for(seed)}"]) == "ok unlocked"
      }
    }
    :apply_and_undo => {
      @take_step(tester, :unlock)
      for command in ["apply", "undo"] {
        @take_step(tester, :refused_keys(1))
        _ = @converse(tester, ["stage fan-start 100", "{command} {@revision}"])
      }
    }
    :reconnect => {
      _ = @converse(tester, ["ping"])
      close(tester.name)
    }
    :overlong_line => {
      expect ask(tester.name, "x".repeat(1_025)).starts_with("error line-too-long:")
      close(tester.name)
    }
    :pause => wait(90s, jumps: 2)  // Sessions lapse, and a short lockout ends.
  }
}

test "whatever testers do, the log has each event, ten refusals and a count" (steps: Steps)
    with scenarios {
  with_bench(() => {
    since = checkpoint()
    var expected = ExpectedLog {}
    for (tester, step) in steps { expected.take_step(tester, step) }

    send_sigterm()
    expected.settle()
    expect messages(since) == expected.lines
  })
}

table Mistake       | line: Str {
  unknown_command   | "stgae fuel-trim 5"
  unknown_parameter | "read boost"
  bad_value         | "write fuel-trim x"
  out_of_range      | "stage fuel-trim 26"
}

type ScriptStep = say(Remark) | mistype(Mistake) | stage_and_apply | unlock | end(Ending)
type ScriptSteps = List<(Tester, ScriptStep)> where it.size <= 24

// Who is owed a warning, worked out from the testers' side of the conversation alone.
type Warnings { unlocked: Set<Tester> = Set(), owed: Set<Tester> = Set() }

fn Warnings.end_sessions(edit self, testers: [Tester]) {
  for tester in testers {
    @unlocked.swap_remove(tester)
    @owed.swap_remove(tester)
  }
}

fn Warnings.say(edit self, tester: Tester, line: Str) -> Text {
  reply = ask(tester.name, line)
  code = reply.cut(':').0
  is_slip = code is "error unknown-command" | "error unknown-parameter" | "error bad-value"
    or (code == "error out-of-range" and line.starts_with("stage "))
  if is_slip and @unlocked.has(tester) { @owed.add(tester) }
  if reply.starts_with("ok applied ") { expect not @owed.has(tester) }
  if reply == partial_draft { expect @owed.has(tester) }
  if reply == partial_draft or line == "discard" { @owed.swap_remove(tester) }
  if reply == "ok unlocked" { @unlocked.add(tester) }
  if reply.starts_with("ok session ") { @end_sessions([tester]) }
  if reply == "ok power cycled" { @end_sessions(Tester.all) }
  reply
}

fn Warnings.take_step(edit self, tester: Tester, step: ScriptStep) {
  match step {
    :say(remark) => _ = @say(tester, remark.line)
    :mistype(mistake) => _ = @say(tester, mistake.line)
    :stage_and_apply => {
      (before, _) = ask("reader", "calibration").cut_text(" idle-speed")
      _ = @say(tester, "stage fan-start 100")
      reply = @say(tester, "apply {before.trim_prefix("ok calibration revision=")}")
      expect (reply == partial_draft or reply.starts_with("ok applied ")) == @unlocked.has(tester)
    }
    :unlock => {
      if ask(tester.name, "status").contains("=default") { _ = @say(tester, "session extended") }
      if @say(tester, "seed").strip_prefix("ok seed ") is some(seed) {
        expect @say(tester, "key {key_for(seed)}") == "ok unlocked"
      }
    }
    :end(ending) => {
      _ = @say(tester, "ping")
      end_session(tester.name, ending)
      is_for_all = ending is :idle | :own_power_cycle | :other_power_cycle
      if is_for_all { @end_sessions(Tester.all) } else { @end_sessions([tester]) }
    }
  }
}

// Each tester begins unlocked, and at the end unlocks again if it has to, and applies twice.
fn expect_a_warning_for_each_slip(steps: [(Tester, ScriptStep)]) {
  with_bench(() => {
    var warnings = Warnings {}
    for tester in Tester.all { warnings.take_step(tester, :unlock) }
    for (tester, step) in steps { warnings.take_step(tester, step) }
    for tester in Tester.all {
      for step in [ScriptStep.unlock, :stage_and_apply, :stage_and_apply] {
        warnings.take_step(tester, step)
      }
    }
  })
}

test "whatever testers do, an apply is held up just when a warning is owed" (steps: ScriptSteps)
    with scenarios {
  expect_a_warning_for_each_slip(steps)
}

test "only a warning, discard or the session's end forgets a slip" with scenarios {
  steps = Remark.all.map(remark => ScriptStep.say(remark))
    + Ending.all.map(ending => ScriptStep.end(ending))
  expect_a_warning_for_each_slip([(:ann, :mistype(each(Mistake.all))), (:ann, each(steps))])
}

test "the bench doesn't start without a good secret, and doesn't show a bad one" with scenarios {
  given = each("", "0badc0de", "{secret_digits}0badc0de")
  with_stopped_bench(given, () => {
    result = run_command("--listen 127.0.0.1:8090")
    expect result.exit_code == 2
    expect result.stderr.contains("WORKSHOP_SECRET") and not result.stderr.contains("0badc0de")
  })
}

test "a shutdown tells an idle tester, and doesn't wait for it" with scenarios {
  with_bench(() => {
    expect ask("ann", "read fuel-trim") == "ok fuel-trim 0"
    since = checkpoint()
    send_sigterm()
    expect since.exit_codes() == [0]
    expect checkpoint().at - since.at < 1_000

    reply = write_bytes("ann", "", 1s)
    expect reply.bytes() == "error shutting-down: the bench is stopping\n"
    expect reply.is_closed()
  })
}
