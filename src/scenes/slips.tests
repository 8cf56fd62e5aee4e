// A slip holds up its session's next `apply`, until the tester has been warned.
import server/scenarios { checkpoint }
import ../main { with_bench }
import ./helpers {
  Ending, ask, expect_calibration, factory_values, locked, next_key, no_draft, partial_draft,
  unknown_command, unknown_parameter, unlock,
}
import ./steps { Exchange, Remark, Slip, Step, Steps, Tester, take_step }

test "a script with a slip in it applies nothing, and its draft can be mended" with scenarios {
  with_bench(() => {
    unlock("ann")
    since = checkpoint()
    script = "stage idle-speed 1000\nstage rev_limit 7000\nstage fan-start 200\napply 0"
    expect ask("ann", script).lines() == [
      "ok staged idle-speed 1000",
      "{unknown_parameter}stage rev_limit 7000",
      "error out-of-range: fan-start is 85 to 115 degrees Celsius",
      partial_draft,
    ]
    expect_calibration(0, factory_values)
    expect ask("ann", "draft") == "ok draft idle-speed=1000"
    expect since.log_lines().is_empty()

    expect ask("ann", "stage rev-limit 7000") == "ok staged rev-limit 7000"
    expect ask("ann", "apply 0") == "ok applied revision=1"
    expect_calibration(1, "idle-speed=1000 rev-limit=7000 fuel-trim=0 fan-start=96")
  })
}

test "a slip outlasts apply's other errors, and holds up nothing else" with scenarios {
  with_bench(() => {
    unlock("ann")
    unlock("bob")
    expect ask("ann", "stgae fuel-trim 5") == "{unknown_command}stgae fuel-trim 5"
    expect ask("ann", "apply 0") == no_draft
    _ = ask("ann", "stage idle-speed 900\ndraft")
    expect ask("ann", "apply 7") == "error conflict: revision=0"
    expect ask("bob", "stage fan-start 100") == "ok staged fan-start 100"
    expect ask("bob", "apply 0") == "ok applied revision=1"
    expect ask("ann", "undo 1") == "ok undone revision=2"
    expect ask("ann", "write rev-limit 7000") == "ok rev-limit 7000"
    expect ask("ann", "apply 3") == partial_draft
    expect ask("ann", "apply 3") == "ok applied revision=4"
  })
}

test "discard and a new session forget slips, and a refused write isn't one" with scenarios {
  with_bench(() => {
    unlock("ann")
    _ = ask("ann", "stage fuel-trim 26\ndiscard\nstage fuel-trim 25")
    expect ask("ann", "apply 0") == "ok applied revision=1"

    _ = ask("ann", "stage fuel-trim x\nsession extended\npnig")
    expect ask("ann", "key {next_key("ann")}") == "ok unlocked"
    _ = ask("ann", "write idle-speed 5000\nstage idle-speed 900")
    expect ask("ann", "apply 1") == "ok applied revision=2"
  })
}

test "slips don't keep a session alive, and end with it" with scenarios {
  with_bench(["--idle-timeout", "500ms"], () => {
    unlock("ann")
    _ = ask("ann", "stage idle-speed 900")
    for _ in 0..10 { _ = ask("ann", "pnig") }  // Each takes about 100 ms.
    expect ask("ann", "apply 0") == locked
    unlock("ann")
    _ = ask("ann", "stage idle-speed 900")
    expect ask("ann", "apply 0") == "ok applied revision=1"
  })
}

// Who is owed a warning, worked out from the testers' side of the conversation alone.
type Warnings { unlocked: Set<Tester> = Set(), owed: Set<Tester> = Set() }

fn Warnings.end_sessions(edit self, testers: [Tester]) {
  for tester in testers {
    @unlocked.swap_remove(tester)
    @owed.swap_remove(tester)
  }
}

fn Warnings.note(edit self, tester: Tester, exchange: Exchange) {
  Exchange { line, reply } = exchange
  code = reply.cut(':').0
  is_slip = code is "error unknown-command" | "error unknown-parameter" | "error bad-value"
    or (code == "error out-of-range" and line.starts_with("stage "))
  if is_slip and @unlocked.has(tester) { @owed.add(tester) }
  if reply.starts_with("ok applied ") { expect not @owed.has(tester) }
  if reply == partial_draft { expect @owed.has(tester) }
  if reply == partial_draft or line == "discard" { @owed.swap_remove(tester) }
  if reply == "ok unlocked" { @unlocked.add(tester) }
  if reply.starts_with("ok session ") { @end_sessions([tester]) }
  if reply == "ok power cycled" { @end_sessions(Tester.all) }
}

fn Warnings.follow(edit self, tester: Tester, step: Step) {
  exchanges = take_step(tester, step)
  for exchange in exchanges { @note(tester, exchange) }
  match step {
    :stage_and_apply => {
      reply = exchanges[1].reply
      expect (reply == partial_draft or reply.starts_with("ok applied ")) == @unlocked.has(tester)
    }
    :end(:idle | :own_power_cycle | :other_power_cycle) => @end_sessions(Tester.all)
    :end(_) | :overlong_line => @end_sessions([tester])
    else => {}
  }
}

// Each tester begins unlocked, and at the end unlocks again if it has to, and applies twice. A
// lockout is over by the next step, so that it can't keep a tester from those.
fn expect_a_warning_for_each_slip(steps: [(Tester, Step)]) {
  with_bench(["--max-delay", "1ms"], () => {
    var warnings = Warnings {}
    for tester in Tester.all { warnings.follow(tester, :unlock) }
    for (tester, step) in steps { warnings.follow(tester, step) }
    for tester in Tester.all {
      for step in [Step.unlock, :stage_and_apply, :stage_and_apply] {
        warnings.follow(tester, step)
      }
    }
  })
}

test "whatever testers do, an apply is held up just when a warning is owed" (steps: Steps)
    with scenarios {
  expect_a_warning_for_each_slip(steps)
}

// Most drawn steps find no slip remembered, so here each one does.
test "whatever a tester does after a slip, it's warned just when that's owed" (
  steps: Steps,
  slip: Slip,
) with scenarios {
  expect_a_warning_for_each_slip(steps.flat_map(((tester, step)) => [
    (tester, Step.unlock),
    (tester, :slip(slip)),
    (tester, step),
    (tester, :stage_and_apply),
  ]))
}

test "only a warning, discard or the session's end forgets a slip" with scenarios {
  steps = Remark.all.map(remark => Step.say(remark, 1)) + Ending.all.map(ending => Step.end(ending))
  expect_a_warning_for_each_slip([(:ann, :slip(each(Slip.all))), (:ann, each(steps))])
}
