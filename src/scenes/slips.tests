// A slip holds up its session's next `apply`, until the tester has been warned.
import server/scenarios { checkpoint }
import ../main { with_bench }
import ./helpers {
  ask, expect_calibration, factory_values, locked, next_key, no_draft, partial_draft,
  unknown_command, unknown_parameter, unlock,
}

test "a script with a slip in it applies nothing, and its draft can be mended" with scenarios {
  with_bench(() => {
    unlock("ann")
    since = checkpoint()
    script = "stage idle-speed 1000\nstage rev_limit 7000\nstage fan-start 200\napply 0"
    expect ask("ann", script).lines() == [
      "ok staged idle-speed 1000",
      "{unknown_parameter}stage rev_limit 7000",
      "error out-of-range: fan-start is 85 to 115 degrees Celsius",
      partial_draft,
    ]
    expect_calibration(0, factory_values)
    expect ask("ann", "draft") == "ok draft idle-speed=1000"
    expect since.log_lines().is_empty()

    expect ask("ann", "stage rev-limit 7000") == "ok staged rev-limit 7000"
    expect ask("ann", "apply 0") == "ok applied revision=1"
    expect_calibration(1, "idle-speed=1000 rev-limit=7000 fuel-trim=0 fan-start=96")
  })
}

test "a slip outlasts apply's other errors, and holds up nothing else" with scenarios {
  with_bench(() => {
    unlock("ann")
    unlock("bob")
    expect ask("ann", "stgae fuel-trim 5") == "{unknown_command}stgae fuel-trim 5"
    expect ask("ann", "apply 0") == no_draft
    _ = ask("ann", "stage idle-speed 900\ndraft")
    expect ask("ann", "apply 7") == "error conflict: revision=0"
    expect ask("bob", "stage fan-start 100") == "ok staged fan-start 100"
    expect ask("bob", "apply 0") == "ok applied revision=1"
    expect ask("ann", "undo 1") == "ok undone revision=2"
    expect ask("ann", "write rev-limit 7000") == "ok rev-limit 7000"
    expect ask("ann", "apply 3") == partial_draft
    expect ask("ann", "apply 3") == "ok applied revision=4"
  })
}

test "discard and a new session forget slips, and a refused write isn't one" with scenarios {
  with_bench(() => {
    unlock("ann")
    _ = ask("ann", "stage fuel-trim 26\ndiscard\nstage fuel-trim 25")
    expect ask("ann", "apply 0") == "ok applied revision=1"

    _ = ask("ann", "stage fuel-trim x\nsession extended\npnig")
    expect ask("ann", "key {next_key("ann")}") == "ok unlocked"
    _ = ask("ann", "write idle-speed 5000\nstage idle-speed 900")
    expect ask("ann", "apply 1") == "ok applied revision=2"
  })
}

test "slips don't keep a session alive, and end with it" with scenarios {
  with_bench(["--idle-timeout", "500ms"], () => {
    unlock("ann")
    _ = ask("ann", "stage idle-speed 900")
    for _ in 0..10 { _ = ask("ann", "pnig") }  // Each takes about 100 ms.
    expect ask("ann", "apply 0") == locked
    unlock("ann")
    _ = ask("ann", "stage idle-speed 900")
    expect ask("ann", "apply 0") == "ok applied revision=1"
  })
}
