// Writing a value, clearing the fault codes, and undoing a change.
import tasks
import server/scenarios
import ../main { with_bench }
import ./helpers {
  Parameter, ask, expect_calibration, expect_only_change, factory_values, locked, next_key,
  nothing_to_undo, parameters, repeated, start_extended, unlock,
}

test "only an unlocked session writes, and everyone sees what it wrote" with scenarios {
  with_bench(() => {
    expect ask("ann", "write idle-speed 900") == locked
    start_extended("ann")
    expect ask("ann", "clear-faults") == locked
    _ = next_key("ann")
    unlock("bob")
    expect ask("ann", "write idle-speed 900\nclear-faults") == "{locked}\n{locked}"
    expect ask("ann", "read idle-speed\nfaults") == "ok idle-speed 800\nok faults P0117 P0171 P0301"

    expect ask("bob", "write idle-speed 900") == "ok idle-speed 900"
    expect ask("bob", "clear-faults") == "ok faults cleared"
    expect ask("ann", "read idle-speed\nfaults") == "ok idle-speed 900\nok faults none"
    expect ask("ann", "read rev-limit") == "ok rev-limit 6500"
  })
}

test "a calibration value stays in its range" with scenarios {
  with_bench(() => {
    unlock("ann")
    for value in [25, -25] {
      expect ask("ann", "write fuel-trim {value}") == "ok fuel-trim {value}"
    }

    for value in [26, -26, Int.max_value()] {
      expect ask("ann", "write fuel-trim {value}")
        == "error out-of-range: fuel-trim is -25 to 25 percent"
    }

    for word in ["1.5", "lean", "99999999999999999999"] {
      expect ask("ann", "write fuel-trim {word}").starts_with("error bad-value")
    }

    expect ask("ann", "read fuel-trim") == "ok fuel-trim -25"
  })
}

test "a number may have a sign and leading zeros, but no other notation" with scenarios {
  with_bench(() => {
    unlock("ann")
    expect ask("ann", "write idle-speed +0900") == "ok idle-speed 900"
    expect ask("ann", "stage fuel-trim -0") == "ok staged fuel-trim 0"
    expect ask("ann", "apply +01") == "ok applied revision=2"
    for word in ["1_000", "0x384", "9e2"] {
      expect ask("ann", "write idle-speed {word}").starts_with("error bad-value:")
    }

    expect ask("ann", "undo 9223372036854775808").starts_with("error bad-value:")
    expect_calibration(2, "idle-speed=900 rev-limit=6500 fuel-trim=0 fan-start=96")
  })
}

test "a write changes its own value alone, and a refused one changes nothing" with scenarios {
  Parameter { name, low, high, .. } = parameters[each(0..parameters.size)]
  with_bench(() => {
    unlock("ann")
    for (accepted, refused) in [(low, high + 1), (high, low - 1)] {
      expect ask("ann", "write {name} {accepted}") == "ok {name} {accepted}"
      expect_only_change(name, accepted)
      expect ask("ann", "write {name} {refused}")
        .starts_with("error out-of-range: {name} is {low} to {high} ")
      expect_only_change(name, accepted)
    }
  })
}

test "every accepted write makes a revision, even of the same value" with scenarios {
  with_bench(() => {
    expect_calibration(0, factory_values)
    unlock("ann")
    expect ask("ann", "write idle-speed 800") == "ok idle-speed 800"
    expect_calibration(1, factory_values)
    expect ask("ann", "write fuel-trim -5") == "ok fuel-trim -5"
    expect_calibration(2, "idle-speed=800 rev-limit=6500 fuel-trim=-5 fan-start=96")

    _ = ask("ann", "write fuel-trim 26\nclear-faults\npower-cycle\nwrite fuel-trim 1")
    expect_calibration(2, "idle-speed=800 rev-limit=6500 fuel-trim=-5 fan-start=96")
  })
}

test "undo goes back through anyone's changes, and leaves drafts and faults alone" with scenarios {
  with_bench(() => {
    unlock("ann")
    _ = ask("ann", "write idle-speed 900\nstage idle-speed 1000\nstage fuel-trim 10")
    expect ask("ann", "apply 1\nclear-faults") == "ok applied revision=2\nok faults cleared"
    expect ask("cat", "power-cycle") == "ok power cycled"
    unlock("bob")
    expect ask("bob", "stage fan-start 100") == "ok staged fan-start 100"

    expect ask("bob", "undo 2") == "ok undone revision=3"
    expect_calibration(3, "idle-speed=900 rev-limit=6500 fuel-trim=0 fan-start=96")
    expect ask("bob", "undo 2") == "error conflict: revision=3"
    expect ask("bob", "undo 3") == "ok undone revision=4"
    expect_calibration(4, factory_values)
    expect ask("bob", "undo 4") == nothing_to_undo
    expect ask("bob", "draft\nfaults") == "ok draft fan-start=100\nok faults none"
  })
}

test "a seventeenth change pushes out the oldest" with scenarios {
  with_bench(() => {
    unlock("ann")
    for value in 601..=617 {
      expect ask("ann", "write idle-speed {value}") == "ok idle-speed {value}"
    }

    for revision in 17..=32 {
      expect ask("ann", "undo {revision}") == "ok undone revision={revision + 1}"
      expect ask("ann", "read idle-speed") == "ok idle-speed {633 - revision}"
    }

    expect_calibration(33, "idle-speed=601 rev-limit=6500 fuel-trim=0 fan-start=96")
    expect ask("ann", "undo 33") == nothing_to_undo
    expect ask("ann", "write idle-speed 601\nundo 34") == "ok idle-speed 601\nok undone revision=35"
  })
}

test "testers who undo at the same time take back one change between them" with scenarios {
  with_bench(() => {
    for i in 0..3 { unlock("tester-{i}") }
    _ = ask("tester-0", "write idle-speed 900\nwrite fuel-trim 5")
    replies = simulate(only: [], () => tasks.map_index(3, i => ask("tester-{i}", "undo 2")))
    expect replies.sorted() == repeated("error conflict: revision=3", 2) + ["ok undone revision=3"]
    expect_calibration(3, "idle-speed=900 rev-limit=6500 fuel-trim=0 fan-start=96")
  })
}
