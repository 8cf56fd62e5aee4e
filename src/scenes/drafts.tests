// Staging values in a draft, and applying it. slips.tests has the drafts with a refused line.
import tasks
import server/scenarios { checkpoint }
import ../main { with_bench }
import ./helpers {
  Ending, Parameter, ask, changed, end_session, expect_calibration, factory_values, locked,
  no_draft, nothing_to_undo, parameters, start_extended, unlock,
}

test "a draft keeps the latest value for each name, and only its session sees it" with scenarios {
  with_bench(() => {
    unlock("ann")
    unlock("bob")
    expect ask("ann", "draft") == "ok draft none"
    expect ask("ann", "stage fuel-trim -5") == "ok staged fuel-trim -5"
    expect ask("ann", "stage idle-speed 1000") == "ok staged idle-speed 1000"
    expect ask("ann", "stage idle-speed 900") == "ok staged idle-speed 900"
    expect ask("bob", "draft") == "ok draft none"
    expect ask("ann", "read idle-speed") == "ok idle-speed 800"
    expect ask("ann", "calibration") == "ok calibration revision=0 {factory_values}"

    expect ask("bob", "discard") == "ok draft none"
    expect ask("ann", "write idle-speed 700") == "ok idle-speed 700"
    expect ask("ann", "draft") == "ok draft idle-speed=900 fuel-trim=-5"
    expect ask("ann", "discard") == "ok draft none"
    expect ask("ann", "draft") == "ok draft none"
  })
}

test "stage is refused just as write is, and the draft is kept" with scenarios {
  Parameter { name, low, high, .. } = parameters[each(0..parameters.size)]
  with_bench(() => {
    unlock("ann")
    start_extended("bob")
    for value in [low, high] {
      expect ask("ann", "stage {name} {value}") == "ok staged {name} {value}"
    }

    for tester in ["ann", "bob", "cat"] {
      for rest in ["boost x", "{name} x", "{name} {low - 1}", "{name} {high + 1}", "{name}"] {
        refusal = ask(tester, "write {rest}")
        expect refusal.starts_with("error ")
        expect ask(tester, "stage {rest}") == refusal.replace("you sent: write", "you sent: stage")
      }
    }

    for tester in ["bob", "cat"] {
      expect ask(tester, "stage {name} {low}\ndraft") == "{locked}\nok draft none"
    }

    expect ask("ann", "draft") == "ok draft {name}={high}"
  })
}

test "a draft ends with its session" with scenarios {
  (ending, timeout) = (each(Ending.all), each(60s, 500ms))
  with_bench(["--idle-timeout", "{timeout.ms()}ms"], () => {
    unlock("ann")
    expect ask("ann", "stage idle-speed 900") == "ok staged idle-speed 900"
    end_session("ann", ending, timeout)
    expect ask("ann", "draft\napply 0") == "ok draft none\n{locked}"
    unlock("ann")
    expect ask("ann", "draft\napply 0") == "ok draft none\n{no_draft}"
    expect_calibration(0, factory_values)
  })
}

test "apply stores the staged values as one change, and empties the draft" with scenarios {
  with_bench(() => {
    unlock("ann")
    unlock("bob")
    since = checkpoint()
    _ = ask("ann", "stage fuel-trim -5\nstage idle-speed 1000\nstage idle-speed 900")
    expect ask("ann", "apply 0") == "ok applied revision=1"
    expect ask("ann", "draft") == "ok draft none"
    expect ask("ann", "apply 1") == no_draft
    expect_calibration(1, "idle-speed=900 rev-limit=6500 fuel-trim=-5 fan-start=96")
    expect since.log_lines()
      == [changed + `by="apply" revision=1 idle_speed=900 rev_limit=6500 fuel_trim=-5 fan_start=96`]
  })
}

test "a draft isn't applied over a change that its tester hasn't seen" with scenarios {
  with_bench(() => {
    unlock("ann")
    unlock("bob")
    _ = ask("ann", "stage idle-speed 700\nstage rev-limit 5000")
    expect ask("bob", "write fan-start 110") == "ok fan-start 110"
    expect ask("ann", "apply 0") == "error conflict: revision=1"
    expect ask("ann", "read idle-speed") == "ok idle-speed 800"
    expect ask("ann", "apply 1") == "ok applied revision=2"
    expect_calibration(2, "idle-speed=700 rev-limit=5000 fuel-trim=0 fan-start=110")
  })
}

test "stage, apply and undo give the first error that fits, and keep the draft" with scenarios {
  with_bench(() => {
    unlock("ann")
    expect ask("cat", "stage boost x").starts_with("error unknown-parameter:")
    for line in ["stage idle-speed x", "apply x", "undo x", "undo 0.0", "apply {"9".repeat(20)}"] {
      expect ask("cat", line).starts_with("error bad-value:")
    }

    for line in ["stage idle-speed 5000", "apply 7", "undo 0"] { expect ask("cat", line) == locked }
    expect ask("cat", "discard") == "ok draft none"
    for line in ["apply", "undo"] {
      expect ask("cat", line).starts_with("error unknown-command:")
    }

    expect ask("ann", "apply 1") == "error conflict: revision=0"
    expect ask("ann", "stage idle-speed 1200") == "ok staged idle-speed 1200"
    expect ask("ann", "stage idle-speed 1201").starts_with("error out-of-range:")
    for line in ["apply -1", "undo 1", "apply {Int.max_value()}", "undo {Int.min_value()}"] {
      expect ask("ann", line) == "error conflict: revision=0"
    }

    expect ask("ann", "undo 0") == nothing_to_undo
    expect ask("ann", "draft") == "ok draft idle-speed=1200"
    expect ask("ann", "discard\napply 0") == "ok draft none\n{no_draft}"
    expect_calibration(0, factory_values)
  })
}

const rival_drafts: List<Str> = [
  "idle-speed=700 rev-limit=5000 fuel-trim=-10 fan-start=90",
  "idle-speed=1100 rev-limit=7400 fuel-trim=20 fan-start=110",
]

test "of two drafts that are applied at the same time, one goes in whole" with scenarios {
  with_bench(() => {
    for i, values in rival_drafts {
      unlock("tester-{i}")
      for value in values.words() { _ = ask("tester-{i}", "stage {value.replace("=", " ")}") }
    }

    (replies, seen) = simulate(
      only: [],
      () => tasks.all(
        () => tasks.map_index(2, i => ask("tester-{i}", "apply 0")),
        () => List.filled_by(4, _ => ask("reader", "calibration")),
      ),
    )

    expect replies.sorted() == ["error conflict: revision=1", "ok applied revision=1"]
    winner = if replies[0].starts_with("ok") { 0 } else { 1 }
    expect ask("tester-{winner}", "draft") == "ok draft none"
    expect ask("tester-{1 - winner}", "draft") == "ok draft {rival_drafts[1 - winner]}"
    expect_calibration(1, rival_drafts[winner])
    for reply in seen {
      expect reply == "ok calibration revision=0 {factory_values}"
        or reply == "ok calibration revision=1 {rival_drafts[winner]}"
    }
  })
}
