// Lines that aren't understood, and how their errors show them. secrecy.tests has those with a key.
import server/scenarios { checkpoint }
import ../main { with_bench }
import ./helpers {
  ask, bad_value, factory_values, locked, unknown_command, unknown_parameter, unlock,
}

test "an unknown command or parameter is shown as it was typed" with scenarios {
  with_bench(() => {
    for line in ["stauts", "write idle-speed"] {
      expect ask("ann", line) == "{unknown_command}{line}"
    }

    expect ask("ann", "ping") == "ok pong"
    for line in ["read Idel-Speed", "stage boost x"] {
      expect ask("ann", line) == "{unknown_parameter}{line}"
    }
  })
}

test "a bad value is shown in any session, and changes nothing" with scenarios {
  with_bench(() => {
    expect ask("ann", "write idle-speed 9o0") == "{bad_value}write idle-speed 9o0"
    unlock("ann")
    for line in ["write idle-speed 9o0", "undo last"] {
      expect ask("ann", line) == "{bad_value}{line}"
    }

    expect ask("ann", "calibration") == "ok calibration revision=0 {factory_values}"
  })
}

test "a line is shown with its gaps closed up, and its invisible bytes marked" with scenarios {
  (line, reply) = each(
    ("  stage\t fuel-trim   1.5\r", "{bad_value}stage fuel-trim 1.5"),
    ("ping{" ".repeat(100)}now", "{unknown_command}ping now"),
    ("read\u{a0}rev-limit", "{unknown_command}read??rev-limit"),
    ("\u{1b}[Aping", "{unknown_command}?[Aping"),
    ("read\u{c}boost", "{unknown_parameter}read?boost"),
  )
  with_bench(() => { expect ask("ann", line) == reply })
}

test "only the first 60 characters of a line are shown" with scenarios {
  with_bench(() => {
    sixty = "x".repeat(60)
    expect ask("ann", sixty) == "{unknown_command}{sixty}"
    for size in [61, 1_024] {
      expect ask("ann", "x".repeat(size)) == "{unknown_command}{sixty}..."
    }
  })
}

test "a line with nothing like a key is shown as typed, even with asterisks" with scenarios {
  (line, start) = each(
    ("stage idle-speed 900 /****************/", unknown_command),
    ("******** 2 ********", unknown_command),
    ("stage rev_limit 7000", unknown_parameter),
    ("stage idel-speed 1000", unknown_parameter),
    ("stage idle-speed 1000.5", bad_value),
    ("write idle-speed 9o0", bad_value),
    ("write idle-speed 900 rev-limit 7000", unknown_command),
  )
  with_bench(() => { expect ask("cat", line) == "{start}{line}" })
}

test "a line that's understood and refused isn't shown" with scenarios {
  with_bench(() => {
    expect ask("ann", "write idle-speed 5000") == locked
    unlock("ann")
    expect ask("ann", "write idle-speed 5000")
      == "error out-of-range: idle-speed is 600 to 1200 rpm"
  })
}

test "a line that isn't understood isn't logged, and keeps no session alive" with scenarios {
  (line, start) =
    each(("pnig", unknown_command), ("read boost", unknown_parameter), ("undo x", bad_value))
  with_bench(["--idle-timeout", "500ms"], () => {
    since = checkpoint()
    unlock("ann")
    for _ in 0..10 { expect ask("ann", line) == "{start}{line}" }  // Each takes about 100 ms.
    expect ask("ann", "status") == "ok session=default access=locked failures=0 wait-ms=0"
    expect since.log_lines() == [`info: unlocked tester="127.0.0.1"`]
  })
}
