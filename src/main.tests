// Starting and stopping the bench. Each test is a scene, which runs the real main on a simulated
// network and clock. The scenes on other subjects are in scenes/.
import server/scenarios { checkpoint, run_command, send_sigterm, write_bytes }
import ./scenes/helpers {
  ask, expect_calibration, expect_only_change, factory_values, nothing_to_undo, secret_digits,
  send_wrong_key, unlock,
}

// Plays a scene on a bench that's already listening.
pub fn with_bench(options: [Str] = [], scene: fn()) {
  settings: List<Str> = ["--listen", "127.0.0.1:8090", "WORKSHOP_SECRET={secret_digits}"]
  scenarios.run(main, settings: settings + options, scene)
}

// Plays a scene that starts the bench itself.
pub fn with_stopped_bench(secret: Str, scene: fn()) {
  scenarios.run(main, autostart: false, settings: ["WORKSHOP_SECRET={secret}"], scene)
}

test "the bench doesn't start without a good secret, and doesn't show a bad one" with scenarios {
  given = each("", "0badc0de", "{secret_digits}0badc0de")
  with_stopped_bench(given, () => {
    result = run_command("--listen 127.0.0.1:8090")
    expect result.exit_code == 2
    expect result.stderr.contains("WORKSHOP_SECRET") and not result.stderr.contains("0badc0de")
  })
}

test "the secret may be given in upper case" with scenarios {
  with_stopped_bench(secret_digits.upper_ascii(), () => {
    scenarios.start(["--listen", "127.0.0.1:8090"])
    unlock("ann")
  })
}

test "a time of zero is refused" with scenarios {
  option = each("--idle-timeout", "--first-delay", "--max-delay")
  with_stopped_bench(secret_digits, () => {
    result = run_command("--listen 127.0.0.1:8090 {option} 0s")
    expect result.exit_code == 2 and result.stderr.contains(option)
  })
}

test "a shutdown tells an idle tester, and doesn't wait for it" with scenarios {
  with_bench(() => {
    expect ask("ann", "read fuel-trim") == "ok fuel-trim 0"
    since = checkpoint()
    send_sigterm()
    expect since.exit_codes() == [0]
    expect checkpoint().at - since.at < 1_000

    reply = write_bytes("ann", "", 1s)
    expect reply.bytes() == "error shutting-down: the bench is stopping\n"
    expect reply.is_closed()
  })
}

test "a restart brings back the factory's state" with scenarios {
  with_bench(() => {
    unlock("ann")
    expect ask("ann", "write fan-start 100\nclear-faults") == "ok fan-start 100\nok faults cleared"
    for _ in 0..3 { _ = send_wrong_key("bob") }

    send_sigterm()
    scenarios.start([])
    expect_only_change("fan-start", 96)
    expect_calibration(0, factory_values)
    expect ask("reader", "status") == "ok session=default access=locked failures=0 wait-ms=0"
    unlock("reader")
    expect ask("reader", "undo 0") == nothing_to_undo
  })
}
