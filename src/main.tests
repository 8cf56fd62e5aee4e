// These tests run the real main on a simulated network and clock.
import server/scenarios { checkpoint, send_sigterm, wait, write_bytes }

const greeting = "ok bench ECU ready, type help for the commands\n"

fn with_bench(scenario: fn()) {
  scenarios.run(main, settings: ["--listen", "127.0.0.1:8090"], scenario)
}

// Sends a line on the tester's connection, which stays open, and returns the reply.
fn ask(tester: Str, line: Str) -> Text {
  write_bytes(tester, "{line}\n", 1s).bytes().utf8_lossy().trim_prefix(greeting).trim_suffix("\n")
}

test "a tester is greeted, reads a value and leaves" with scenarios {
  with_bench(() => {
    expect write_bytes("ann", "", 1s).bytes() == greeting
    expect ask("ann", "read idle-speed") == "ok idle-speed 800"
    expect ask("ann", "help").contains("\n#   fuel-trim       -25 to 25 percent\n")

    reply = write_bytes("ann", "quit\nread idle-speed\n", 1s)
    expect reply.bytes() == "ok bye\n"
    expect reply.is_closed()
  })
}

test "case, spacing, blank lines and typing slips are forgiven" with scenarios {
  with_bench(() => {
    expect ask("ann", "raed rev-limit") == "error unknown-command: type help for the commands"
    expect ask("ann", "read boost") == "error unknown-parameter: type help for the names"
    expect write_bytes("ann", [0xff, 0, '\n'], 1s).bytes().starts_with("error unknown-command")
    expect ask("ann", "\n  READ \t Rev-Limit \r") == "ok rev-limit 6500"
  })
}

test "a line that's too long closes the connection" with scenarios {
  with_bench(() => {
    expect ask("ann", "read fan-start".pad_end(1_024)) == "ok fan-start 96"

    reply = write_bytes("ann", "{"read fan-start".pad_end(1_025)}\n", 1s)
    expect reply.bytes() == "error line-too-long: a line may have 1024 bytes\n"
    expect reply.is_closed()
  })
}

test "each tester has a session, which lapses after a minute without a request" with scenarios {
  with_bench(() => {
    expect ask("ann", "session extended") == "ok session extended"
    expect ask("bob", "status").starts_with("ok session=default")

    wait(59s)
    expect ask("ann", "ping") == "ok pong"
    wait(59s)
    expect ask("ann", "status").starts_with("ok session=extended")

    // Only a request to the control unit keeps a session alive.
    wait(30s)
    _ = ask("ann", "help\n\nnonsense")
    wait(30s)
    expect ask("ann", "status").starts_with("ok session=default")
  })
}

test "a silent connection is closed an hour after its session lapses" with scenarios {
  with_bench(() => {
    expect ask("ann", "ping") == "ok pong"
    wait(60m, jumps: 5)
    expect not write_bytes("ann", "", 1s).is_closed()

    reply = write_bytes("ann", "", 2m)
    expect reply.bytes() == "error silent: closing a connection that isn't in use\n"
    expect reply.is_closed()
  })
}

test "a shutdown doesn't wait for an idle tester" with scenarios {
  with_bench(() => {
    expect ask("ann", "read fuel-trim") == "ok fuel-trim 0"
    since = checkpoint()
    send_sigterm()
    expect since.exit_codes() == [0]
    expect checkpoint().at - since.at < 1_000
  })
}
