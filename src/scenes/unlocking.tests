// Sessions, and the seeds and keys that unlock them.
import server/scenarios { send_sigterm, wait, write_bytes }
import ../main { with_bench }
import ./helpers {
  Ending, ask, end_session, is_unlocked, locked, next_key, no_seed, not_extended, start_extended,
  unlock,
}

test "each tester has a session, which lapses after a minute without a request" with scenarios {
  with_bench(() => {
    expect ask("ann", "session extended") == "ok session extended"
    expect ask("bob", "status").starts_with("ok session=default")

    wait(59s)
    expect ask("ann", "ping") == "ok pong"
    wait(59s)
    expect ask("ann", "status").starts_with("ok session=extended")

    // Only a request to the control unit keeps a session alive.
    wait(30s)
    _ = ask("ann", "help\n\nnonsense")
    wait(30s)
    expect ask("ann", "status").starts_with("ok session=default")
  })
}

test "--idle-timeout sets when a session lapses, even if it's over an hour" with scenarios {
  timeout = each(5s, 2h)
  with_bench(["--idle-timeout", "{timeout.seconds()}s"], () => {
    unlock("ann")
    wait(timeout - 1s, jumps: 5)
    expect is_unlocked("ann")
    wait(timeout, jumps: 5)

    // There's no second greeting, so this is still the same connection.
    expect write_bytes("ann", "clear-faults\n", 1s).bytes() == "{locked}\n"
  })
}

test "the right key unlocks only the session that asked for the seed" with scenarios {
  with_bench(() => {
    expect ask("ann", "seed") == not_extended
    expect ask("ann", "key 00") == not_extended
    start_extended("ann")
    start_extended("bob")
    expect ask("ann", "key 00") == no_seed

    key = next_key("ann")
    expect ask("bob", "key {key}") == no_seed
    expect ask("ann", "key {key.upper_ascii()}") == "ok unlocked"
    expect is_unlocked("ann") and not is_unlocked("bob")
    expect ask("ann", "seed") == "error already-unlocked: this session needs no key"
  })
}

test "a seed allows one attempt, and a new seed makes earlier ones invalid" with scenarios {
  with_bench(() => {
    start_extended("ann")
    spent = next_key("ann")
    expect ask("ann", "key oops") == "error wrong-key: failures=1 wait-ms=0"
    expect ask("ann", "key {spent}") == no_seed

    replaced = next_key("ann")
    _ = next_key("ann")
    expect ask("ann", "key {replaced}") == "error wrong-key: failures=2 wait-ms=0"

    overtaken = next_key("ann")
    start_extended("bob")
    latest = next_key("bob")
    expect ask("ann", "key {overtaken}") == no_seed
    expect ask("bob", "key {latest}") == "ok unlocked"
  })
}

test "a session's unlock and its seed end with it" with scenarios {
  ending = each(Ending.all)
  with_bench(() => {
    unlock("ann")
    end_session("ann", ending)
    expect ask("ann", "clear-faults") == locked
    expect not is_unlocked("ann")

    start_extended("ann")
    key = next_key("ann")
    end_session("ann", ending)
    expect ask("ann", "key {key}") == if ending is :new_session { no_seed } else { not_extended }
  })
}

fn expect_wrong_for_new_seed(tester: Str, key: Str) {
  start_extended(tester)
  _ = next_key(tester)
  expect ask(tester, "key {key}") == "error wrong-key: failures=1 wait-ms=0"
}

test "a key that was overheard never unlocks again" with scenarios {
  ending = each(Ending.all)
  with_bench(() => {
    start_extended("ann")
    overheard = next_key("ann")
    expect ask("ann", "key {overheard}") == "ok unlocked"
    end_session("ann", ending)
    expect_wrong_for_new_seed("eve", overheard)

    send_sigterm()
    scenarios.start([])
    expect_wrong_for_new_seed("mallory", overheard)
  })
}
