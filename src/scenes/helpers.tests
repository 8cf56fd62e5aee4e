// What the scenes share, apart from main.tests' ways to run the bench. Each tester is a name, and
// has a connection of its own.
import codec
import siphash
import server/scenarios { close, wait, write_bytes }

pub const greeting = "ok bench ECU ready, type help for the commands\n"
pub const no_seed = "error no-seed: this session has no valid seed, so ask for a new one"
pub const not_extended = "error not-extended: start an extended session first"
pub const locked = "error locked: unlock this session with a seed and its key first"
pub const no_draft = "error no-draft: stage a value first"
pub const nothing_to_undo = "error nothing-to-undo: the unit remembers no earlier calibration"

pub const partial_draft =
  "error partial-draft: a line was refused, so check the draft and apply again"

pub const unknown_command = "error unknown-command: type help for the commands; you sent: "
pub const unknown_parameter = "error unknown-parameter: type help for the names; you sent: "

pub const bad_value =
  "error bad-value: a value is a whole number, in the range that help shows; you sent: "

pub const secret_digits = "000102030405060708090a0b0c0d0e0f"
pub const factory_values = "idle-speed=800 rev-limit=6500 fuel-trim=0 fan-start=96"

// How the log's line for a change begins.
pub const changed = `info: calibration changed tester="127.0.0.1" `

// Sends a line on the tester's connection, which stays open, and returns the reply.
pub fn ask(tester: Str, line: Str) -> Text {
  write_bytes(tester, "{line}\n", 1s).bytes().utf8_lossy().trim_prefix(greeting).trim_suffix("\n")
}

pub fn repeated(line: Str, count: Size) -> List<Text> { List.filled_by(count, _ => "{line}") }

// Sends a line many times over, and expects each reply to begin with `start`.
pub fn ask_repeatedly(tester: Str, line: Str, count: Size, start: Str) {
  replies = ask(tester, repeated(line, count).join("\n"))
  expect replies.lines().size == count and replies.lines().all(reply => reply.starts_with(start))
}

// Works out a seed's key as a tester would, from the secret's hex digits.
pub fn key_for(seed: Str, secret: Str = secret_digits) -> Text {
  decoded = codec.from_hex(secret) else panic("not a secret")
  var bytes: [u8; 16] = [0; 16]
  for at, byte in decoded { bytes[at] = byte }
  codec.hex(siphash.siphash(bytes, seed).le_bytes())
}

// Asks for a seed, and works out its key as a tester would.
pub fn next_key(tester: Str) -> Text {
  reply = ask(tester, "seed")
  seed = reply.strip_prefix("ok seed ") else panic("no seed: {reply}")
  expect seed.size == 32
  key_for(seed)
}

pub fn start_extended(tester: Str) {
  expect ask(tester, "session extended") == "ok session extended"
}

pub fn unlock(tester: Str) {
  start_extended(tester)
  expect ask(tester, "key {next_key(tester)}") == "ok unlocked"
}

pub fn send_wrong_key(tester: Str) -> Text {
  start_extended(tester)
  _ = next_key(tester)
  ask(tester, "key 0000000000000000")
}

pub fn is_unlocked(tester: Str) -> Bool { ask(tester, "status").contains("access=unlocked") }

// Each way that a session can end.
pub type Ending =
  | idle
  | new_session
  | default_session
  | reconnect
  | own_power_cycle
  | other_power_cycle

pub fn end_session(tester: Str, ending: Ending, idle_timeout: Duration = 60s) {
  match ending {
    :idle => wait(idle_timeout)
    :new_session => start_extended(tester)
    :default_session => expect ask(tester, "session default") == "ok session default"
    :reconnect => close(tester)
    :own_power_cycle => expect ask(tester, "power-cycle") == "ok power cycled"
    :other_power_cycle => expect ask("passer-by", "power-cycle") == "ok power cycled"
  }
}

pub fn expect_calibration(revision: Int, values: Str) {
  expect ask("reader", "calibration") == "ok calibration revision={revision} {values}"
}

// The names, ranges and factory values are written out here, so that a mistake in the program's
// table is noticed.
pub data Parameter { name: Str, low: Int, high: Int, factory: Int }

pub const parameters: List<Parameter> = [
  Parameter { name: "idle-speed", low: 600, high: 1_200, factory: 800 },
  Parameter { name: "rev-limit", low: 4_000, high: 7_500, factory: 6_500 },
  Parameter { name: "fuel-trim", low: -25, high: 25, factory: 0 },
  Parameter { name: "fan-start", low: 85, high: 115, factory: 96 },
]

// Expects that the unit is as it left the factory, except that `name` has `value`.
pub fn expect_only_change(name: Str, value: Int) {
  for parameter in parameters {
    expected = if parameter.name == name { value } else { parameter.factory }
    expect ask("reader", "read {parameter.name}") == "ok {parameter.name} {expected}"
  }

  expect ask("reader", "faults") == "ok faults P0117 P0171 P0301"
}
