// No key and no secret comes back or is logged, and nothing that a tester sees depends on them.
import clock { FakeRandom }
import codec
import fake_net
import server/scenarios { checkpoint, send_sigterm }
import ../main { with_bench, with_stopped_bench }
import ./helpers {
  ask, bad_value, is_unlocked, key_for, next_key, secret_digits, start_extended, unknown_command,
  unknown_parameter,
}

test "no key and no secret is sent or logged, wherever a tester types it" with scenarios {
  with_bench(() => {
    since = checkpoint()
    start_extended("ann")
    var keys: List<Text> = [secret_digits], replies = ""
    for before in [
      "", "key x", "key 0 ", "read ", "write ", "write fuel-trim ", "stage ", "stage fuel-trim ",
      "apply ", "undo ", "session ", "key ",
    ] {
      key = next_key("ann")
      keys.push(key)
      replies.add(ask("ann", "status\n{before}{key}\n{secret_digits}"))
    }

    expect is_unlocked("ann")
    everything = "{replies}{since.output()}{since.log_lines().join("\n")}".lower_ascii()
    for key in keys { expect not everything.contains(key) }
  })
}

test "a key in a line that isn't understood is hidden, and keeps its attempt" with scenarios {
  with_bench(() => {
    start_extended("ann")
    key = next_key("ann")
    stars = "*".repeat(16)
    expect ask("ann", "kye {key}") == "{unknown_command}ky* {stars}"
    expect ask("ann", "key\u{a0}{key.upper_ascii()}") == "{unknown_command}k*y??{stars}"
    expect ask("ann", "key {key[..8]} {key[8..]}") == "{unknown_command}k*y ******** ********"
    expect ask("ann", "read {secret_digits}") == "{unknown_parameter}r*** {stars}{stars}"
    expect ask("ann", "undo x{key}") == "{bad_value}un*o x{stars}"
    expect ask("ann", "key {key}") == "ok unlocked"
  })
}

// Puts `digits`, one after another, where `spelling` has a `#`.
fn spelled(spelling: Str, digits: Str) -> Text {
  var line = "", used = 0
  for byte in spelling.bytes {
    line.push(if byte == '#' { digits[used] } else { byte })
    if byte == '#' { used += 1 }
  }

  expect used == digits.size
  line
}

test "a key or the secret is hidden in each of the usual spellings" with scenarios {
  key = "418BA880C5ADEBF5"
  (spelling, digits) = each(
    ("key 0X## 0X## 0X## 0X## 0X## 0X## 0X## 0X##", key),
    ("key#### #### #### ####", key),
    ("key ##h ##h ##h ##h ##h ##h ##h ##h", key),
    (`\x##\x##\x##\x##\x##\x##\x##\x##`, "418ba880c5adebf5"),
    (`\x## \x## \x## \x## \x## \x## \x## \x##`, "418ba880c5adebf5"),
    ("0x########U, 0x########U", key),
    ("[0x#, 0x##, 0x##, 0x##, 0x#, 0x##, 0x##, 0x##]", "175f92c9d46eb3"),
    ("kye ###############", "418BA880C5ADEBF"),
    ("secret 0X######## 0X######## 0X######## 0X########", secret_digits),
    ("kye ################", key),
    ("#### #### #### ####", key),
    ("##:##:##:##:##:##:##:##", "418ba880c5adebf5"),
  )
  with_bench(() => {
    reply = ask("cat", spelled(spelling, digits))
    shown = reply.strip_prefix(unknown_command) else panic("another reply: {reply}")
    for at, byte in spelling.bytes {
      if byte == '#' { expect shown[at] == '*' }
    }

    for other in ["0", "9", "a", "F"] {
      expect ask("cat", spelled(spelling, other.repeat(digits.size))) == reply
    }
  })
}

// Two worlds that differ in the secret, and so in every key. They also differ in how nearly right a
// wrong key is: only its first digit is wrong in one, and only its last in the other.
table World | secret: [u8; 16] | wrong_digit: Size {
  first     | [0x1e; 16]       | 0
  second    | [0xe1; 16]       | 15
}

// What the testers received, and what the server printed and logged from its start to its end.
data Observed { replies: List<Text> = [], output: Text = "", log: List<Text> = [] }

// Has each tester send its line, in which RIGHT and WRONG stand for keys for the latest seed,
// SPLIT for the right one in two halves, and SECRET for the secret. Both worlds get the same random
// numbers and timing, so that seeds and waits can be compared too.
fn observe(world: World, script: [(Str, Str)]) -> Observed {
  secret = codec.hex(world.secret)
  var observed = Observed {}, key = "0".repeat(16)
  with Random = FakeRandom.new() {
    with_stopped_bench(secret, () => {
      fake_net.Network.set_faults(fake_net.no_faults)  // Not even a millisecond's delay.
      since = checkpoint()
      scenarios.start(["--listen", "127.0.0.1:8090"])
      for (tester, line) in script {
        at = world.wrong_digit
        wrong_key = "{key[..at]}{if key[at] == '0' { 1 } else { 0 }}{key[at + 1..]}"
        typed = line
          .replace("RIGHT", key)
          .replace("WRONG", wrong_key)
          .replace("SECRET", secret)
          .replace("SPLIT", "{key[..8]} {key[8..]}")
        reply = ask(tester, typed)
        if reply.strip_prefix("ok seed ") is some(seed) { key = key_for(seed, secret) }
        observed.replies.push(reply)
      }

      send_sigterm()
      observed.output = since.output()
      observed.log = since.log_lines()
    })
  }

  observed
}

// Every command, and every mistake that puts a key in the wrong place.
const probes: List<Str> = [
  "help",
  "ping",
  "status",
  "read idle-speed",
  "calibration",
  "faults",
  "write idle-speed 900",
  "write idle-speed 1",
  "stage idle-speed 900",
  "draft",
  "discard",
  "apply 0",
  "apply 7",
  "undo 1",
  "clear-faults",
  "RIGHT",
  "SECRET",
  "key RIGHT 0",
  "read RIGHT",
  "write RIGHT 0",
  "write fuel-trim xRIGHT",
  "stage RIGHT 0",
  "stage fuel-trim xRIGHT",
  "apply xRIGHT",
  "undo xRIGHT",
  "session RIGHT",
  "kye WRONG",
  "key SPLIT",
  "seed",
  "key WRONG",
  "key SECRET",
  "key RIGHT",
  "session extended",
  "session default",
  "power-cycle",
  "quit",
  "key RIGHT".pad_end(1_025),
]

const ways_to_each_phase: List<List<Str>> = [
  [],
  ["session extended"],
  ["session extended", "seed"],
  ["session extended", "seed", "key RIGHT"],
  ["session extended", "seed", "key WRONG", "seed", "key WRONG", "seed", "key WRONG"],
]

test "replies and the log are the same whatever the secret is" with scenarios {
  way_in = ways_to_each_phase[each(0..ways_to_each_phase.size)]
  var script = List<(Str, Str)>()
  for probe in probes {
    for line in way_in { script.push(("ann", line)) }
    script.append([("bob", "key RIGHT"), ("ann", probe), ("ann", "status"), ("bob", "power-cycle")])
  }

  observed = observe(:first, script)
  expect observed == observe(:second, script)
  expect observed.replies.has("ok idle-speed 900") == way_in.has("key RIGHT")
  expect observed.log.any(line => line.contains("lockout started")) == way_in.has("key WRONG")
}

test "a count of refusals is the same whatever the secret and the refused keys are" with scenarios {
  var script: List<(Str, Str)> = [("ann", "session extended"), ("ann", "seed")]
  for _ in 0..5 {
    script.append([("bob", "key RIGHT"), ("bob", "key WRONG"), ("bob", "key SECRET")])
  }

  observed = observe(:first, script)
  expect observed == observe(:second, script)
  expect observed.log.last() == "warn: refusals not logged count=5"
}
