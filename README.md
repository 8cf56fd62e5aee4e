# Bench ECU

A simulated engine control unit that testers reach over TCP, with a plain line-by-line client such as `nc`. A tester unlocks a session with a seed and a key, and may then set calibration values and clear fault codes. Wrong keys bring longer and longer waits.

## Running it
    stet build
    export WORKSHOP_SECRET=000102030405060708090a0b0c0d0e0f
    tmp/main --listen 127.0.0.1:9000

The secret is 32 hex digits. Make your own with `openssl rand -hex 16`. The log goes to standard error. Connections aren't encrypted, so keep the bench on a network that you trust.

| Option | Default | What it sets |
|-|-|-|
| `--idle-timeout` | `60s` | How long a session lasts without a request |
| `--first-delay` | `10s` | The wait for a seed after the third wrong key. It doubles with each further one |
| `--max-delay` | `10m` | The ceiling on that wait |

## Unlocking
Connect with `nc 127.0.0.1 9000`, and type the lines that are marked `>`. Your seed will differ.

    ok bench ECU ready, type help for the commands
    > session extended
    ok session extended
    > seed
    ok seed 00112233445566778899aabbccddeeff
    > key 418BA880C5ADEBF5
    ok unlocked
    > write idle-speed 900
    ok idle-speed 900

The key is the SipHash-2-4 of the seed's 32 characters, keyed with the secret's 16 bytes, and written as its 8 bytes in hex, low byte first. With OpenSSL 3:

    printf %s 00112233445566778899aabbccddeeff | openssl mac -macopt hexkey:$WORKSHOP_SECRET -macopt size:8 SIPHASH

## Commands
Each reply is one line, which begins with `ok` or `error CODE:`. Only `help` sends other lines first, and they begin with `#`.

| Command | What it does | Its error codes |
|-|-|-|
| `session extended`, `session default` | Starts a new session, which is locked | |
| `seed` | Gives a seed, which replaces every earlier one | `not-extended`, `already-unlocked`, `locked-out` |
| `key KEY` | Makes the seed's one attempt | `not-extended`, `already-unlocked`, `no-seed`, `wrong-key` |
| `status` | Shows, say, `session=extended access=locked failures=3 wait-ms=9500` | |
| `ping` | Keeps the session alive | |
| `read NAME` | Shows `idle-speed`, `rev-limit`, `fuel-trim` or `fan-start` | `unknown-parameter` |
| `write NAME VALUE` | Sets one of them | `unknown-parameter`, `bad-value`, `locked`, `out-of-range` |
| `faults` | Lists the stored fault codes | |
| `clear-faults` | Clears them | `locked` |
| `power-cycle` | Ends every tester's session, and resets the count of wrong keys | |
| `help` | Lists the commands and the values' ranges | |
| `quit` | Disconnects | |

Any other line gets `unknown-command`. The server may say `line-too-long`, `silent`, `busy` or `shutting-down` as it closes a connection.

## What's proved, and what's tested
Proved, for every request that the control unit handles:
- Writes are refused unless the session is unlocked, and nothing else changes a calibration value or a fault code. Calibration values stay in their ranges.
- A session unlocks exactly when it sends a matching key for the latest seed, and that seed was its own and is still unused. An attempt uses the seed up.
- Every wrong key is counted, and only the right key or a power cycle resets the count. No seed is granted until the wait is over, and a locked extended session then gets one.
- The wait starts at the third wrong key and doubles. It never decreases as the count grows, and never exceeds the ceiling.
- After the idle timeout or a power cycle, a session's next request finds it in the default session and locked.

The compiler keeps the secret and the keys inside src/seed_key.stet. That this file only tells others whether two keys match isn't proved, so a test also searches the replies and the log for them.

Only tested: working out and comparing keys, that seeds don't repeat, reading commands and wording replies, that a write stores its value, the options, the log, and serving connections, which includes keeping each tester's session apart.
