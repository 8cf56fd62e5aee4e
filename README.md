# Bench ECU

A simulated engine control unit that testers reach over TCP, with a plain line-by-line client such as `nc`. A tester unlocks a session with a seed and a key, and may then draft, apply and undo calibrations, and clear fault codes. Wrong keys bring longer and longer waits.

## Running it
    stet build
    export WORKSHOP_SECRET=000102030405060708090a0b0c0d0e0f
    tmp/main --listen 127.0.0.1:9000

The secret is 32 hex digits. Make your own with `openssl rand -hex 16`. The log goes to standard error. Connections aren't encrypted, and anyone who connects can end a lockout with `power-cycle`, so keep the bench on a network that you trust.

| Option | Default | What it sets |
|-|-|-|
| `--idle-timeout` | `60s` | How long a session lasts without a request |
| `--first-delay` | `10s` | The wait for a seed after the third wrong key. It doubles with each further one |
| `--max-delay` | `10m` | The ceiling on that wait |

## Unlocking
Connect with `nc 127.0.0.1 9000`, and type the lines that are marked `>`. Your seed will differ.

    ok bench ECU ready, type help for the commands
    > session extended
    ok session extended
    > seed
    ok seed 00112233445566778899aabbccddeeff
    > key 418BA880C5ADEBF5
    ok unlocked
    > write idle-speed 900
    ok idle-speed 900

The key is the SipHash-2-4 of the seed's 32 characters, keyed with the secret's 16 bytes, and written as its 8 bytes in hex, low byte first. With OpenSSL 3:

    printf %s 00112233445566778899aabbccddeeff | openssl mac -macopt hexkey:$WORKSHOP_SECRET -macopt size:8 SIPHASH

## Changing a calibration
A `write` is live at once. To change several values together, stage them in your session's draft, and apply it whole:

    > calibration
    ok calibration revision=1 idle-speed=900 rev-limit=6500 fuel-trim=0 fan-start=96
    > stage idle-speed 1000
    ok staged idle-speed 1000
    > stage fuel-trim -5
    ok staged fuel-trim -5
    > apply 1
    ok applied revision=2
    > undo 2
    ok undone revision=3

A *change* is an accepted `write`, `apply` or `undo`, and each adds 1 to the unit's revision. Give `apply` and `undo` the revision that you last saw. If the unit is at any other, you get `error conflict: revision=N`, nothing changes, and you keep your draft.

Nobody else sees your draft, and it ends with your session. `undo` takes back a `write` or an `apply` whoever made it, and another `undo` goes further back. The unit remembers the latest 16 that can be undone. They and the revision survive a power cycle, but not a restart.

### After a slip
A piped script doesn't wait for its errors, so one refused line could leave part of a calibration to be applied. A *slip* is a line that gets `unknown-command`, `unknown-parameter` or `bad-value`, or a `stage` that gets `out-of-range`, while your session is unlocked. After one or more, your next `apply` that would otherwise be accepted is refused:

    > stage idle-speed 1000
    ok staged idle-speed 1000
    > stage fan-start 200
    error out-of-range: fan-start is 85 to 115 degrees Celsius
    > apply 3
    error partial-draft: a line was refused, so check the draft and apply again

This comes after all of `apply`'s other errors. It stores nothing, keeps the draft and isn't logged. The slips are then forgotten, so a second `apply` goes ahead, even if it's just the script's next one. `discard` and the session's end forget them too, and nothing else does. `write`, `undo` and other sessions aren't affected.

Apart from remembering and forgetting slips, a refused `write`, `stage`, `apply` or `undo` changes nothing, and nor does a line that isn't understood. Such a line doesn't keep a session alive.

## Commands
Each reply is one line, which begins with `ok` or `error CODE:`. Only `help` sends other lines first, and they begin with `#`.

| Command | What it does | Its error codes |
|-|-|-|
| `session extended`, `session default` | Starts a new session, which is locked | |
| `seed` | Gives a seed, which replaces every earlier one | `not-extended`, `already-unlocked`, `locked-out` |
| `key KEY` | Makes the seed's one attempt | `not-extended`, `already-unlocked`, `no-seed`, `wrong-key` |
| `status` | Shows, say, `session=extended access=locked failures=3 wait-ms=9500` | |
| `ping` | Keeps the session alive | |
| `read NAME` | Shows `idle-speed`, `rev-limit`, `fuel-trim` or `fan-start` | `unknown-parameter` |
| `write NAME VALUE` | Sets one of them | `unknown-parameter`, `bad-value`, `locked`, `out-of-range` |
| `calibration` | Shows the revision and all four values, as they stand at one moment | |
| `stage NAME VALUE` | Puts a value in this session's draft, replacing any earlier one for that name | `unknown-parameter`, `bad-value`, `locked`, `out-of-range` |
| `draft` | Lists the staged values | |
| `discard` | Empties the draft | |
| `apply REVISION` | Stores all the staged values as one change, and empties the draft | `bad-value`, `locked`, `conflict`, `no-draft`, `partial-draft` |
| `undo REVISION` | Takes back the latest `write` or `apply` that hasn't been taken back | `bad-value`, `locked`, `conflict`, `nothing-to-undo` |
| `faults` | Lists the stored fault codes | |
| `clear-faults` | Clears them | `locked` |
| `power-cycle` | Ends every tester's session, and resets the count of wrong keys | |
| `help` | Lists the commands and the values' ranges | |
| `quit` | Disconnects | |

Any other line gets `unknown-command`. The server may say `line-too-long`, `silent`, `busy` or `shutting-down` as it closes a connection.

End every line with a newline, even a script's last. A line without one may have been cut short, so it's never carried out. If your input ends partway through a line that isn't blank, the bench says this after its other replies, and closes the connection. It isn't logged.

    error unfinished-line: the last line had no newline, so it wasn't carried out

## A line that isn't understood
An `unknown-command`, `unknown-parameter` or `bad-value` reply ends with the line that the bench got:

    > stage rev_limit 7000
    error unknown-parameter: type help for the names; you sent: stage rev_limit 7000

The line keeps its case. Spaces, tabs and carriage returns are left out at either end, and each run of them inside becomes one space. Any other byte that isn't printable ASCII becomes `?`, so a no-break space shows as `??`. If more than 60 characters are left, you get the first 60 and `...`.

Whatever may be a key or the secret is hidden, by one rule. **The line is split wherever two of the letters g to z, in either case, stand side by side. In each stretch that has 14 or more hex digits, all of them are shown as `*`.** Only the line decides this, and never the real key or secret. So a long number is hidden too, and so are the letters a to f near a key:

    > kye 418BA880C5ADEBF5
    error unknown-command: type help for the commands; you sent: ky* ****************

A key or the secret never comes back if it's typed in hex, in either case, in any of these ways:
- in a row, or in groups with any spaces or punctuation between them: `418B A880 C5AD EBF5` or `41:8b:…`
- with `0x`, `0X` or `\x` before each group, or `h` or `U` after it: `0X41 0X8B …`, `\x41\x8b…`, `41h 8Bh …` or `0x418BA880U, 0xC5ADEBF5U`
- joined to other text: `key418B A880 C5AD EBF5`
- with one or two digits missing, such as leading zeros: `[0x1, 0x75, 0xf9, …]`

**A key that's spelled any other way may come back,** as in base64, or with a word in the middle: `418BA880 or C5ADEBF5`.

## The log
Every *event* is logged: an unlock, a wrong key with any lockout that it starts, a power cycle, a change and an accepted `clear-faults`. A change's line has the command that made it, the new revision and the four values after it:

    info: calibration changed tester="127.0.0.1" by="apply" revision=1 idle_speed=900 rev_limit=6500 fuel_trim=-5 fan_start=96
    info: faults cleared tester="127.0.0.1"

A *refusal* is a `key refused` or a `seed refused in lockout`. After the bench starts, and again after each event, the first ten refusals are logged, and further ones are only counted. Both kinds share the ten, and so do all testers. Unless it's 0, the count is logged just before the next event, or when SIGTERM, SIGINT (Ctrl-C) or SIGHUP stops the bench:

    warn: refusals not logged count=490
    info: power cycled tester="127.0.0.1"

The count is lost if the bench is killed outright, as by `kill -9`, `kill -USR1` or a second Ctrl-C while it's stopping.

Events have no limit, and the bench doesn't wait for its log. So a tester who cycles the power or writes without end can still flood it. Lines that can't be written in time are then dropped, even a change's, and the log says how many if it can be written again before the bench exits.

**The log's end can be lost without a word.** If the log's reader has paused when the bench is stopped, the bench only waits a few seconds for it. The lines that are still unwritten are then lost, including any count. Nothing in the log says so, and SIGTERM still exits with 0. To avoid that, send the log to a file, and read it from there:

    tmp/main --listen 127.0.0.1:9000 2>>bench.log

If you do pipe it, keep the reader reading until the bench has exited. A pager such as `less` doesn't.

## What's proved, and what's tested
Proved, for every request that the control unit handles:
- **Sessions.** `session extended` starts a locked extended session with no seed. `session default` and `power-cycle` put you in the default session, which is locked. After the idle timeout or anyone's power cycle, your next request finds you there too. Otherwise only getting a seed or trying a key changes your access. A refused seed or key gets a reason that's true.
- **Unlocking.** A session unlocks exactly when it sends the right key for the latest seed, and that seed was its own and is still unused. An attempt uses the seed up, and each seed is 16 random bytes that were drawn just for it. The right key is the SipHash described above, in upper or lower case, and no other word.
- **Writes.** `write`, `stage`, `apply`, `undo` and `clear-faults` are refused unless the session is unlocked. Once it is, `write` stores a value that's in its range and refuses any other, and `clear-faults` empties the list of faults. Neither touches any other value or fault code. Only `write`, `apply`, `undo` and `clear-faults` change what's stored. `read`, `calibration` and `faults` answer with what's stored, and calibration values stay in their ranges.
- **Revisions.** Each change adds 1, and nothing else moves the revision. The values never change without a new revision. `apply` and `undo` are accepted exactly when the session is unlocked, they name the unit's revision, there's something to apply or undo, and for `apply` no slip is remembered. Otherwise they get the first of `locked`, `conflict`, `no-draft` or `nothing-to-undo`, and `partial-draft` that fits, and change no stored or staged value.
- **Drafts.** `stage` puts a value in the draft if it's in its range, and refuses any other. `draft` answers with just what's staged. An accepted `apply` stores all of it in one change, leaves the other values alone and empties the draft. Otherwise only `discard` or the session's end empties it, and both always do. A session that has just unlocked has nothing staged.
- **Slips.** An unlocked session remembers each line that isn't understood, and each `stage` that's out of range, and nothing else counts as a slip. No `apply` is accepted while one is remembered. Only `partial-draft`, `discard` and the session's end forget slips, and they always do. A line that isn't understood changes nothing else in the session, so it doesn't keep it alive.
- **Undoing.** The unit remembers the four values from just before each accepted `write` or `apply`. It keeps 16 such sets, and a seventeenth pushes out the oldest. An undo restores exactly the latest set and forgets it, and leaves the draft and the fault codes alone.
- **The lockout.** Every wrong key is counted, and only the right key or a power cycle resets the count. No seed is granted until the wait is over or the power is cycled, and a locked extended session then gets one. The wait starts at the third wrong key and doubles. It never decreases as the count grows, and never exceeds the ceiling.
- **What a reply shows.** Its `failures` and `wait-ms` are the count and the wait that are enforced, with the wait rounded up to a millisecond.
- **Secrecy.** The control unit gives away nothing about the secret, or about the word that's sent with `key`, except whether that key unlocks the session. Given the same random bytes and times, it answers and acts just the same with any other secret or key (src/secrecy.stet).

Proved, of the code around the control unit:
- **Connections.** Only a tester's request changes the control unit. Each request is the one that was read from that tester's latest line that had its newline, and no line is carried out twice. Each connection starts in the default session and keeps its own.
- **What's sent and logged.** While you're connected, each line that you're sent is fixed text, an error that shows your own latest line, or the reply to your latest request. What's logged for you is made from that reply, your address and the count of refusals.
- **A line that's shown back.** The error is one line of printable ASCII, whatever was typed. If you typed a key or the secret as 14 or more hex digits, with no two of the letters g to z side by side among them, what's shown doesn't depend on those digits. The rule hides nothing in a line with fewer than 14 hex digits. Nothing is proved of a key that's typed any other way.
- **The log.** Every event is handed to the log. So are the first ten refusals after the bench starts, and after each event. Each further refusal is counted once, and the count is handed over at the next event, unless it's 0. No other reply is logged or starts a new ten.
- **A full bench.** The `busy` line is written to a tester whom the listener turns away. The listener's part, and the line's arrival, are only tested.

The compiler keeps the secret, the expected key and the word in a `key KEY` request sealed inside src/seed_key.stet. The line that a tester typed isn't sealed, even if it holds a key.

**Where the proofs stop.** They begin with a line or a request that has been read, and say nothing of how long a reply takes. They trust the SipHash and hex libraries, the listener, the clock and the system's random bytes. They end where a line is handed to the log, which may still drop it, as "The log" says. The secrecy proof leaves out starting, stopping, the listener's own messages, the choice among fixed texts, and which error a line gets. For those, a test runs the whole server under two secrets, and compares all that it sends, prints and logs.

Only tested:
- reading commands, and the calibration values' names and limits
- that the control unit uses the options and the secret that you gave
- that keys agree with SipHash's test vector and OpenSSL, and that seeds don't repeat
- that each request gets its reply, and that a last line with no newline gets `unfinished-line`
- turning the control unit's answer into a reply's text, including the values, revisions, seeds and error codes in it. Only `failures` and `wait-ms` are proved that far
- that an error shows the rest of its line as described and leaves the connection open, and that each listed spelling of a key meets the rule that hides it
- what the log's lines say, apart from the number in a count, and that a count comes before its event
- that the count is logged when a signal stops the bench, that a flood of refusals makes a paused log drop nothing, and that a log that's read while the bench stops keeps its end
- opening and closing connections, and testers who act at the same time, including that their changes are logged in order
