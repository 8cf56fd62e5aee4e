# Bench ECU

This program simulates an invented engine control unit, so that a workshop can try its diagnostic tools without the real one. Testers connect over TCP, send one command on each line, and get a reply to each. Anyone may read the unit's calibration and fault codes. To change them, a tester first unlocks a session: it asks for a seed, and sends back a key that it works out from that seed and the workshop's secret. Wrong keys bring longer and longer waits.

## Trying it
This starts a bench, unlocks a session and applies a calibration. Run it in bash, from the project's folder. It needs OpenSSL 3.

```bash
# Start the bench, with a new secret of 32 hex digits.
stet build
export WORKSHOP_SECRET=$(openssl rand -hex 16)
tmp/main --listen 127.0.0.1:9000 2>>bench.log &
sleep 1

# Connect, and read the greeting. `ask` sends a line and prints the reply.
exec 3<>/dev/tcp/127.0.0.1/9000
read -r reply <&3
ask() { echo "$*" >&3; read -r reply <&3; echo "$reply"; }

# Unlock a session.
ask session extended
ask seed
seed=${reply#ok seed }
key=$(printf %s "$seed" | openssl mac -macopt "hexkey:$WORKSHOP_SECRET" -macopt size:8 SIPHASH)
ask key "$key"

# Stage two values, and apply them together at the revision that the unit shows.
ask calibration
ask stage idle-speed 1000
ask stage fuel-trim -5
ask apply 0
ask calibration

# Leave, and stop the bench.
ask quit
kill $!
```

After the build's own lines, it prints this. Your seed will differ.

```text
listening on 127.0.0.1:9000
ok session extended
ok seed 00112233445566778899aabbccddeeff
ok unlocked
ok calibration revision=0 idle-speed=800 rev-limit=6500 fuel-trim=0 fan-start=96
ok staged idle-speed 1000
ok staged fuel-trim -5
ok applied revision=1
ok calibration revision=1 idle-speed=1000 rev-limit=6500 fuel-trim=-5 fan-start=96
ok bye
```

You can also type the commands into any line-by-line client, such as `nc 127.0.0.1 9000`. Start with `help`.

Keep the bench on a network that you trust. Connections aren't encrypted, and anyone who connects can end a lockout with `power-cycle`, since test rigs need to do that themselves.

## What's proved, and what's only tested
`stet prove` proves the following for every input. The sections further down give the details, and explain the words in italics.

- **Unlocking.** A session unlocks exactly when it sends the right key for the latest seed, and that seed is its own and still unused. An attempt uses the seed up, and each seed is 16 random bytes that were drawn just for it. The right key is the documented SipHash, in upper or lower case, and no other word. A refused seed or key gets a reason that's true.
- **Sessions.** Each connection starts in the default session and keeps its own. After the idle timeout or anyone's power cycle, your next request finds you back there, and locked. Otherwise your access only changes when you start a session, get a seed or try a key.
- **The lockout.** Every wrong key is counted, and only the right key or a power cycle resets the count. The wait starts at the third wrong key and doubles, and it never shrinks as the count grows or exceeds the ceiling. A locked extended session gets a seed exactly when the wait is over. The `failures` and `wait-ms` in a reply are the ones that are enforced, with the wait rounded up to a millisecond.
- **What's stored.** Only a tester's `write`, `apply`, `undo` or `clear-faults` changes it. Those and `stage` are refused unless the session is unlocked. Once it is, a value is accepted exactly when it's in its range. `write`, `apply` and `clear-faults` each touch only what they name. `read`, `calibration` and `faults` answer with what's stored.
- **Revisions.** The revision counts the *changes*, and the values never change without it. An `apply` or an `undo` that's understood gets the first of its errors that fits, and is accepted otherwise. An undo restores exactly the values from before the change that it takes back, as far back as the unit remembers.
- **Drafts.** A draft holds just what its session staged, and goes in whole or not at all. Only an accepted `apply`, `discard` or the session's end empties it, and each always does.
- **Slips.** No `apply` is accepted while a *slip* is remembered, and slips are remembered and forgotten just as "After a slip" says.
- **Secrecy.** The control unit gives away nothing about the secret, or about the word that's sent with `key`, except whether that key unlocks the session. Given the same random bytes and times, it answers and acts just the same with any other secret or key. The compiler also keeps the secret, the expected key and that word sealed inside one module.
- **Lines.** The control unit is only asked what your latest whole line says, and only once for that line. While you're connected, all that you're sent is fixed text, an error that shows your own latest line, or the reply to your latest request. The `busy` line is written to a tester whom the listener turns away.
- **A line that's shown back.** The error is one line of printable ASCII, whatever was typed. If you typed a key or the secret as 14 or more hex digits in one *stretch*, what's shown doesn't depend on those digits. Nothing is hidden in a line with fewer than 14 hex digits.
- **The log.** Every *event* is handed to the log. So are the first ten *refusals* between events. Each further one is counted once, and the count is handed over at the next event. No other reply is logged. What's logged for you is made from your reply, your address and that count alone.

The proofs begin with a line or a request that has been read, and end where a line is handed to the connection or the log. They say nothing of how long a reply takes. They trust the SipHash and hex libraries, the listener, the clock and the system's random bytes. The line that a tester typed isn't sealed, and nothing is proved of a key that's typed in any other way than those above.

The rest is only tested, by `stet test --scripts`:
- Commands are read correctly, and the calibration values have the right names and limits.
- The control unit uses the options and the secret that you gave.
- Keys agree with SipHash's test vector and with OpenSSL, and seeds don't repeat.
- Each request gets its reply, and a last line with no newline gets `unfinished-line`.
- A reply's text has the values, revisions, seed or error code that the control unit answered with. Only `failures` and `wait-ms` are proved that far.
- An error shows the rest of its line as described, and leaves the connection open. Each listed spelling of a key meets the rule that hides it.
- Starting, stopping, the listener's own messages, the choice among fixed texts and which error a line gets give nothing away. A test runs the whole server under two secrets, and compares all that it sends, prints and logs.
- The log's lines say the right things, and a count comes before its event. Only the number in a count is proved.
- The count is logged when a signal stops the bench. A flood of refusals makes a paused log drop nothing, and a log that's read while the bench stops keeps its end.
- Connections open and close as they should, and a tester who finds the bench full receives `busy`.
- Testers can act at the same time, and their changes are logged in order.

## Options
The bench needs `--listen` with its address, and the secret in `WORKSHOP_SECRET`. It exits with 2 if an option or the secret is bad, and with 1 if it can't listen.

| Option | Default | What it sets |
|-|-|-|
| `--idle-timeout` | `60s` | How long a session lasts without a request |
| `--first-delay` | `10s` | The wait for a seed after the third wrong key |
| `--max-delay` | `10m` | The ceiling on that wait, as it doubles |

## Commands
Each reply is one line, which begins with `ok` or `error CODE:`. Only `help` sends other lines first, and they begin with `#`.

| Command | What it does | Its error codes, in order |
|-|-|-|
| `session extended`, `session default` | Starts a new session, which is locked and has no seed | |
| `seed` | Gives a seed, which replaces every earlier one | `not-extended`, `already-unlocked`, `locked-out` |
| `key KEY` | Makes the seed's one attempt | `not-extended`, `already-unlocked`, `no-seed`, `wrong-key` |
| `status` | Shows, say, `session=extended access=locked failures=3 wait-ms=9500` | |
| `ping` | Keeps the session alive | |
| `read NAME` | Shows `idle-speed`, `rev-limit`, `fuel-trim` or `fan-start` | `unknown-parameter` |
| `write NAME VALUE` | Sets one of them at once | `unknown-parameter`, `bad-value`, `locked`, `out-of-range` |
| `calibration` | Shows the revision and all four values, as they stand at one moment | |
| `stage NAME VALUE` | Puts a value in this session's draft, replacing any earlier one for that name | `unknown-parameter`, `bad-value`, `locked`, `out-of-range` |
| `draft` | Lists the staged values | |
| `discard` | Empties the draft | |
| `apply REVISION` | Stores all the staged values as one change, and empties the draft | `bad-value`, `locked`, `conflict`, `no-draft`, `partial-draft` |
| `undo REVISION` | Takes back the latest `write` or `apply` that hasn't been taken back | `bad-value`, `locked`, `conflict`, `nothing-to-undo` |
| `faults` | Lists the stored fault codes | |
| `clear-faults` | Clears them | `locked` |
| `power-cycle` | Puts every tester in the default session, resets the count of wrong keys and ends any wait | |
| `help` | Lists the commands and the values' ranges | |
| `quit` | Disconnects | |

Any other line that isn't blank gets `unknown-command`, with one exception that keeps web pages out. If a connection's first line looks like HTTP, as even `# see HTTP/1.1` does, the connection is closed with no reply. The bench may also say `line-too-long`, `silent`, `busy` or `shutting-down` as it closes a connection.

## Seeds and keys
The key is the SipHash-2-4 of the seed's 32 characters, keyed with the secret's 16 bytes, and written as its 8 bytes in hex, low byte first.

All testers share one control unit, with one count of wrong keys and one valid seed. So one tester's wrong keys make everyone wait. **Testers should take turns to unlock.** Those who unlock together replace each other's seeds, and can keep each other out for as long as they all retry at once.

## Revisions and undoing
A *change* is an accepted `write`, `apply` or `undo`, and each adds 1 to the unit's revision. Give `apply` and `undo` the revision that you last saw. If the unit is at any other, you get `error conflict: revision=N`. A refused command changes no stored value, and you keep your draft, which nobody else sees.

`undo` takes back a change whoever made it, and another `undo` goes further back. It leaves your draft alone. The unit remembers the latest 16 changes that can be undone.

The values, the fault codes, the revision and those changes all survive a power cycle. But nothing is saved, so a restart brings back the factory's values and three stored fault codes, with no wrong keys and nothing to undo. **Revisions then start again at 0,** so one that you saw before a restart may match someone else's change.

## Piping a script
**End every line with a newline, even the last.** A line without one may have been cut short, so it's never carried out. If your input ends partway through a line that isn't blank, the bench says this after its other replies, and closes the connection:

    error unfinished-line: the last line had no newline, so it wasn't carried out

**Read the replies to the end.** A long script may be cut short if its client closes without reading them.

### After a slip
A piped script doesn't wait for its errors, so one refused line could leave part of a calibration to be applied. A *slip* is a line that gets `unknown-command`, `unknown-parameter` or `bad-value`, or a `stage` that gets `out-of-range`, while your session is unlocked. After one or more, your next `apply` that would otherwise be accepted is refused. Here the lines that you send are marked `>`:

    > stage idle-speed 1000
    ok staged idle-speed 1000
    > stage fan-start 200
    error out-of-range: fan-start is 85 to 115 degrees Celsius
    > apply 0
    error partial-draft: a line was refused, so check the draft and apply again

The slips are then forgotten, so a second `apply` goes ahead, even if it's just the script's next one. `discard` and the session's end forget them too, and nothing else does. A slip doesn't hold up `write`, `undo` or other sessions.

## A line that isn't understood
An `unknown-command`, `unknown-parameter` or `bad-value` reply ends with the line that the bench got. Apart from being a slip, such a line changes nothing, and it doesn't keep a session alive.

    > stage rev_limit 7000
    error unknown-parameter: type help for the names; you sent: stage rev_limit 7000

The line keeps its case. Spaces, tabs and carriage returns are left out at either end, and each run of them inside becomes one space. Any other byte that isn't printable ASCII becomes `?`, so a no-break space shows as `??`. If more than 60 characters are left, you get the first 60 and `...`.

One rule hides what may be a key or the secret. The line is split into *stretches* wherever two of the letters g to z, in either case, stand side by side. **In each stretch that has 14 or more hex digits, all of them are shown as `*`.** Only the line decides this, and never the real key or secret. So a long number is hidden too, and so are the letters a to f near a key:

    > kye 418BA880C5ADEBF5
    error unknown-command: type help for the commands; you sent: ky* ****************

A key or the secret never comes back if it's typed in hex, in either case, in any of these ways:
- in a row, or in groups with any spaces or punctuation between them: `418B A880 C5AD EBF5` or `41:8b:…`
- with `0x`, `0X` or `\x` before each group, or `h` or `U` after it: `0X41 0X8B …`, `\x41\x8b…`, `41h 8Bh …` or `0x418BA880U, 0xC5ADEBF5U`
- joined to other text: `key418B A880 C5AD EBF5`
- with one or two digits missing, such as leading zeros: `[0x1, 0x75, 0xf9, …]`

**A key that's spelled any other way may come back,** as in base64, or with a word in the middle: `418BA880 or C5ADEBF5`.

## The log
The log goes to standard error. It has every *event*, which is an unlock, a wrong key with any lockout that it starts, a power cycle, a change or an accepted `clear-faults`. A change's line has the command that made it, the new revision and the four values after it:

    info: calibration changed tester="127.0.0.1" by="apply" revision=1 idle_speed=1000 rev_limit=6500 fuel_trim=-5 fan_start=96
    info: faults cleared tester="127.0.0.1"

A *refusal* is a `key refused` or a `seed refused in lockout`. After the bench starts, and again after each event, the first ten refusals are logged, and further ones are only counted. Both kinds share the ten, and so do all testers. Unless it's 0, the count is logged just before the next event, or when SIGTERM, SIGINT (Ctrl-C) or SIGHUP stops the bench:

    warn: refusals not logged count=490
    info: power cycled tester="127.0.0.1"

The count is lost if the bench is killed outright, as by `kill -9`, `kill -USR1` or a second Ctrl-C while it's stopping.

Events have no limit, and the bench doesn't wait for its log. So a tester who cycles the power or writes without end can still flood it. Lines that can't be written in time are then dropped, even a change's, and the log says how many if it can be written again before the bench exits.

**The log's end can be lost without a word.** If the log's reader has paused when the bench is stopped, the bench only waits a few seconds for it. The lines that are still unwritten are then lost, including any count. Nothing in the log says so, and SIGTERM still exits with 0. To avoid that, send the log to a file, as the example does. If you do pipe it, keep the reader reading until the bench has exited. A pager such as `less` doesn't.
