# Notes

## Open questions
None.

## Rules that must always hold
README.md defines a *change*, a *slip*, a *stretch*, an *event* and a *refusal*.

1. **Secrecy.** The expected key and the workshop secret are never sent or logged. No reply, and nothing in the log, depends on the secret or on any key, apart from whether a key was right. A line that's shown back has a `*` for each hex digit in a stretch with 14 or more, and nothing else hidden, whatever the real key and secret are. So the one limit is that a key or the secret may be shown back to a tester who types it in a spelling that README.md doesn't list.
2. **Access.** Nothing is written, staged, applied, undone or cleared unless the current session is unlocked, and only the right key unlocks it. A session that stays idle too long falls back to the default session and locks again.
3. **Seeds.** Each seed allows exactly one key attempt, and a new seed makes every earlier one invalid.
4. **The lockout.** From the third wrong key on, nobody gets a seed until the wait is over. The wait doubles with each further wrong key, never shrinks as the count grows, and never exceeds the ceiling. Only the right key or a power cycle resets the count. A reply shows the count and the wait that are enforced, with the wait rounded up to a whole millisecond.
5. **What's stored.** An accepted `write`, `apply` or `clear-faults` changes just the values or the fault codes that it names. A command that's refused or isn't understood changes no stored or staged value.
6. **Revisions.** Each change adds 1 to the revision and logs one line, even if every value stays the same. Nothing else moves the revision. An `apply` or an `undo` only happens at the revision that its tester named.
7. **Drafts.** A draft goes in whole or not at all, and nobody ever sees part of one applied. Only its own session sees a draft, and no draft outlives its session.
8. **Slips.** After a slip, a session applies nothing until it has been warned or has sent `discard`. The warning is `partial-draft`, for the next `apply` that would otherwise be accepted. Only that, `discard` and the session's end forget slips.
9. **Undoing.** An undo takes back the latest `write` or `apply` that hasn't been taken back, of the 16 at most that the unit remembers. It restores exactly the values from before that change.
10. **A line that isn't understood** gets one line of printable ASCII, whatever was typed. It leaves the connection open, doesn't keep a session alive, and has no effect but that of a slip.
11. **A line with no newline** is never carried out. If it isn't blank, its tester gets `unfinished-line` after the other replies, and the connection closes. That isn't logged, and shows nothing of the line.
12. **The log.** Between one event and the next, refusals add at most eleven lines. Each is accounted for exactly once, by its own line or in a count, unless the bench is killed outright, or its log drops lines or loses its end.

## Other rules
These are the ones that neither SPEC.md nor README.md gives.

### Sessions, seeds and keys
- A session lapses as soon as it has been idle for the whole timeout, with no notice. Any request keeps it alive, even a refused one, but `help` and a blank line don't.
- A seed ends with the session that asked for it.
- Any one word after `key` uses up the seed, and counts as a wrong key unless it's right. A key that's sent without a valid seed isn't compared, and doesn't count as wrong.
- The wait runs from the wrong key. Asking for a seed during it doesn't extend it, and a session that's already unlocked stays so.
- If the ceiling is below the first delay, every wait is the ceiling.

### Lines and values
- Commands and the secret may be in either case, and a blank line gets no reply.
- A form feed separates words as a space does, but an error reply shows it as `?`.
- Keys are hidden before a line is cut to 60 characters, so the cut never shows the start of one.
- A value or a revision is decimal digits, and may have a sign and leading zeros. One that doesn't fit in a signed 64-bit number gets `bad-value`.
- A staged value counts even if it equals the live one, so such a draft can be applied.

### Connections, the log and stopping
- A connection is closed once it has been silent for an hour more than the idle timeout, if a line has over 1,024 bytes, or if its replies back up unread for a minute.
- A last line with no newline gets `line-too-long`, and not `unfinished-line`, if the bench finds it too long before the input ends.
- One machine may take every connection. There's no limit for each address.
- When the bench is full, a connection that hasn't sent a line yet may be closed to make room.
- The log names a tester by IP address. A count of refusals names nobody.
- SIGTERM and SIGINT give unfinished requests up to four seconds. SIGHUP closes every connection at once, and the bench then ends by that signal, unless it was started under `nohup`.
