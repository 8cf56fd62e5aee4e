# Notes

## Open questions
None.

## Rules that must always hold
1. The expected key and the workshop secret are never sent or logged. No reply, and nothing in the log, depends on the secret or on any key, apart from whether a key was right. The one limit is that a key or the secret that I type in a spelling that README.md doesn't list may be shown back to me (rule 16).
2. Nothing is written, staged, applied or undone unless my current session is unlocked, and only the right key unlocks it.
3. Each seed allows exactly one key attempt, and a new seed makes every earlier one invalid.
4. From the third wrong key on, nobody gets a seed until the wait is over. Only the right key or a power cycle resets the count.
5. The wait doubles with each further wrong key. It never shrinks as the count grows, and never exceeds the ceiling.
6. A session that stays idle too long falls back to the default session and locks again.
7. An accepted `write`, `apply` or `clear-faults` changes just the values or the fault codes that it names. A refused `write`, `stage`, `apply`, `undo` or `clear-faults` changes nothing, and keeps the draft, apart from remembering and forgetting slips (rule 17).
8. The count and the wait that a reply shows are those that are enforced. The wait is rounded up to a whole millisecond.
9. Between one event and the next, refusals add at most eleven lines to the log. An *event* is an unlock, a wrong key with any lockout that it starts, a power cycle, a change (rule 11) or an accepted `clear-faults`. A *refusal* is a refused key, or a seed that's refused in a lockout.
10. Every refusal is accounted for exactly once, by its own line or in a count, unless the bench is killed outright, or its log drops lines or loses its end.
11. A *change* is an accepted `write`, `apply` or `undo`. Each adds 1 to the revision and logs one line, even if every value stays the same. Nothing else moves the revision.
12. A draft goes in whole or not at all, and only at the revision that its tester named. Nobody ever sees part of one applied.
13. Only its own session sees a draft, and no draft outlives its session.
14. An undo restores exactly the values from before the change that it takes back, and only at the revision that its tester named. It takes back the latest `write` or `apply` that hasn't been taken back, of the 16 at most that the unit remembers.
15. An `unknown-command`, `unknown-parameter` or `bad-value` reply is one line of printable ASCII, whatever was typed. The line that gets it changes nothing, apart from being a slip (rule 17), leaves the connection open, and doesn't keep a session alive.
16. Such a reply shows that line, with a `*` for each hex digit of what may be a key or the secret, and hides nothing else. The line is split wherever two of the letters g to z stand side by side, and a stretch with 14 or more hex digits may be a key. So a key or the secret in a spelling that README.md lists never comes back. Only the line decides what's hidden, and never the real key or secret.
17. After a slip, my session applies nothing until I've been warned or have sent `discard`. A *slip* is a line that gets `unknown-command`, `unknown-parameter` or `bad-value`, or a `stage` that gets `out-of-range`, while its session is unlocked. The warning is `partial-draft`, for the next `apply` that would otherwise be accepted. Only that, `discard` and the session's end forget slips.
18. A line with no newline is never carried out. If my input ends partway through a line that isn't blank, I get `unfinished-line` after my other replies, and the connection closes. That isn't logged, and shows nothing of the line.

## Other rules
- All testers share one control unit, with one count of wrong keys and one valid seed. So one tester's wrong keys make everyone wait, and one tester's new seed replaces another's. Each connection has its own session.
- Any tester may cycle the power, since rigs need to test that themselves.
- A power cycle also ends a wait that's running. Calibration values, fault codes, the revision and the changes that can be undone survive it.
- Nothing is saved. Restarting the server brings back the factory's values, three stored fault codes, a count of 0 and revision 0, with nothing to undo.
- A seed belongs to the session that asked for it, and ends with that session.
- Any one word after `key` uses up the seed, and counts as a wrong key unless it's right. A key that's sent without a valid seed isn't compared, and doesn't count as wrong.
- The wait runs from the wrong key. Asking for a seed during it doesn't extend it, and a session that's already unlocked stays so.
- If the ceiling is below the first delay, every wait is the ceiling.
- A session lapses as soon as it has been idle for the whole timeout, with no notice. Any request keeps it alive, even a refused one, but `help` and a blank line don't.
- A value or a revision that doesn't fit in a signed 64-bit number gets `bad-value`.
- A staged value counts even if it equals the live one, so such a draft can be applied.
- A connection is closed once it has been silent for an hour more than the idle timeout, if a line has over 1,024 bytes, or if its replies back up unread for a minute.
- One machine may take every connection. There's no limit for each address.
- When the bench is full, a connection that hasn't sent a line yet may be closed to make room.
- A last line with no newline gets `line-too-long`, and not `unfinished-line`, if the bench finds it too long before the input ends.
- Commands and keys may be in either case, and a blank line gets no reply.
- A form feed separates words as a space does, but an error reply shows it as `?`.
- Keys are hidden before a line is cut to 60 characters, so the cut never shows the start of one.
- The log names a tester by IP address. A count of refusals names nobody.
- If the bench is stopped while its log's reader is paused, the log's end can be lost with no line about the loss, and SIGTERM still exits with 0. To avoid that, send the log to a file, or keep its reader reading until the bench has exited.
- SIGTERM and SIGINT give unfinished requests up to four seconds. SIGHUP closes every connection at once, and the bench then ends by that signal, unless it was started under `nohup`.
