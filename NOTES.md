# Notes

## Open questions
- **Who may cycle the power?** The spec says that a power cycle resets the failure count, and doesn't say who may ask for one. Here any tester may, as anyone at a real bench can reach the switch. So the lockout doesn't slow down someone who cycles the power between guesses, and who can make over 100,000 a second that way. What stops them is that each guess has one chance in 2^64. They can also end everyone's unlocked session at will. The alternative is to leave the power to whoever runs the bench, by a signal or a port of their own.
- **Do testers share one control unit?** Here they do, so that reconnecting doesn't escape a lockout. Each connection has its own session, but there's one failure count and one valid seed. So one tester's wrong keys make everyone wait, and one tester's new seed replaces another's. The alternative is a unit for each connection, where reconnecting would reset the count.
- **Should the log have a limit for each tester?** The spec sets none, so there's none. A tester who repeats `key` with no seed writes tens of megabytes of log a second, which can fill a disk. And the bench doesn't wait for its log, so if that falls behind, real unlocks and power cycles go unlogged. The alternative is to slow such a tester down, or to log a count of its repeats.
- **May one machine take every connection?** On a private network it may, and it keeps them by sending a line on each now and then. Only a few testers from other addresses then get in, and the rest are told `busy`. The alternative is a limit for each address, which a rig with many testers would have to fit.

## Rules that must always hold
1. The expected key and the workshop secret are never sent or logged. No reply or log line depends on them, apart from whether a key was right.
2. Nothing is written unless my current session is unlocked, and only the right key unlocks it.
3. Each seed allows exactly one key attempt, and a new seed makes every earlier one invalid.
4. From the third wrong key on, nobody gets a seed until the wait is over. Only the right key or a power cycle resets the count.
5. The wait doubles with each further wrong key. It never shrinks as the count grows, and never exceeds the ceiling.
6. A session that stays idle too long falls back to the default session and locks again.
7. An accepted write changes just what it names, and a refused one changes nothing.
8. The count and the wait that a reply shows are those that are enforced. The wait is rounded up to a whole millisecond.

## Other rules
- A power cycle also ends a wait that's running. Calibration values and fault codes survive it.
- Nothing is saved. Restarting the server brings back the factory's values, three stored fault codes and a count of 0.
- A seed belongs to the session that asked for it, and ends with that session.
- Any one word after `key` uses up the seed, and counts as a wrong key unless it's right. A key that's sent without a valid seed isn't compared or counted.
- The wait runs from the wrong key. Asking for a seed during it doesn't extend it, and a session that's already unlocked stays so.
- If the ceiling is below the first delay, every wait is the ceiling.
- A session lapses as soon as it has been idle for the whole timeout, with no notice. Any request keeps it alive, even a refused one, but `help`, a blank line and a line that can't be understood don't.
- A connection is closed once it has been silent for an hour more than the idle timeout, if a line has over 1,024 bytes, or if its replies back up unread for a minute. A line that can't be understood leaves it open.
- When the bench is full, a connection that hasn't sent a line yet may be closed to make room.
- A line that's cut short by a dropped connection isn't carried out.
- Commands and keys may be in either case, and a blank line gets no reply.
- The log names a tester by IP address. It has each key's outcome, each lockout, each seed refused during one, and each power cycle. Lines that can't be written in time are dropped, and the log later says how many.
