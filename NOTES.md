# Notes

## Open questions
- **Who may cycle the power?** The spec says that a power cycle resets the failure count, and doesn't say who may ask for one. Here any tester may, as anyone at a real bench can reach the switch. So the lockout doesn't slow down someone who cycles the power between guesses. What stops them is that each guess has one chance in 2^64.
- **Do testers share one control unit?** Here they do, so that reconnecting doesn't escape a lockout. Each connection has its own session, but there's one failure count and one valid seed. So one tester's wrong keys make everyone wait, and one tester's new seed replaces another's.

## Rules that must always hold
1. The expected key and the workshop secret are never sent or logged.
2. Nothing is written unless my current session is unlocked, and only the right key unlocks it.
3. Each seed allows exactly one key attempt, and a new seed makes every earlier one invalid.
4. From the third wrong key on, nobody gets a seed until the wait is over. Only the right key or a power cycle resets the count.
5. The wait doubles with each further wrong key. It never shrinks as the count grows, and never exceeds the ceiling.
6. A session that stays idle too long falls back to the default session and locks again.
