# Reviews

## 2027-01-07, at 96c4b15
Tried on the built server: keys in some thirty spellings, 50,000 random lines against the ticket's three steps, lines at the size limit, odd options and secrets, the lockout up to its ceiling, replaced and reused seeds, lapses and power cycles, 20 writes and their undos, 16 testers changing values at once, piped scripts of 500,000 lines, a paused log, a full bench, and signals while it's busy. Both bugs are in how a line is shown back. I found none in unlocking, the lockout, drafts, undoing or the log.

### Bugs
**1. The expected key is sent back whole, for some keys that are typed in groups.** Send `session extended` and `seed`, work out the key, and type it in either of these ways. Each gets `unknown-command`:

| Typed | The reply ends |
|-|-|
| `key 0XFD 0XD3 0XC5 0XCA 0X81 0X74 0X6F 0X14` | `you sent: key 0XFD 0XD3 0XC5 0XCA 0X81 0X74 0X6F 0X14` |
| `keyBF82 40DD C301 914A` | `you sent: keyBF82 40DD C301 914A` |

Both were the right key, and each still unlocked the session afterwards. The secret comes back whole too, as in `secret 0X00010203 0X04050607 0X08090a0b 0X0c0d0e0f`. Only the tester who typed the line gets the reply.

The key's digits should be shown as `*`, as they are with `0x`, or with a space after `key`. SPEC.md says that the key is never sent. README.md and rule 16 of NOTES.md hide 16 hex digits in groups, and NOTES.md lets keys be in either case.

**2. Asterisks in a line hide the numbers beside them.**

| Typed | The reply ends |
|-|-|
| `stage idle-speed 900 /****************/` | `you sent: stage idle-speed *** /****************/` |
| `******** 2 ********`, a heading in a script | `you sent: ******** * ********` |

Both lines should be shown as typed. They have three hex digits and one, and README.md and rule 16 hide only 16 or more. The tester loses the number that tells which line was at fault.

### For the owner to decide
README.md or NOTES.md allows each of these but the last, and I saw each happen.
- **Other spellings of a whole key are sent back,** although README.md says that a key never is: `\xE5 \x84 …`, `E5h 84h …`, `0xE584BC3FU, 0xA766D886U`, and `[0x1, 0x75, 0xf9, …]` where a byte has lost its leading zero, which happens to four keys in ten. So are 15 of a key's 16 digits, which leaves 16 guesses. This is the open question in NOTES.md.
- **Ordinary numbers are hidden.** `write idle-speed 899.9999999999999`, from a script that computes in floats, is shown as `write idle-speed ***.*************`. `stage rev_limit 7000 # 2027-01-07 14:15` is shown as `stage rev_limit **** # ****-**-** **:**`.
- **A piped script's last line is dropped without a word if it has no newline.** After `stage fuel-trim 5`, then `apply 0` with no newline and an orderly end of input, the last reply was `ok staged fuel-trim 5` and nothing was applied. NOTES.md speaks only of a dropped connection.
- **Anyone can skip the lockout.** With `power-cycle` after every third wrong key, one connection made 47,000 guesses a second. Each cycle also ends everyone's session and draft.
- **Anyone can crowd a change out of the log.** With the log unread, and after 200,000 power cycles, neither an unlock nor its `write` was logged. The log said only that 170,696 lines weren't written.
- **One machine can take every connection.** With 256 open files, 160 connections that each sent one `ping` left the next tester with `busy`.
- **A first line that looks like HTTP closes the connection with no reply,** even `# see HTTP/1.1`. That's the listener keeping web pages out, but README.md says that any other line gets `unknown-command`, and NOTES.md doesn't list it among the reasons to close.

## 2027-01-07, second review, at 304e0a8
I found no new bug. The code hasn't changed since the review above, so its two bugs are still open.

Tried on the built server, where that review didn't look:
- **Replies and the log's text.** 200,000 random steps by three testers, with values at each end of each range, signs, leading zeros and wrong revisions. Every reply and all 36,635 log lines matched a separate model.
- **Odd clients.** Byte-order marks, UTF-16, telnet's opening bytes, bare carriage returns, a web page's request sent a byte at a time or with a long URL, and a line that's too long partway through a script. Also clients that reset, half close or stop reading for a minute.
- **Load.** 5,000 connections at once, 24,000 in turn with no growth in memory, and 100,000 piped `help` lines. With eight testers flooding the bench, another's replies took 6 ms at most.
- **The process.** Two benches on one port, a restart on the same port, IPv6, `nohup`, pairs of signals, a pause longer than the idle timeout, and a log that's full, closed or backed up at a stop. Neither SIGQUIT's dump nor the errors for a secret typed as an option showed a key or the secret.

### For the owner to decide
I saw each of these happen. None counts as a bug, since each follows from a rule in NOTES.md or from the way that the server library stops and closes connections.
- **Stopping with the log backed up loses its end, without a word.** With the log piped to a reader that had paused, I made 1,000 writes and 13 refusals, and sent SIGTERM. The bench exited with 0 after 5.5 seconds. The log ended at revision 528, with no refusals, no count and no line about the loss. SIGHUP loses the same lines. README.md says that the log later tells how many were dropped, and here it never does. A reader that came back after a second got everything.
- **A script applies what's left of a draft after a refused `stage`.** `stage idle-speed 1000`, `stage rev_limit 7000`, `stage fan-start 200` and `apply 2` got one `ok`, two errors and `ok applied revision=3`. Only idle-speed changed. A piped script doesn't wait for its errors, so one slip makes part of a calibration live.
- **A revision from before a restart can undo someone else's change.** One tester wrote idle-speed and saw revision 1. After a restart, another wrote `rev-limit 7000`. The first unlocked again and sent `undo 1`, which got `ok undone revision=2` and took back the other's write. Nothing in the greeting shows that the bench has restarted.
- **Testers who unlock together keep replacing each other's seeds.** Eight rigs that started at once, each running README.md's `openssl` command and retrying at `no-seed`, needed 23 to 115 tries each. A stranger with no secret who asked for a seed after each of a tester's kept that tester out 50 times in 50. The log had only the tester's refusals, and nothing of the stranger.
- **A long script is cut short if its client closes without reading the replies.** Of 2,001 whole `write` lines, 390 were carried out, and the log didn't say that any were left. With 101 lines, or a client that read to the end, all were. NOTES.md speaks only of the one line that a dropped connection cuts.
