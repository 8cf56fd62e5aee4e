# Reviews

## 2027-01-07, at 96c4b15
Tried on the built server: keys in some thirty spellings, 50,000 random lines against the ticket's three steps, lines at the size limit, odd options and secrets, the lockout up to its ceiling, replaced and reused seeds, lapses and power cycles, 20 writes and their undos, 16 testers changing values at once, piped scripts of 500,000 lines, a paused log, a full bench, and signals while it's busy. Both bugs are in how a line is shown back. I found none in unlocking, the lockout, drafts, undoing or the log.

### Bugs
**1. The expected key is sent back whole, for some keys that are typed in groups.** Send `session extended` and `seed`, work out the key, and type it in either of these ways. Each gets `unknown-command`:

| Typed | The reply ends |
|-|-|
| `key 0XFD 0XD3 0XC5 0XCA 0X81 0X74 0X6F 0X14` | `you sent: key 0XFD 0XD3 0XC5 0XCA 0X81 0X74 0X6F 0X14` |
| `keyBF82 40DD C301 914A` | `you sent: keyBF82 40DD C301 914A` |

Both were the right key, and each still unlocked the session afterwards. The secret comes back whole too, as in `secret 0X00010203 0X04050607 0X08090a0b 0X0c0d0e0f`. Only the tester who typed the line gets the reply.

The key's digits should be shown as `*`, as they are with `0x`, or with a space after `key`. SPEC.md says that the key is never sent. README.md and rule 16 of NOTES.md hide 16 hex digits in groups, and NOTES.md lets keys be in either case.

**2. Asterisks in a line hide the numbers beside them.**

| Typed | The reply ends |
|-|-|
| `stage idle-speed 900 /****************/` | `you sent: stage idle-speed *** /****************/` |
| `******** 2 ********`, a heading in a script | `you sent: ******** * ********` |

Both lines should be shown as typed. They have three hex digits and one, and README.md and rule 16 hide only 16 or more. The tester loses the number that tells which line was at fault.

### For the owner to decide
README.md or NOTES.md allows each of these but the last, and I saw each happen.
- **Other spellings of a whole key are sent back,** although README.md says that a key never is: `\xE5 \x84 …`, `E5h 84h …`, `0xE584BC3FU, 0xA766D886U`, and `[0x1, 0x75, 0xf9, …]` where a byte has lost its leading zero, which happens to four keys in ten. So are 15 of a key's 16 digits, which leaves 16 guesses. This is the open question in NOTES.md.
- **Ordinary numbers are hidden.** `write idle-speed 899.9999999999999`, from a script that computes in floats, is shown as `write idle-speed ***.*************`. `stage rev_limit 7000 # 2027-01-07 14:15` is shown as `stage rev_limit **** # ****-**-** **:**`.
- **A piped script's last line is dropped without a word if it has no newline.** After `stage fuel-trim 5`, then `apply 0` with no newline and an orderly end of input, the last reply was `ok staged fuel-trim 5` and nothing was applied. NOTES.md speaks only of a dropped connection.
- **Anyone can skip the lockout.** With `power-cycle` after every third wrong key, one connection made 47,000 guesses a second. Each cycle also ends everyone's session and draft.
- **Anyone can crowd a change out of the log.** With the log unread, and after 200,000 power cycles, neither an unlock nor its `write` was logged. The log said only that 170,696 lines weren't written.
- **One machine can take every connection.** With 256 open files, 160 connections that each sent one `ping` left the next tester with `busy`.
- **A first line that looks like HTTP closes the connection with no reply,** even `# see HTTP/1.1`. That's the listener keeping web pages out, but README.md says that any other line gets `unknown-command`, and NOTES.md doesn't list it among the reasons to close.
