// Proves that the control unit gives away nothing about the secret, or about any key, except
// whether a key unlocked the session. It also proves that a line that's shown back gives away
// nothing of a key that's typed in hex, as `echo.may_spell_key` describes. Nothing calls this code.
import ./access { Session }
import ./echo
import ./ecu { Ecu, Reply, Request }
import ./protocol { BadLine }
import ./seed_key { Key, Secret }

// Gives both runs the same random bytes, whatever they are, so that their seeds can be compared.
data FixedRandom { drawn: [u8; 16] }

FixedRandom is Random {
  fn below(self, _n: Int) -> Int { 0 }
  fn bytes(self, n: Int) -> List<u8> { List.filled_by(n, at => @drawn[at % 16]) }
}

// All that a request leaves behind. The log is made from `reply`, and `line` is what's sent.
data Outcome { reply: Reply, line: Text, unit: Ecu, session: Session }

fn outcome_of(
  take unit: Ecu,
  take session: Session,
  request: Request,
  secret: Secret,
  now: MonotonicTime,
) -> Outcome {
  reply = unit.handle(edit session, request, secret, now)
  Outcome { reply, line: protocol.format(reply), unit, session }
}

// Handles a request twice, the second time with another secret, and with another key if it has one.
// The outcomes are the same, unless just one of those keys unlocks the session. Since that includes
// the state that's left, the same goes for any run of requests.
pub fn secret_and_key_change_nothing(
  unit: Ecu,
  session: Session,
  request: Request,
  secret: Secret,
  other_secret: Secret,
  take other_key: Key,
  now: MonotonicTime,
  drawn: [u8; 16],
) -> ProofOnly<Bool> fails nothing {
  claim result

  with Random = FixedRandom { drawn } {
    first = outcome_of(unit, session, request, secret, now)
    if request is not :key(_) {
      repeated = outcome_of(unit, session, request, other_secret, now)
      return proof_only(identical(first, repeated))
    }

    second = outcome_of(unit, session, :key(other_key), other_secret, now)
    is_just_one_right = (first.reply is :key(:unlocked)) != (second.reply is :key(:unlocked))
    proof_only(is_just_one_right or identical(first, second))
  }
}

// A line that isn't understood never reaches the control unit. If it has 14 or more hex digits with
// no two of the letters g to z side by side among them, other digits in their place would be shown
// just the same. This says nothing of a key that's spelled any other way, or of which error the
// line gets.
pub proof fn misplaced_key_changes_nothing(
  bad_line: BadLine,
  line: [u8],
  other: [u8],
  start: Size,
  end: Size,
) {
  require echo.differ_only_in_key(line, other, start, end)

  claim protocol.format_bad_line(bad_line, line) == protocol.format_bad_line(bad_line, other)

  echo.key_is_not_shown(line, other, start, end)
}
