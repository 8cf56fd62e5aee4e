// Steps that are drawn at random for two testers. The models in log.tests and slips.tests each
// follow what's said in them.
import server/scenarios { close }
import ./helpers {
  Ending, ask, bad_value, end_session, key_for, repeated, unknown_command, unknown_parameter,
  unlock,
}

pub type Tester = ann | bob
pub type Times = Int where 1 <= it <= 25

// Everything that a tester can say without knowing a key, whether or not it's logged today.
pub table Remark | line: Str {
  seed           | "seed"
  key            | "key x"
  extended       | "session extended"
  default        | "session default"
  ping           | "ping"
  status         | "status"
  look           | "read idle-speed"
  calibration    | "calibration"
  faults         | "faults"
  write          | "write idle-speed 900"
  write_wildly   | "write idle-speed 1"
  stage          | "stage fuel-trim 3"
  draft          | "draft"
  discard        | "discard"
  apply          | "apply 0"
  undo           | "undo 1"
  clear_faults   | "clear-faults"
  nonsense       | "nonsense"
  power_cycle    | "power-cycle"
}

// A line of each kind that's a slip in an unlocked session.
pub table Slip      | line: Str {
  unknown_command   | "stgae fuel-trim 5"
  unknown_parameter | "read boost"
  bad_value         | "write fuel-trim x"
  out_of_range      | "stage fuel-trim 26"
}

pub type Step =
  | say(Remark, Times)
  | slip(Slip)
  | refused_keys(Times)
  | guess(Times)
  | unlock
  | stage_and_apply
  | apply_and_undo
  | end(Ending)
  | overlong_line

pub type Steps = List<(Tester, Step)> where it.size <= 48

pub data Exchange { line: Text, reply: Text }

// Returns each line that the tester sent, with its reply. How a session or a connection was ended
// isn't among them, so a model has to tell that from the step.
pub fn take_step(tester: Tester, step: Step) -> List<Exchange> {
  match step {
    :say(remark, times) => converse(tester, repeated(remark.line, times))
    :slip(slip) => converse(tester, [slip.line])
    :refused_keys(times) => converse(tester, repeated("key x", times + 10))
    :guess(times) => {
      guesses = repeated("seed", times).flat_map(line => ["{line}", "key x"])
      converse(tester, ["session extended"] + guesses)
    }
    :unlock => try_to_unlock(tester)
    :stage_and_apply => stage_and(tester, "apply")
    :apply_and_undo => {
      var exchanges = try_to_unlock(tester)
      for command in ["apply", "undo"] {
        exchanges.append(take_step(tester, :refused_keys(1)))
        exchanges.append(stage_and(tester, command))
      }

      exchanges
    }
    :end(ending) => {
      exchanges = converse(tester, ["ping"])  // This opens the connection, if it isn't open yet.
      end_session(tester.name, ending)
      exchanges
    }
    :overlong_line => {
      expect ask(tester.name, "x".repeat(1_025)).starts_with("error line-too-long:")
      close(tester.name)
      []
    }
  }
}

// Has the tester send all of `lines` at once.
fn converse(tester: Tester, lines: [Text]) -> List<Exchange> {
  received = ask(tester.name, lines.join("\n"))
  replies = received.lines()
  expect replies.size == lines.size
  List.filled_by(lines.size, at => Exchange { line: lines[at], reply: replies[at] })
}

// Unlocks unless there's a lockout. An extended session is kept, with all that it holds.
fn try_to_unlock(tester: Tester) -> List<Exchange> {
  is_default = ask(tester.name, "status").starts_with("ok session=default")
  var exchanges = converse(tester, if is_default { ["session extended", "seed"] } else { ["seed"] })
  if exchanges.last()?.reply.strip_prefix("ok seed ") is some(seed) {
    attempt = converse(tester, ["key {key_for(seed)}"])
    expect attempt[0].reply == "ok unlocked"
    exchanges.append(attempt)
  }

  exchanges
}

// Stages a value, and then sends `command` with the unit's revision.
fn stage_and(tester: Tester, command: Str) -> List<Exchange> {
  (start, _) = ask("reader", "calibration").cut_text(" idle-speed")
  revision = start.trim_prefix("ok calibration revision=")
  converse(tester, ["stage fan-start 100", "{command} {revision}"])
}
