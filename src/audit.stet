// Logs unlock attempts, lockouts, power cycles and changes to what the control unit stores. It only
// sees replies, which hold no key.
import addr
import logging
import ./access { Penalty }
import ./ecu { Reply }
import ./memory { Snapshot }
import ./refusals { Refusals }

pub fn log_reply(address: addr.Addr?, reply: Reply) uses Log, Refusals {
  spec is_event = reply is :key(:unlocked | :wrong(_)) | :power_cycled
    or reply is :update(:written(_, _) | :applied(_) | :undone(_) | :faults_cleared)
  spec is_refusal = reply is :key(:out_of_sequence(_)) | :seed(:locked_out(_))
  spec starts_lockout = reply is :key(:wrong(penalty)) and penalty.wait > 0s

  // Each refusal goes into the tally once, and only an event starts a new ten.
  claim Refusals.add.calls.size == if is_refusal { 1 } else { 0 }
  claim settle_refusals.calls.size == if is_event { 1 } else { 0 }
  claim never uses Refusals.restart except [settle_refusals]

  // An event always gets its lines, beside any count. Anything else needs room in the ten.
  claim logging.log.calls.size
    == if is_event {
      (if starts_lockout { 2 } else { 1 }) + if Refusals.restart returned 0 { 0 } else { 1 }
    } else if Refusals.add returned true {
      1
    } else {
      0
    }

  claim never uses Log except [logging.log]

  tester: (LogLine, LogLine) =
    ("tester", if address is some(known) { "{known}" } else { "unknown" })
  match reply {
    :key(:unlocked) => log_event(:info, "unlocked", [tester])
    :key(:wrong(penalty)) => {
      log_event(:warn, "wrong key", [tester], [("failures", penalty.failures)])
      if penalty.wait > 0s { log_penalty("lockout started", tester, penalty) }
    }
    :power_cycled => log_event(:info, "power cycled", [tester])
    :update(:written(_, snapshot)) => log_change(tester, "write", snapshot)
    :update(:applied(snapshot)) => log_change(tester, "apply", snapshot)
    :update(:undone(snapshot)) => log_change(tester, "undo", snapshot)
    :update(:faults_cleared) => log_event(:info, "faults cleared", [tester])
    :key(:out_of_sequence(error)) => if Refusals.add() {
      logging.log(:warn, "key refused", [tester, ("reason", "{error.name}")])
    }
    :seed(:locked_out(penalty)) => if Refusals.add() {
      log_penalty("seed refused in lockout", tester, penalty)
    }
    :seed(:granted(_) | :out_of_sequence(_)) | :pong | :status(_) | :session_started(_) => {}
    :value(_, _) | :calibration(_) | :faults(_) | :stage(_) | :draft(_) | :locked => {}
    :update(:out_of_range(_) | :conflict(_) | :no_draft | :partial_draft | :nothing_to_undo) => {}
  }
}

// Logs the count of refusals that got no line, and starts a new ten. It's called just before each
// event's line, and when the bench stops.
pub fn settle_refusals() uses Log, Refusals {
  // The count that's taken from the tally is the one that's logged, unless it's 0.
  claim Refusals.restart.calls.size == 1
  claim logging.log.calls.size == if Refusals.restart returned 0 { 0 } else { 1 }
  claim before logging.log(_, _, _, numbers) {
    last Refusals.restart returned taken and numbers.size == 1 and numbers[0].1 == taken
  }

  count = Refusals.restart()
  if count > 0 {
    logging.log(:warn, "refusals not logged", numbers: [("count", count)])
  }
}

// Every event is logged here, so that the count of refusals always comes just before it.
fn log_event(
  level: logging.Level,
  message: LogLine,
  fields: [(LogLine, LogLine)],
  numbers: [(LogLine, Int)] = [],
) {
  settle_refusals()
  logging.log(level, message, fields, numbers)
}

fn log_change(tester: (LogLine, LogLine), command: Str, snapshot: Snapshot) {
  // The names are written out, since the log would put an interpolated one in quotes.
  numbers: List<(LogLine, Int)> = [
    ("revision", snapshot.revision),
    ("idle_speed", snapshot.calibration.value(:idle_speed)),
    ("rev_limit", snapshot.calibration.value(:rev_limit)),
    ("fuel_trim", snapshot.calibration.value(:fuel_trim)),
    ("fan_start", snapshot.calibration.value(:fan_start)),
  ]

  log_event(:info, "calibration changed", [tester, ("by", "{command}")], numbers)
}

fn log_penalty(message: LogLine, tester: (LogLine, LogLine), penalty: Penalty) {
  numbers: List<(LogLine, Int)> = [("failures", penalty.failures), ("wait_ms", penalty.wait_ms())]
  logging.log(:warn, message, [tester], numbers)
}
