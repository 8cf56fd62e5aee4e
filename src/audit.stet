// Logs unlock attempts, lockouts and power cycles. It only sees replies, which hold no key.
import addr
import logging
import ./access { Penalty }
import ./ecu { Reply }
import ./refusals { Refusals }

pub fn log_reply(address: addr.Addr?, reply: Reply) uses Log, Refusals {
  tester: (LogLine, LogLine) =
    ("tester", if address is some(known) { "{known}" } else { "unknown" })
  match reply {
    :key(:unlocked) => {
      settle_refusals()
      logging.info("unlocked", [tester])
    }
    :key(:wrong(penalty)) => {
      settle_refusals()
      logging.log(:warn, "wrong key", [tester], [("failures", penalty.failures)])
      if penalty.wait > 0s { log_penalty("lockout started", tester, penalty) }
    }
    :power_cycled => {
      settle_refusals()
      logging.info("power cycled", [tester])
    }
    :key(:refused(refusal)) => if Refusals.add() {
      logging.warn("key refused", [tester, ("reason", "{refusal.name}")])
    }
    :seed(:locked_out(penalty)) => if Refusals.add() {
      log_penalty("seed refused in lockout", tester, penalty)
    }
    :seed(:granted(_) | :refused(_)) | :pong | :status(_) | :session_started(_) => {}
    :value(_, _) | :faults(_) | :write(_) | :locked => {}
  }
}

// Logs the count of refusals that got no line, and starts a new ten. It's called just before each
// event's line, and when the bench stops.
pub fn settle_refusals() uses Log, Refusals {
  count = Refusals.restart()
  if count > 0 {
    logging.log(:warn, "refusals not logged", numbers: [("count", count)])
  }
}

fn log_penalty(message: LogLine, tester: (LogLine, LogLine), penalty: Penalty) {
  numbers: List<(LogLine, Int)> = [("failures", penalty.failures), ("wait_ms", penalty.wait_ms())]
  logging.log(:warn, message, [tester], numbers)
}
