// Logs unlock attempts, lockouts and power cycles. It only sees replies, which hold no key.
import addr
import logging
import ./access { Penalty }
import ./ecu { Reply }

pub fn log_reply(address: addr.Addr?, reply: Reply) uses Log {
  tester: (LogLine, LogLine) =
    ("tester", if address is some(known) { "{known}" } else { "unknown" })
  match reply {
    :key(:unlocked) => logging.info("unlocked", [tester])
    :key(:wrong(penalty)) => {
      logging.log(:warn, "wrong key", [tester], [("failures", penalty.failures)])
      if penalty.wait > 0s { log_penalty("lockout started", tester, penalty) }
    }
    :key(:refused(refusal)) => logging.warn("key refused", [tester, ("reason", "{refusal.name}")])
    :seed(:locked_out(penalty)) => log_penalty("seed refused in lockout", tester, penalty)
    :power_cycled => logging.info("power cycled", [tester])
    :seed(:granted(_) | :refused(_)) | :pong | :status(_) | :session_started(_) => {}
    :value(_, _) | :faults(_) | :write(_) | :locked => {}
  }
}

fn log_penalty(message: LogLine, tester: (LogLine, LogLine), penalty: Penalty) {
  numbers: List<(LogLine, Int)> = [("failures", penalty.failures), ("wait_ms", penalty.wait_ms())]
  logging.log(:warn, message, [tester], numbers)
}
