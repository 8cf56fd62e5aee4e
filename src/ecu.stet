// The simulated engine control unit, which all testers share.
import ./access { Gate, Session, SessionKind, Stage }
import ./memory { Memory, Parameter }

pub type Request = ping | status | start_session(SessionKind) | read(Parameter)

pub data Status { stage: Stage }

pub type Reply = pong | status(Status) | session_started(SessionKind) | value(Parameter, Int)

pub type Ecu { gate: Gate, memory: Memory }

pub fn Ecu.new(take gate: Gate) -> Ecu { Ecu { gate, memory: Memory.new() } }

// Acts on one request from `session`. This is the only way to change the control unit, so the
// claims here cover every command, including any that's added later.
pub fn Ecu.handle(edit self, edit session: Session, request: Request, now: MonotonicTime) -> Reply {
  // The stage that the session was really in when the request arrived.
  spec is_idle = now - (old session).last_heard >= (old @gate).idle_timeout
  spec stage = if is_idle { Stage.default } else { (old session).stage }

  // A session that was idle too long is back in the default session, until it starts another.
  claim if is_idle and request is not :start_session(:extended) { session.stage is :default }
  claim session.last_heard == now and @gate.idle_timeout == (old @gate).idle_timeout
  claim if request is :status { result is :status(shown) and shown.stage == stage }

  @gate.resume(edit session, now)
  match request {
    :ping => :pong
    :status => :status(Status { stage: session.stage })
    :start_session(kind) => {
      session.start(kind)
      :session_started(kind)
    }
    :read(parameter) => :value(parameter, @memory.value(parameter))
  }
}
