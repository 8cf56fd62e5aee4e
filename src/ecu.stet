// The simulated engine control unit, which all testers share.
import codec
import ./access { Gate, KeyAnswer, Penalty, SeedAnswer, Session, SessionKind, Phase }
import ./calibration { Parameter }
import ./draft { Draft, StageAnswer }
import ./lockout { doubled_delay }
import ./memory { Memory, Snapshot, Update, UpdateAnswer, is_carried_out }
import ./seed_key { Key, Secret }

pub type Request =
  | ping
  | status
  | start_session(SessionKind)
  | seed
  | key(Key)
  | read(Parameter)
  | calibration
  | faults
  | update(Update)
  | stage(Parameter, Int)
  | draft
  | discard
  | power_cycle

pub data Status { phase: Phase, penalty: Penalty }

pub type Reply =
  | pong
  | status(Status)
  | session_started(SessionKind)
  | seed(SeedAnswer)
  | key(KeyAnswer)
  | value(Parameter, Int)
  | calibration(Snapshot)
  | faults(List<Text>)
  | update(UpdateAnswer)
  | stage(StageAnswer)
  | draft(Draft)
  | locked
  | power_cycled

// The count of wrong keys and the wait, if this reply shows them.
pub spec fn Reply.shown_penalty(self) -> Penalty? {
  match self {
    :status(status) => status.penalty
    :seed(:locked_out(penalty)) | :key(:wrong(penalty)) => penalty
    else => none
  }
}

pub type Ecu { gate: Gate, memory: Memory }

pub fn Ecu.new(take gate: Gate) -> Ecu { Ecu { gate, memory: Memory.new() } }

// Acts on one request from `session`. This is the only way to change the control unit, so the
// claims here cover every command, including any that's added later. The secret is passed in,
// because its seal keeps it out of the shared state. It can't log or send, so all that it lets out
// is its reply and the state, which secrecy.stet covers.
//
// The claims are grouped by subject, with the exact rules first. A safeguard follows from those,
// and is kept because it names the harm in other words. If a rule and the code are ever changed to
// the same wrong thing, the safeguard still fails.
pub fn Ecu.handle(
  edit self,
  edit session: Session,
  request: Request,
  secret: Secret,
  now: MonotonicTime,
) -> Reply uses Random.bytes {
  // How things really stood when the request arrived. After too long idle, or anyone's power cycle,
  // that's the default session with no draft.
  spec before = old @gate
  spec is_idle = now - (old session).last_heard >= before.idle_timeout
  spec has_lapsed = is_idle or (old session).power_cycles != before.power_cycles
  spec phase = if has_lapsed { Phase.default } else { (old session).phase }
  spec draft = if has_lapsed { Draft.new() } else { (old session).draft }

  // What the request amounts to.
  spec holds_open_seed = phase == :challenged(before.seeds_granted) and before.open_seed is not none
  spec is_attempt = request is :key(_) and holds_open_seed
  spec is_right_key = holds_open_seed
    and request is :key(key)
    and before.open_seed is some(seed)
    and secret.key_for(seed).matches(key)
  spec is_wrong_key = is_attempt and not is_right_key
  spec needs_seed = request is :seed and phase is :locked | :challenged(_)
  spec is_seed_due = needs_seed and before.is_wait_over(now)
  spec is_change = result is :update(:written(_, _) | :applied(_) | :undone(_))

  // ---- Sessions ----

  // Where each request leaves the session. A new session has no seed and no unlock.
  claim session.phase == match request {
    :start_session(:default) | :power_cycle => Phase.default
    :start_session(:extended) => Phase.locked
    :seed if is_seed_due => Phase.challenged(@gate.seeds_granted)
    :key(_) if is_right_key => Phase.unlocked
    :key(_) if is_wrong_key => Phase.locked
    else => phase
  }

  // Every request keeps its session alive, and only `power-cycle` makes the others lapse.
  claim session.last_heard == now and session.power_cycles == before.power_cycles
  claim @gate.power_cycles == before.power_cycles + if request is :power_cycle { 1 } else { 0 }

  // No request changes the timeout or the delays.
  claim @gate.idle_timeout == before.idle_timeout and @gate.policy == before.policy

  // A reply says what really happened to the session.
  claim every kind: SessionKind {
    (result is :session_started(shown) and shown == kind)
      == (request is :start_session(asked) and asked == kind)
  }

  claim (result is :power_cycled) == (request is :power_cycle)
  claim if request is :status { result is :status(shown) and shown.phase == phase }

  // Safeguard: a session that has lapsed doesn't carry on where it left off.
  claim if has_lapsed and request is not :start_session(:extended) { session.phase is :default }

  // ---- Seeds and keys ----

  // A locked extended session gets a seed as soon as the wait is over, and no sooner.
  claim (result is :seed(:granted(_))) == is_seed_due
  claim (result is :seed(:locked_out(_))) == (needs_seed and not is_seed_due)

  // A new seed replaces the open one, and an attempt uses it up. Nothing else opens a seed, or
  // gives a session a seed's number.
  claim if result is :seed(:granted(granted)) {
    @gate.seeds_granted == before.seeds_granted + 1
      and @gate.open_seed == granted
      and session.phase == :challenged(@gate.seeds_granted)
  } else {
    @gate.seeds_granted == before.seeds_granted
      and @gate.open_seed
        == (if is_attempt or request is :power_cycle { none } else { before.open_seed })
      and (session.phase is not :challenged(_) or session.phase == phase)
  }

  // A key that was overheard is no use later, since each seed is drawn afresh for its request.
  claim if result is :seed(:granted(granted)) {
    last Random.bytes(16) returned drawn and granted.digits == codec.hex(drawn)
  }

  // An attempt is told whether its key was right.
  claim (result is :key(:unlocked)) == is_right_key
  claim (result is :key(:wrong(_))) == is_wrong_key

  // Any other `seed` or `key` is told what really stood in its way.
  claim (result is :seed(_)) == (request is :seed) and (result is :key(_)) == (request is :key(_))
  claim if result is :seed(:out_of_sequence(error)) | :key(:out_of_sequence(error)) {
    match error {
      :not_extended => phase is :default
      :already_unlocked => phase is :unlocked
      :no_seed => request is :key(_) and phase is :locked | :challenged(_) and not holds_open_seed
    }
  }

  // Safeguard: the right key for the session's own seed unlocks it, and nothing else does.
  claim (session.phase is :unlocked)
    == (is_right_key or (phase is :unlocked and request is not :start_session(_) | :power_cycle))

  // ---- The lockout ----

  // Every wrong key is counted and starts the wait afresh. Only the right key or a power cycle
  // resets the count.
  claim @gate.failures
    == if is_right_key or request is :power_cycle {
      0
    } else if is_wrong_key {
      before.failures + 1
    } else {
      before.failures
    }

  claim @gate.last_failure == if is_wrong_key { now } else { before.last_failure }

  // A reply shows the count and the wait that are in force once its request has been handled.
  claim if result.shown_penalty() is some(shown) {
    shown.failures == @gate.failures
      and shown.wait
        == max(doubled_delay(@gate.policy, @gate.failures) - (now - @gate.last_failure), 0s)
  }

  // Safeguard: nobody who waits as long as they were told is too early, or could have had a seed
  // sooner.
  claim if result.shown_penalty() is some(shown) and now >= before.last_failure {
    every later: MonotonicTime {
      if later >= now { @gate.is_wait_over(later) == (later - now >= shown.wait) }
    }
  }

  // Safeguard: nobody is shut out for longer than the ceiling, or for a first or second wrong key.
  // The 3 is written out on purpose, as SPEC.md gives it.
  claim if result is :seed(:locked_out(_)) and now >= before.last_failure {
    now - before.last_failure < before.policy.ceiling and before.failures >= 3
  }

  // ---- What's stored ----

  // Anyone, in any phase, reads what's stored.
  claim if request is :read(parameter) { result == :value(parameter, @memory.value(parameter)) }
  claim if request is :calibration { result == :calibration(@memory.snapshot()) }
  claim if request is :faults { result is :faults(codes) and codes == @memory.faults }

  // An update is carried out in an unlocked session, and no other.
  claim if request is :update(update) {
    if phase is :unlocked {
      result is :update(answer) and is_carried_out(update, draft, old @memory, @memory, answer)
    } else {
      result is :locked
    }
  }

  // No other request gets an update's reply, and only a `stage` can get `locked` as well.
  claim if result is :update(_) { request is :update(_) }
  claim (result is :locked) == (request is :update(_) | :stage(_, _) and phase is not :unlocked)

  // The memory only changes for an unlocked session, with a reply that says so.
  claim identical(@memory, old @memory)
    or (phase is :unlocked and (is_change or result is :update(:faults_cleared)))

  // Safeguard: a tester who finds the revision unmoved has missed no change.
  claim @memory.revision == (old @memory).revision + if is_change { 1 } else { 0 }
  claim if @memory.revision == (old @memory).revision {
    @memory.calibration == (old @memory).calibration and @memory.past == (old @memory).past
  }

  // Safeguard: nobody applies or undoes over a change that they haven't seen.
  claim if request is :update(:apply(seen) | :undo(seen)) and seen != (old @memory).revision {
    identical(@memory, old @memory) and session.draft == draft
  }

  // ---- Drafts ----

  // An unlocked session stages a value that's in its range, and no other.
  claim if request is :stage(parameter, value) and phase is :unlocked {
    if parameter.low <= value <= parameter.high {
      result == :stage(:staged(parameter, value))
    } else {
      result == :stage(:out_of_range(parameter))
    }
  }

  // What each request leaves in the draft, and what the tester is shown of it.
  claim every parameter: Parameter {
    session.draft.value(parameter) == match request {
      :start_session(_) | :power_cycle | :discard => none
      :update(:apply(_)) if is_change => none
      :stage(named, value) if named == parameter and result is :stage(:staged(_, _)) => value
      else => draft.value(parameter)
    }
  }

  claim if request is :draft | :discard { result == :draft(session.draft) }

  // Safeguard: a draft is never split. All of it is live, or all of it is still staged and nothing
  // has changed.
  claim if request is :update(:apply(_)) {
    (every parameter: Parameter {
      if draft.value(parameter) is some(value) { @memory.value(parameter) == value }
    })
      or (identical(@memory, old @memory)
        and every parameter: Parameter { session.draft.value(parameter) == draft.value(parameter) })
  }

  // Safeguard: no draft outlives its session, and nobody unlocks to find values already staged.
  claim if has_lapsed or result is :key(:unlocked) { session.draft.is_empty() }

  // ---- Slips ----

  // A `stage` that's out of range is a slip. Only a warning, `discard` or the session's end forgets
  // one. A line that isn't understood never gets here, so `serve_tester` has the claim about those.
  claim session.draft.has_slip == match request {
    :start_session(_) | :power_cycle | :discard => false
    :stage(_, _) if result is :stage(:out_of_range(_)) => true
    else => draft.has_slip and result is not :update(:partial_draft)
  }

  // Safeguard: nobody's draft goes live with a refused line that they haven't been warned of.
  claim if result is :update(:applied(_)) { not draft.has_slip }

  // ---- The code ----

  @gate.resume(edit session, now)
  match request {
    :ping => :pong
    :status => :status(Status { phase: session.phase, penalty: @gate.penalty(now) })
    :start_session(kind) => {
      session.start(kind)
      :session_started(kind)
    }
    :seed => :seed(@gate.request_seed(edit session, now))
    :key(key) => :key(@gate.try_key(edit session, key, secret, now))
    :read(parameter) => :value(parameter, @memory.value(parameter))
    :calibration => :calibration(@memory.snapshot())
    :faults => :faults(@memory.faults)
    :update(_) | :stage(_, _) if session.phase is not :unlocked => :locked
    :update(update) => :update(session.update(edit @memory, update))
    :stage(parameter, value) => :stage(session.stage(parameter, value))
    :draft => :draft(session.draft)
    :discard => {
      session.discard_draft()
      :draft(session.draft)
    }
    :power_cycle => {
      @gate.cycle_power(edit session)
      :power_cycled
    }
  }
}
