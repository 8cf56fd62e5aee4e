// Security access: each tester's session, and the gate that decides what it may do.
import ./calibration { Parameter }
import ./draft { Draft, StageAnswer }
import ./lockout { Policy, PositiveDuration, doubled_delay }
import ./memory { Memory, Update, UpdateAnswer }
import ./seed_key { Key, Secret, Seed }

// How far a session has got towards unlocking. Every phase but `default` is part of the extended
// session. `challenged` is locked too, and says which seed the session was given.
pub type Phase = default | locked | challenged(seed_number: Int) | unlocked

// One connection's session. It's out of date until `Gate.resume` has seen it.
pub type Session {
  pub readonly phase: Phase = :default,
  pub readonly last_heard: MonotonicTime = MonotonicTime.distant_past(),
  pub readonly power_cycles: Int = 0,  // the gate's count at the last request
  pub readonly draft: Draft = Draft.new(),
}
  // Only an unlocked session holds staged values or a slip, so the next one finds neither.
  claim @phase is :unlocked or @draft.is_empty()

pub fn Session.new() -> Session {
  claim result.phase is :default

  Session {}
}

pub type SessionKind = default | extended

// Ends the current session, and its draft with it.
pub fn Session.start(edit self, kind: SessionKind) {
  @discard_draft()
  @phase = match kind {
    :default => :default
    :extended => :locked
  }
}

pub fn Session.stage(edit self, parameter: Parameter, value: Int) -> StageAnswer {
  proved require @phase is :unlocked

  @draft.stage(parameter, value)
}

pub fn Session.update(edit self, edit memory: Memory, update: Update) -> UpdateAnswer {
  proved require @phase is :unlocked

  memory.carry_out(update, edit @draft)
}

pub fn Session.discard_draft(edit self) { @draft = Draft.new() }

// A line that wasn't understood is a slip in an unlocked session, and doesn't keep it alive. If the
// session has already lapsed, the slip goes with its draft at the next `Gate.resume`.
pub fn Session.note_bad_line(edit self) {
  if @phase is :unlocked { @draft.note_slip() }
}

// Whether this is `earlier` with nothing changed, except that a bad line has left a slip in it if
// it's unlocked.
pub spec fn Session.is_same_but_for_slip(self, earlier: Session, had_bad_line: Bool) -> Bool {
  identical(self, Session { ..earlier, draft: @draft })
    and (every parameter: Parameter { @draft.value(parameter) == earlier.draft.value(parameter) })
    and @draft.has_slip == (earlier.draft.has_slip or (had_bad_line and @phase is :unlocked))
}

// Why a session is in no position to ask for a seed, or to send a key.
pub type SequenceError = not_extended | already_unlocked | no_seed

pub type SeedAnswer = granted(Seed) | locked_out(Penalty) | out_of_sequence(SequenceError)
pub type KeyAnswer = unlocked | wrong(Penalty) | out_of_sequence(SequenceError)

// What all sessions share. Only one seed is open at a time, so nobody can collect seeds on many
// connections and try their keys during a lockout.
pub type Gate {
  pub readonly idle_timeout: PositiveDuration,
  pub readonly policy: Policy,
  pub readonly power_cycles: Int = 0,
  pub readonly failures: Size = 0,
  pub readonly last_failure: MonotonicTime = MonotonicTime.distant_past(),
  pub readonly seeds_granted: Int = 0,   // also the number of the latest seed
  pub readonly open_seed: Seed? = none,  // the latest seed, until a key is tried for it
}

pub fn Gate.new(idle_timeout: PositiveDuration, policy: Policy) -> Gate {
  claim result.failures == 0 and result.open_seed is none

  Gate { idle_timeout, policy }
}

// The count of wrong keys, and how much longer it holds up the next seed.
pub data Penalty { failures: Size, wait: Duration }

// This rounds up, so that a tester who waits that long isn't refused again.
pub fn Penalty.wait_ms(self) -> Int {
  claim @wait.micros() <= result * 1_000 < @wait.micros() + 1_000

  @wait.micros().ceil_div(1_000)
}

// Whether the lockout allows a seed at `time`, as the spec words it, for claims.
pub spec fn Gate.is_wait_over(self, time: MonotonicTime) -> Bool {
  time - @last_failure >= doubled_delay(@policy, @failures)
}

pub fn Gate.penalty(self, now: MonotonicTime) -> Penalty {
  wait = max(@policy.delay(@failures) - (now - @last_failure), 0s)
  Penalty { failures: @failures, wait }
}

// Brings a session up to date as a request arrives. No timer is needed, since a session that has
// lapsed can do nothing before its next request.
pub fn Gate.resume(self, edit session: Session, now: MonotonicTime) {
  is_idle = now - session.last_heard >= @idle_timeout
  if is_idle or session.power_cycles != @power_cycles { session.start(:default) }
  session.last_heard = now
  session.power_cycles = @power_cycles
}

// Every other session finds out at its next `resume`.
pub fn Gate.cycle_power(edit self, edit session: Session) {
  @power_cycles += 1
  @failures = 0
  @open_seed = none
  session.start(:default)
}

pub fn Gate.request_seed(edit self, edit session: Session, now: MonotonicTime) -> SeedAnswer {
  if session.phase is :default { return :out_of_sequence(:not_extended) }
  if session.phase is :unlocked { return :out_of_sequence(:already_unlocked) }
  penalty = @penalty(now)
  if penalty.wait > 0s { return :locked_out(penalty) }

  seed = Seed.random()
  @seeds_granted += 1
  @open_seed = seed
  session.phase = :challenged(@seeds_granted)
  :granted(seed)
}

pub fn Gate.try_key(
  edit self,
  edit session: Session,
  key: Key,
  secret: Secret,
  now: MonotonicTime,
) -> KeyAnswer {
  if session.phase is :default { return :out_of_sequence(:not_extended) }
  if session.phase is :unlocked { return :out_of_sequence(:already_unlocked) }
  if session.phase != :challenged(@seeds_granted) { return :out_of_sequence(:no_seed) }
  seed = @open_seed.take() else return :out_of_sequence(:no_seed)

  if secret.key_for(seed).matches(key) {
    session.phase = :unlocked
    @failures = 0
    :unlocked
  } else {
    session.phase = :locked
    @failures += 1
    @last_failure = now
    :wrong(@penalty(now))
  }
}
