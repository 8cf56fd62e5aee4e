// Security access: each tester's session, and the gate that decides what it may do.
import ./lockout { PositiveDuration }

// Every stage but `default` is part of the extended session.
pub type Stage = default | locked

// One connection's session. It's out of date until `Gate.resume` has seen it.
pub type Session {
  pub readonly stage: Stage = :default,
  pub readonly last_heard: MonotonicTime = MonotonicTime.distant_past(),
}

pub fn Session.new() -> Session { Session {} }

pub type SessionKind = default | extended

pub fn Session.start(edit self, kind: SessionKind) {
  @stage = match kind {
    :default => :default
    :extended => :locked
  }
}

// What all sessions share.
pub type Gate { pub readonly idle_timeout: PositiveDuration }

pub fn Gate.new(idle_timeout: PositiveDuration) -> Gate { Gate { idle_timeout } }

// Brings a session up to date as a request arrives. No timer is needed, since a session that has
// lapsed can do nothing before its next request.
pub fn Gate.resume(self, edit session: Session, now: MonotonicTime) {
  if now - session.last_heard >= @idle_timeout { session.stage = :default }
  session.last_heard = now
}
