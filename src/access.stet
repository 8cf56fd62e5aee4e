// Security access: each tester's session, and the gate that decides what it may do.
import ./lockout { PositiveDuration }
import ./seed_key { Key, Secret, Seed }

// Every stage but `default` is part of the extended session. `challenged` is locked too, and says
// which seed the session was given.
pub type Stage = default | locked | challenged(seed_number: Int) | unlocked

// One connection's session. It's out of date until `Gate.resume` has seen it.
pub type Session {
  pub readonly stage: Stage = :default,
  pub readonly last_heard: MonotonicTime = MonotonicTime.distant_past(),
}

pub fn Session.new() -> Session { Session {} }

pub type SessionKind = default | extended

pub fn Session.start(edit self, kind: SessionKind) {
  @stage = match kind {
    :default => :default
    :extended => :locked
  }
}

pub type Refusal = not_extended | already_unlocked | no_seed

pub type SeedAnswer = granted(Seed) | refused(Refusal)
pub type KeyAnswer = unlocked | wrong | refused(Refusal)

// What all sessions share. Only one seed is open at a time, so nobody can collect seeds on many
// connections and try their keys during a lockout.
pub type Gate {
  pub readonly idle_timeout: PositiveDuration,
  pub readonly seeds_granted: Int = 0,   // also the number of the latest seed
  pub readonly open_seed: Seed? = none,  // the latest seed, until a key is tried for it
}

pub fn Gate.new(idle_timeout: PositiveDuration) -> Gate { Gate { idle_timeout } }

// Brings a session up to date as a request arrives. No timer is needed, since a session that has
// lapsed can do nothing before its next request.
pub fn Gate.resume(self, edit session: Session, now: MonotonicTime) {
  if now - session.last_heard >= @idle_timeout { session.stage = :default }
  session.last_heard = now
}

pub fn Gate.request_seed(edit self, edit session: Session) -> SeedAnswer {
  if session.stage is :default { return :refused(:not_extended) }
  if session.stage is :unlocked { return :refused(:already_unlocked) }

  seed = Seed.random()
  @seeds_granted += 1
  @open_seed = seed
  session.stage = :challenged(@seeds_granted)
  :granted(seed)
}

pub fn Gate.try_key(edit self, edit session: Session, key: Key, secret: Secret) -> KeyAnswer {
  if session.stage is :default { return :refused(:not_extended) }
  if session.stage is :unlocked { return :refused(:already_unlocked) }
  if session.stage != :challenged(@seeds_granted) { return :refused(:no_seed) }
  seed = @open_seed.take() else return :refused(:no_seed)

  if secret.key_for(seed).matches(key) {
    session.stage = :unlocked
    :unlocked
  } else {
    session.stage = :locked
    :wrong
  }
}
