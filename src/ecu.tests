// Compares the control unit, from the lines that come in to those that go out, with a plain model
// of the spec. Times are a few whole seconds, so that steps often land exactly on a limit.
import codec
import siphash
import ./lockout { Policy }
import ./protocol

const secret_bytes: [u8; 16] = [7; 16]

type Tester = Int where 0 <= it < 3
type Seconds = Int where 1 <= it <= 6

type Action =
  | extended
  | default
  | seed
  | own_key
  | wrong_key
  | clear_faults
  | power_cycle
  | ping
  | status

type Step = act(Tester, Action) | unlock(Tester) | guess(Tester) | pause(Seconds)

data ModelSession {
  is_extended: Bool = false,
  is_unlocked: Bool = false,
  idle_seconds: Int = 0,
  draft: Map<Parameter, Int> = Map(),
  slips: Int = 0,
}

// Every calibration that hasn't been taken back, with the live one last. None is forgotten, but
// only `undoable` of them can be taken back.
data ModelMemory {
  versions: List<List<Int>> = [[800, 6_500, 0, 96]],
  undoable: Int = 0,
  revision: Int = 0,
}

// Sessions last 6 s, and the wait runs from 2 s to a ceiling of 7 s.
data Model {
  sessions: List<ModelSession> = List.filled(3, ModelSession {}),
  seed_owner: Tester? = none,
  failures: Int = 0,
  wait_seconds: Int = 0,
  memory: ModelMemory = ModelMemory {},
}

fn Model.end_session(edit self, tester: Tester) {
  @sessions[tester] = ModelSession {}
  if @seed_owner == tester { @seed_owner = none }
}

fn Model.pause(edit self, seconds: Seconds) {
  @wait_seconds = max(@wait_seconds - seconds, 0)
  for tester in 0..3 {
    @sessions[tester].idle_seconds += seconds
    if @sessions[tester].idle_seconds >= 6 { @end_session(tester) }
  }
}

fn Model.penalty(self) -> Text { "failures={@failures} wait-ms={@wait_seconds * 1_000}" }

// Returns how the reply has to begin.
fn Model.act(edit self, tester: Tester, action: Action) -> Text {
  @sessions[tester].idle_seconds = 0
  match action {
    :extended | :default => {
      @end_session(tester)
      @sessions[tester].is_extended = action is :extended
      "ok session {action.name}"
    }
    :clear_faults => if @sessions[tester].is_unlocked {
      "ok faults cleared"
    } else {
      "error locked:"
    }
    :power_cycle => {
      self = Model { memory: @memory }
      "ok power cycled"
    }
    :ping => "ok pong"
    :status => {
      kind = if @sessions[tester].is_extended { "extended" } else { "default" }
      access = if @sessions[tester].is_unlocked { "unlocked" } else { "locked" }
      "ok session={kind} access={access} {@penalty()}"
    }
    _ if not @sessions[tester].is_extended => "error not-extended:"
    _ if @sessions[tester].is_unlocked => "error already-unlocked:"
    :seed if @wait_seconds > 0 => "error locked-out: {@penalty()}"
    :seed => {
      @seed_owner = tester
      "ok seed "
    }
    _ if @seed_owner != tester => "error no-seed:"
    :own_key => {
      @seed_owner = none
      @failures = 0
      @sessions[tester].is_unlocked = true
      "ok unlocked"
    }
    :wrong_key => {
      @seed_owner = none
      @failures += 1
      @wait_seconds = match @failures {
        1 | 2 => 0
        3 => 2
        4 => 4
        else => 7
      }

      "error wrong-key: {@penalty()}"
    }
  }
}

// The real control unit, with each tester's session and the key for the last seed that it got.
type Rig { unit: Ecu, sessions: List<Session>, keys: List<Text>, now: MonotonicTime }

fn Rig.new() -> Rig {
  Rig {
    unit: Ecu.new(Gate.new(6s, Policy { first_delay: 2s, ceiling: 7s })),
    sessions: List.filled(3, Session.new()),
    keys: ["none", "none", "none"],
    now: Clock.monotonic(),
  }
}

fn Rig.act(edit self, tester: Tester, action: Action) -> Text {
  line: Text = match action {
    :extended | :default => "session {action.name}"
    :seed | :ping | :status => "{action.name}"
    :own_key => "key {@keys[tester]}"
    :wrong_key => "key wrong"
    :clear_faults => "clear-faults"
    :power_cycle => "power-cycle"
  }

  @ask(tester, line)
}

fn Rig.ask(edit self, tester: Tester, line: Str) -> Text {
  :request(request) = protocol.parse(line) else panic("not a request")
  secret = Secret.from_hex(codec.hex(secret_bytes)) else panic("not a secret")
  reply = protocol.format(@unit.handle(edit @sessions[tester], request, secret, @now))
  if reply.strip_prefix("ok seed ") is some(seed) {
    @keys[tester] = codec.hex(siphash.siphash(secret_bytes, seed).le_bytes())
  }

  reply
}

fn compare(edit rig: Rig, edit model: Model, tester: Tester, actions: [Action]) {
  for action in actions {
    expected = model.act(tester, action)
    expect rig.act(tester, action).first_bytes(expected.size) == expected
  }
}

fn take_step(edit rig: Rig, edit model: Model, step: Step) {
  match step {
    :act(tester, action) => compare(edit rig, edit model, tester, [action])
    :unlock(tester) => compare(edit rig, edit model, tester, [:extended, :seed, :own_key])
    :guess(tester) => compare(edit rig, edit model, tester, [:extended, :seed, :wrong_key])
    :pause(seconds) => {
      rig.now += seconds * 1s
      model.pause(seconds)
    }
  }
}

test "three testers get the replies that the model gives" (steps: List<Step>) {
  var rig = Rig.new(), model = Model {}
  for step in steps { take_step(edit rig, edit model, step) }
}

test "any two requests in any phase leave a session where the model does" {
  var rig = Rig.new(), model = Model {}
  way_in: [Action] = [:extended, :seed, :own_key]
  compare(edit rig, edit model, 0, way_in[..each(0..=3)])
  compare(edit rig, edit model, 0, [each(Action.all), each(Action.all)])

  // `status` doesn't show whether the session still has its seed, but the reply to its key does.
  compare(edit rig, edit model, 0, [:status, :own_key, :clear_faults])
}

test "a long run of wrong keys stays at the ceiling, and each wait ends exactly on time" {
  var rig = Rig.new(), model = Model {}
  for _ in 0..1_000 {
    compare(edit rig, edit model, 0, [:extended, :seed, :wrong_key])
    rig.now += 1s
    model.pause(1)
  }

  expect model.failures > 100
}

test "a wait of less than a millisecond isn't shown as none" {
  var rig = Rig.new(), model = Model {}
  for _ in 0..3 {
    compare(edit rig, edit model, 0, [:extended, :seed, :wrong_key])
  }

  rig.now += 2s - 1us
  expect rig.act(0, :seed) == "error locked-out: failures=3 wait-ms=1"
}

type Tuning =
  | write(Parameter, Int)
  | stage(Parameter, Int)
  | apply(revision: Int)
  | undo(revision: Int)
  | draft
  | discard
  | calibration

fn Tuning.line(self) -> Text {
  match self {
    :write(parameter, value) => "write {parameter.label} {value}"
    :stage(parameter, value) => "stage {parameter.label} {value}"
    :apply(revision) => "apply {revision}"
    :undo(revision) => "undo {revision}"
    :draft => "draft"
    :discard => "discard"
    :calibration => "calibration"
  }
}

fn ModelMemory.live(self) -> List<Int> { @versions[@versions.size - 1] }

fn ModelMemory.store(edit self, values: Map<Parameter, Int>) {
  var next = @live()
  for parameter, value in values { next[Int(parameter)] = value }
  @versions.push(next)
  @undoable = min(@undoable + 1, 16)
  @revision += 1
}

// Returns the reply, without any advice that follows an error's code.
fn Model.tune(edit self, tester: Tester, tuning: Tuning) -> Text {
  edit session = @sessions[tester]
  session.idle_seconds = 0
  match tuning {
    :calibration => {
      [idle, rev, trim, fan] = @memory.live() else panic("there are four values")
      values = "idle-speed={idle} rev-limit={rev} fuel-trim={trim} fan-start={fan}"
      "ok calibration revision={@memory.revision} {values}"
    }
    :draft | :discard => {
      if tuning is :discard {
        session.draft.clear()
        session.slips = 0
      }

      var listed = ""
      for parameter in Parameter.all {
        if session.draft.get(parameter) is some(value) { listed.add(" {parameter.label}={value}") }
      }

      if listed.is_empty() { "ok draft none" } else { "ok draft{listed}" }
    }
    _ if not session.is_unlocked => "error locked"
    :write(parameter, value) | :stage(parameter, value)
        if value < parameter.low or value > parameter.high => {
      if tuning is :stage(_, _) { session.slips += 1 }
      "error out-of-range"
    }
    :write(parameter, value) => {
      @memory.store(Map.of_pairs([(parameter, value)]))
      "ok {parameter.label} {value}"
    }
    :stage(parameter, value) => {
      session.draft[parameter] = value
      "ok staged {parameter.label} {value}"
    }
    :apply(revision) | :undo(revision) if revision != @memory.revision =>
      "error conflict: revision={@memory.revision}"
    :apply(_) if session.draft.is_empty() => "error no-draft"
    :apply(_) if session.slips > 0 => {
      session.slips = 0
      "error partial-draft"
    }
    :apply(_) => {
      @memory.store(replace(edit session.draft, Map()))
      "ok applied revision={@memory.revision}"
    }
    :undo(_) if @memory.undoable == 0 => "error nothing-to-undo"
    :undo(_) => {
      _ = @memory.versions.pop()
      @memory.undoable -= 1
      @memory.revision += 1
      "ok undone revision={@memory.revision}"
    }
  }
}

// Compares the reply, and then the calibration and the draft that the tester sees.
fn compare_tuning(edit rig: Rig, edit model: Model, tester: Tester, first: Tuning) {
  for tuning in [first, :calibration, :draft] {
    reply = rig.ask(tester, tuning.line())
    essence = if reply.starts_with("error conflict:") { reply[..] } else { reply.cut(':').0 }
    expect essence == model.tune(tester, tuning)
  }
}

// A value is drawn as a distance from its lowest, which may take it just outside a narrow range. A
// revision is drawn as a distance from the unit's. Runs of changes and undos reach past sixteen.
type Offset = Int where -1 <= it <= 51
type Drift = Int where -1 <= it <= 1
type Times = Int where 1 <= it <= 20

type TuningStep =
  | other(Step)
  | write(Parameter, Offset)
  | stage(Parameter, Offset)
  | discard
  | apply(Drift)
  | undo(Drift)
  | changes(Times)
  | undos(Times)

fn TuningStep.tunings(self, revision: Int) -> List<Tuning> {
  match self {
    :other(_) => []
    :write(parameter, offset) => [:write(parameter, parameter.low + offset)]
    :stage(parameter, offset) => [:stage(parameter, parameter.low + offset)]
    :discard => [:discard]
    :apply(drift) => [:apply(revision + drift)]
    :undo(drift) => [:undo(revision + drift)]
    :changes(times) => List.filled_by(times, i => Tuning.write(:rev_limit, 4_000 + revision + i))
    :undos(times) => List.filled_by(times, i => Tuning.undo(revision + i))
  }
}

test "drafts, revisions and undos go as the model says" (steps: List<(Tester, TuningStep)>) {
  var rig = Rig.new(), model = Model {}
  for tester in 0..3 { take_step(edit rig, edit model, :unlock(tester)) }
  for (tester, step) in steps {
    if step is :other(other) { take_step(edit rig, edit model, other) }
    for tuning in step.tunings(model.memory.revision) {
      compare_tuning(edit rig, edit model, tester, tuning)
    }
  }
}

test "each request about the calibration keeps a session alive, even if it's refused" {
  var rig = Rig.new(), model = Model {}
  take_step(edit rig, edit model, :unlock(0))
  line = each("calibration", "stage fuel-trim 1", "draft", "discard", "apply 7", "undo 0")
  for _ in 0..2 {
    rig.now += 5s
    _ = rig.ask(0, line)
  }

  expect rig.act(0, :status).contains("access=unlocked")
}
