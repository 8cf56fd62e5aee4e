// What the control unit stores: its calibration and its fault codes.
import ./calibration { Calibration, Draft, Parameter }

// The calibration as it stands at one moment, and how many changes led to it.
pub data Snapshot { revision: Size, calibration: Calibration }

pub type Memory {
  pub readonly revision: Size = 0,
  pub readonly calibration: Calibration,
  pub readonly faults: List<Text>,
}

// The unit comes with a few stored faults, so that testers have something to clear.
pub fn Memory.new() -> Memory {
  claim every parameter: Parameter { result.value(parameter) == parameter.factory }
  claim result.revision == 0

  Memory { calibration: Calibration.factory(), faults: ["P0117", "P0171", "P0301"] }
}

pub fn Memory.value(self, parameter: Parameter) -> Int {
  claim parameter.low <= result <= parameter.high

  @calibration.value(parameter)
}

pub fn Memory.snapshot(self) -> Snapshot {
  claim result.revision == @revision and result.calibration == @calibration

  Snapshot { revision: @revision, calibration: @calibration }
}

pub type Write = calibrate(Parameter, Int) | apply(revision: Int) | clear_faults

pub type WriteAnswer =
  | calibrated(Parameter, Int)
  | applied(Snapshot)
  | faults_cleared
  | out_of_range(Parameter)
  | conflict(revision: Size)
  | no_draft

// Whether `write`, in an unlocked session that has `draft`, should take `before` to `after` and get
// `answer`. What's accepted changes just what it names, and what's refused changes nothing.
pub spec fn is_carried_out(
  write: Write,
  draft: Draft,
  before: Memory,
  after: Memory,
  answer: WriteAnswer,
) -> Bool {
  match write {
    :calibrate(parameter, value) if parameter.low <= value <= parameter.high => {
      has_values = every other: Parameter {
        after.value(other) == if other == parameter { value } else { before.value(other) }
      }

      answer == :calibrated(parameter, value)
        and has_values
        and after.revision == before.revision + 1
        and after.faults == before.faults
    }
    :calibrate(parameter, _) => answer == :out_of_range(parameter) and identical(after, before)
    :apply(revision) if revision != before.revision =>
      answer == :conflict(before.revision) and identical(after, before)
    :apply(_) if draft.is_empty() => answer is :no_draft and identical(after, before)
    :apply(_) => {
      has_values = every parameter: Parameter {
        after.value(parameter) == (draft.value(parameter) else before.value(parameter))
      }

      answer == :applied(after.snapshot())
        and has_values
        and after.revision == before.revision + 1
        and after.faults == before.faults
    }
    :clear_faults => answer is :faults_cleared and identical(after, Memory { ..before, faults: [] })
  }
}

pub fn Memory.carry_out(edit self, write: Write, draft: Draft) -> WriteAnswer {
  claim is_carried_out(write, draft, old self, self, result)

  match write {
    :calibrate(parameter, value) => {
      if not parameter.allows(value) { return :out_of_range(parameter) }
      @calibration.set(parameter, value)
      @revision += 1
      :calibrated(parameter, value)
    }
    :apply(revision) if revision != @revision => :conflict(@revision)
    :apply(_) => {
      if draft.is_empty() { return :no_draft }
      @calibration.set_all(draft)
      @revision += 1
      :applied(@snapshot())
    }
    :clear_faults => {
      @faults.clear()
      :faults_cleared
    }
  }
}
