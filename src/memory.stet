// What the control unit stores: its calibration and its fault codes.
import ./calibration { Calibration, Parameter }

// The calibration as it stands at one moment, and how many changes led to it.
pub data Snapshot { revision: Size, calibration: Calibration }

pub type Memory {
  pub readonly revision: Size = 0,
  pub readonly calibration: Calibration,
  pub readonly faults: List<Text>,
}

// The unit comes with a few stored faults, so that testers have something to clear.
pub fn Memory.new() -> Memory {
  claim every parameter: Parameter { result.value(parameter) == parameter.factory }
  claim result.revision == 0

  Memory { calibration: Calibration.factory(), faults: ["P0117", "P0171", "P0301"] }
}

pub fn Memory.value(self, parameter: Parameter) -> Int {
  claim parameter.low <= result <= parameter.high

  @calibration.value(parameter)
}

pub fn Memory.snapshot(self) -> Snapshot {
  claim result.revision == @revision and result.calibration == @calibration

  Snapshot { revision: @revision, calibration: @calibration }
}

pub type Write = calibrate(Parameter, Int) | clear_faults
pub type WriteAnswer = calibrated(Parameter, Int) | faults_cleared | out_of_range(Parameter)

// Whether `write`, in an unlocked session, should take `before` to `after` and get `answer`. A
// value in its range is stored, one outside it is refused, and nothing else changes.
pub spec fn is_carried_out(
  write: Write,
  before: Memory,
  after: Memory,
  answer: WriteAnswer,
) -> Bool {
  match write {
    :calibrate(parameter, value) if parameter.low <= value <= parameter.high => {
      has_values = every other: Parameter {
        after.value(other) == if other == parameter { value } else { before.value(other) }
      }

      answer == :calibrated(parameter, value)
        and has_values
        and after.revision == before.revision + 1
        and after.faults == before.faults
    }
    :calibrate(parameter, _) => answer == :out_of_range(parameter) and identical(after, before)
    :clear_faults => answer is :faults_cleared and identical(after, Memory { ..before, faults: [] })
  }
}

pub fn Memory.apply(edit self, write: Write) -> WriteAnswer {
  claim is_carried_out(write, old self, self, result)

  match write {
    :calibrate(parameter, value) => {
      if not parameter.allows(value) { return :out_of_range(parameter) }
      @calibration.set(parameter, value)
      @revision += 1
      :calibrated(parameter, value)
    }
    :clear_faults => {
      @faults.clear()
      :faults_cleared
    }
  }
}
