// What the control unit stores: calibration values and fault codes.

pub table Parameter | label: Str   | low: Int | high: Int | factory: Int | unit: Str {
  idle_speed        | "idle-speed" | 600      | 1_200     | 800          | "rpm"
  rev_limit         | "rev-limit"  | 4_000    | 7_500     | 6_500        | "rpm"
  fuel_trim         | "fuel-trim"  | -25      | 25        | 0            | "percent"
  fan_start         | "fan-start"  | 85       | 115       | 96           | "degrees Celsius"
}

pub fn Parameter.from_label(label: Str) -> Parameter? {
  Parameter.all.first_where(parameter => parameter.label == label)
}

// `changed` has the calibration values that replace the factory's.
pub type Memory { changed: Map<Parameter, Int> = Map(), pub readonly faults: List<Text> }
  claim every parameter, value in @changed { parameter.low <= value <= parameter.high }

// The unit comes with a few stored faults, so that testers have something to clear.
pub fn Memory.new() -> Memory {
  claim every parameter: Parameter { result.value(parameter) == parameter.factory }

  Memory { faults: ["P0117", "P0171", "P0301"] }
}

pub fn Memory.value(self, parameter: Parameter) -> Int {
  claim parameter.low <= result <= parameter.high

  @changed.get(parameter) else parameter.factory
}

pub type Write = calibrate(Parameter, Int) | clear_faults
pub type WriteAnswer = calibrated(Parameter, Int) | faults_cleared | out_of_range(Parameter)

// Whether `write`, in an unlocked session, should take `before` to `after` and get `answer`. A
// value in its range is stored, one outside it is refused, and nothing else changes.
pub spec fn is_carried_out(
  write: Write,
  before: Memory,
  after: Memory,
  answer: WriteAnswer,
) -> Bool {
  match write {
    :calibrate(parameter, value) if parameter.low <= value <= parameter.high => {
      has_values = every other: Parameter {
        after.value(other) == if other == parameter { value } else { before.value(other) }
      }

      answer == :calibrated(parameter, value) and has_values and after.faults == before.faults
    }
    :calibrate(parameter, _) => answer == :out_of_range(parameter) and identical(after, before)
    :clear_faults => {
      has_values = every parameter: Parameter { after.value(parameter) == before.value(parameter) }
      answer is :faults_cleared and has_values and after.faults.is_empty()
    }
  }
}

pub fn Memory.apply(edit self, write: Write) -> WriteAnswer {
  claim is_carried_out(write, old self, self, result)

  match write {
    :calibrate(parameter, value) => {
      if not (parameter.low <= value <= parameter.high) { return :out_of_range(parameter) }
      @changed[parameter] = value
      :calibrated(parameter, value)
    }
    :clear_faults => {
      @faults.clear()
      :faults_cleared
    }
  }
}
