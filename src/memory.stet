// What the control unit stores: calibration values and fault codes.

pub table Parameter | label: Str   | low: Int | high: Int | factory: Int | unit: Str {
  idle_speed        | "idle-speed" | 600      | 1_200     | 800          | "rpm"
  rev_limit         | "rev-limit"  | 4_000    | 7_500     | 6_500        | "rpm"
  fuel_trim         | "fuel-trim"  | -25      | 25        | 0            | "percent"
  fan_start         | "fan-start"  | 85       | 115       | 96           | "degrees Celsius"
}

pub fn Parameter.from_label(label: Str) -> Parameter? {
  Parameter.all.first_where(parameter => parameter.label == label)
}

// `changed` has the calibration values that replace the factory's.
pub type Memory { changed: Map<Parameter, Int> = Map(), pub readonly faults: List<Text> }
  claim every parameter, value in @changed { parameter.low <= value <= parameter.high }

// The unit comes with a few stored faults, so that testers have something to clear.
pub fn Memory.new() -> Memory { Memory { faults: ["P0117", "P0171", "P0301"] } }

pub fn Memory.value(self, parameter: Parameter) -> Int {
  claim parameter.low <= result <= parameter.high

  @changed.get(parameter) else parameter.factory
}

pub type Write = calibrate(Parameter, Int) | clear_faults
pub type WriteAnswer = calibrated(Parameter, Int) | faults_cleared | out_of_range(Parameter)

pub fn Memory.apply(edit self, write: Write) -> WriteAnswer {
  match write {
    :calibrate(parameter, value) => {
      if not (parameter.low <= value <= parameter.high) { return :out_of_range(parameter) }
      @changed[parameter] = value
      :calibrated(parameter, value)
    }
    :clear_faults => {
      @faults.clear()
      :faults_cleared
    }
  }
}
