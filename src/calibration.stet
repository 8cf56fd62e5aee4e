// A calibration: four values that belong together, and a draft of changes to them.

pub table Parameter | label: Str   | low: Int | high: Int | factory: Int | unit: Str {
  idle_speed        | "idle-speed" | 600      | 1_200     | 800          | "rpm"
  rev_limit         | "rev-limit"  | 4_000    | 7_500     | 6_500        | "rpm"
  fuel_trim         | "fuel-trim"  | -25      | 25        | 0            | "percent"
  fan_start         | "fan-start"  | 85       | 115       | 96           | "degrees Celsius"
}

pub fn Parameter.from_label(label: Str) -> Parameter? {
  Parameter.all.first_where(parameter => parameter.label == label)
}

pub fn Parameter.allows(self, value: Int) -> Bool { @low <= value <= @high }

const parameter_count = Parameter.all.size

// A value for each parameter, in the table's order.
pub type Calibration { values: [Int; parameter_count] }
  claim every parameter: Parameter { parameter.low <= @values[Int(parameter)] <= parameter.high }

pub fn Calibration.factory() -> Calibration {
  var values = [0; parameter_count]
  for parameter in Parameter.all { values[Int(parameter)] = parameter.factory }
  Calibration { values }
}

pub fn Calibration.value(self, parameter: Parameter) -> Int {
  claim parameter.low <= result <= parameter.high

  @values[Int(parameter)]
}

pub fn Calibration.set(edit self, parameter: Parameter, value: Int) {
  proved require parameter.low <= value <= parameter.high

  @values[Int(parameter)] = value
}

// The values that one session has staged, in the table's order.
pub type Draft {
  values: [Int?; parameter_count] = [none; parameter_count],
  // Whether a line that may have been meant for the draft was refused, with no warning since.
  pub has_slip: Bool = false,
}
  claim every parameter: Parameter {
    if @values[Int(parameter)] is some(value) { parameter.low <= value <= parameter.high }
  }

pub fn Draft.new() -> Draft {
  claim result.is_empty() and not result.has_slip

  Draft {}
}

pub fn Draft.value(self, parameter: Parameter) -> Int? { @values[Int(parameter)] }

pub fn Draft.is_empty(self) -> Bool {
  claim result == every parameter: Parameter { @value(parameter) is none }

  Parameter.all.all(parameter => @value(parameter) is none)
}

pub type StageAnswer = staged(Parameter, Int) | out_of_range(Parameter)

pub fn Draft.stage(edit self, parameter: Parameter, value: Int) -> StageAnswer {
  if not parameter.allows(value) {
    @has_slip = true
    return :out_of_range(parameter)
  }

  @values[Int(parameter)] = value
  :staged(parameter, value)
}

// Stores every staged value, and leaves the others alone.
pub fn Calibration.set_all(edit self, draft: Draft) {
  for parameter in Parameter.all {
    if draft.value(parameter) is some(value) { @set(parameter, value) }
  }
}
