// A calibration: four values that belong together.

pub table Parameter | label: Str   | low: Int | high: Int | factory: Int | unit: Str {
  idle_speed        | "idle-speed" | 600      | 1_200     | 800          | "rpm"
  rev_limit         | "rev-limit"  | 4_000    | 7_500     | 6_500        | "rpm"
  fuel_trim         | "fuel-trim"  | -25      | 25        | 0            | "percent"
  fan_start         | "fan-start"  | 85       | 115       | 96           | "degrees Celsius"
}

pub fn Parameter.from_label(label: Str) -> Parameter? {
  Parameter.all.first_where(parameter => parameter.label == label)
}

pub fn Parameter.allows(self, value: Int) -> Bool { @low <= value <= @high }

pub const parameter_count = Parameter.all.size

// A value for each parameter, in the table's order.
pub type Calibration { values: [Int; parameter_count] }
  claim every parameter: Parameter { parameter.low <= @values[Int(parameter)] <= parameter.high }

pub fn Calibration.factory() -> Calibration {
  var values = [0; parameter_count]
  for parameter in Parameter.all { values[Int(parameter)] = parameter.factory }
  Calibration { values }
}

pub fn Calibration.value(self, parameter: Parameter) -> Int {
  claim parameter.low <= result <= parameter.high

  @values[Int(parameter)]
}

pub fn Calibration.set(edit self, parameter: Parameter, value: Int) {
  proved require parameter.low <= value <= parameter.high

  @values[Int(parameter)] = value
}
