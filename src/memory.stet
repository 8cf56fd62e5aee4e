// What the control unit stores.

pub table Parameter | label: Str   | low: Int | high: Int | factory: Int | unit: Str {
  idle_speed        | "idle-speed" | 600      | 1_200     | 800          | "rpm"
  rev_limit         | "rev-limit"  | 4_000    | 7_500     | 6_500        | "rpm"
  fuel_trim         | "fuel-trim"  | -25      | 25        | 0            | "percent"
  fan_start         | "fan-start"  | 85       | 115       | 96           | "degrees Celsius"
}

pub fn Parameter.from_label(label: Str) -> Parameter? {
  Parameter.all.first_where(parameter => parameter.label == label)
}

// `changed` has the calibration values that replace the factory's.
pub type Memory { changed: Map<Parameter, Int> = Map() }

pub fn Memory.new() -> Memory { Memory {} }

pub fn Memory.value(self, parameter: Parameter) -> Int {
  @changed.get(parameter) else parameter.factory
}
