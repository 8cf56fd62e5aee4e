// A session's draft, and the rule about slips.
//
// A piped script doesn't wait for its errors, so one refused line could leave part of a calibration
// to be applied. A slip is such a line: one that isn't understood, or a `stage` that's out of
// range. The draft remembers it, and `submit` then warns once before it lets the values go.
// Otherwise a slip is only forgotten with its draft, at `discard` or the session's end.
import ./calibration { Calibration, Parameter, parameter_count }

pub type Draft {
  values: [Int?; parameter_count] = [none; parameter_count],  // in the table's order
  pub readonly has_slip: Bool = false,
}
  claim every parameter: Parameter {
    if @values[Int(parameter)] is some(value) { parameter.low <= value <= parameter.high }
  }

pub fn Draft.new() -> Draft {
  claim result.is_empty()

  Draft {}
}

pub fn Draft.value(self, parameter: Parameter) -> Int? { @values[Int(parameter)] }

pub fn Draft.has_values(self) -> Bool {
  claim result == not every parameter: Parameter { @value(parameter) is none }

  Parameter.all.any(parameter => @value(parameter) is not none)
}

// Whether it holds nothing at all, not even a slip.
pub spec fn Draft.is_empty(self) -> Bool { not @has_values() and not @has_slip }

pub fn Draft.note_slip(edit self) { @has_slip = true }

pub type StageAnswer = staged(Parameter, Int) | out_of_range(Parameter)

pub fn Draft.stage(edit self, parameter: Parameter, value: Int) -> StageAnswer {
  if not parameter.allows(value) {
    @note_slip()
    return :out_of_range(parameter)
  }

  @values[Int(parameter)] = value
  :staged(parameter, value)
}

pub type Submission = ready(Draft) | no_values | warned

// Hands the draft over to an `apply` that nothing else stands in the way of, and leaves it empty.
// After a slip it keeps the values instead, and forgets the slip, since the tester is now warned.
pub fn Draft.submit(edit self) -> Submission {
  if not @has_values() { return :no_values }
  if @has_slip {
    @has_slip = false
    return :warned
  }

  :ready(replace(edit self, Draft.new()))
}

// Stores every staged value, and leaves the others alone.
pub fn Draft.store_in(self, edit calibration: Calibration) {
  for parameter in Parameter.all {
    if @value(parameter) is some(value) { calibration.set(parameter, value) }
  }
}
