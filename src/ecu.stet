// The simulated engine control unit, which all testers share.
import ./memory { Memory, Parameter }

pub type Request = read(Parameter)

pub type Reply = value(Parameter, Int)

pub type Ecu { memory: Memory }

pub fn Ecu.new() -> Ecu { Ecu { memory: Memory.new() } }

pub fn Ecu.handle(edit self, request: Request) -> Reply {
  match request {
    :read(parameter) => :value(parameter, @memory.value(parameter))
  }
}
