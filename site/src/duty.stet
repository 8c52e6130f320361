// What each machine is doing.
import ./cooling { Circuit, Flow, carried }
import ./plant { Machine }

// A machine that's cut off is outside the closed valves, but no water can go round through it.
pub type Duty = isolated | cut_off | standby | running(percent: Int)

pub fn duty_of(machine: Machine, lost: [Bool], circuits: [Circuit], flows: [Flow]) -> Duty {
  if lost[machine.part] { return :isolated }
  if not circuits.any(circuit => circuit.passes(machine)) { return :cut_off }
  kw = carried(flows, machine)
  if kw == 0 { :standby } else { :running((kw * 100).ceil_div(machine.rating)) }
}

pub fn Duty.label(self) -> Text {
  match self {
    :isolated => "isolated"
    :cut_off => "cut off"
    :standby => "standby"
    :running(percent) => "{percent}%"
  }
}
