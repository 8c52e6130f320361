// Works out how much cooling each hall still gets when some parts are lost.
import ./groups { are_joined, group_parts, is_grouping }
import ./plant { Joint, Machine, Plant }
import ./pools { best_turns }

// One way for water to go round the plant. `hall` is the position of the cooler's hall.
pub data Circuit { pump: Machine, chiller: Machine, cooler: Machine, hall: Size }

pub data Flow { circuit: Circuit, kw: Size }

pub fn Circuit.passes(self, machine: Machine) -> Bool {
  @pump == machine or @chiller == machine or @cooler == machine
}

pub spec fn total_through(flows: [Flow], machine: Machine) -> Int {
  flows.sum(flow => {
    Circuit { pump, chiller, cooler, .. } = flow.circuit
    if machine == pump or machine == chiller or machine == cooler { Int(flow.kw) } else { 0 }
  })
}

pub spec fn total_to(flows: [Flow], hall: Int) -> Int {
  flows.sum(flow => if flow.circuit.hall == hall { Int(flow.kw) } else { 0 })
}

pub fn carried(flows: [Flow], machine: Machine) -> Int {
  claim result == total_through(flows, machine)

  var total = 0
  for flow in flows {
    if flow.circuit.passes(machine) { total += flow.kw }
  }

  total
}

pub fn received(flows: [Flow], hall: Int) -> Int {
  claim result == total_to(flows, hall)

  var total = 0
  for flow in flows {
    if flow.circuit.hall == hall { total += flow.kw }
  }

  total
}

fn survives(lost: [Bool], part: Size) -> Bool { lost.get(part) == false }

// A machine is no use without both of its tees.
pub fn can_run(machine: Machine, lost: [Bool]) -> Bool {
  claim result == every part in [machine.inlet, machine.part, machine.outlet] {
    part < lost.size and not lost[part]
  }

  survives(lost, machine.part) and survives(lost, machine.inlet) and survives(lost, machine.outlet)
}

// The joints along the mains that water can still pass.
pub fn live_mains(plant: Plant, lost: [Bool]) -> List<Joint> {
  claim every joint: Joint {
    is_on_a_main = plant.joints.has(joint) and joint.site.arm is :before | :after
    is_wet = every part in [joint.a, joint.b] { part < lost.size and not lost[part] }
    result.has(joint) == (is_on_a_main and is_wet)
  }

  plant.joints.filter(
    joint => joint.site.arm != :branch and survives(lost, joint.a) and survives(lost, joint.b)
  )
}

pub spec fn is_intact(plant: Plant, lost: [Bool], circuit: Circuit) -> Bool {
  Circuit { pump, chiller, cooler, hall } = circuit
  mains = live_mains(plant, lost)

  plant.pumps.has(pump)
    and plant.chillers.has(chiller)
    and hall < plant.halls.size
    and plant.halls[hall].coolers.has(cooler)
    and can_run(pump, lost)
    and can_run(chiller, lost)
    and can_run(cooler, lost)
    and are_joined(mains, pump.outlet, chiller.inlet)
    and are_joined(mains, chiller.outlet, cooler.inlet)
    and are_joined(mains, cooler.outlet, pump.inlet)
}

spec fn is_in_hall_order(circuits: [Circuit]) -> Bool {
  every later in 0..circuits.size {
    every earlier in 0..later { circuits[earlier].hall <= circuits[later].hall }
  }
}

// The circuits that touch nothing that's lost, with the first hall's first.
pub fn intact_circuits(plant: Plant, lost: [Bool]) -> List<Circuit> {
  claim every circuit in result { is_intact(plant, lost, circuit) }
  claim every circuit: Circuit {
    if is_intact(plant, lost, circuit) { result.has(circuit) }
  }

  claim is_in_hall_order(result)

  groups = group_parts(plant.parts.size, live_mains(plant, lost))
  var circuits = List<Circuit>()
  for hall in 0..plant.halls.size {
    invariant every it: Circuit {
      if is_intact(plant, lost, it) and it.hall < hall { circuits.has(it) }
    }

    coolers = plant.halls[hall].coolers
    for done, cooler in coolers {
      invariant every it: Circuit {
        is_done = it.hall < hall or (it.hall == hall and coolers[..done].has(it.cooler))
        if is_intact(plant, lost, it) and is_done { circuits.has(it) }
      }

      if can_run(cooler, lost) {
        circuits.append(circuits_to(plant, lost, groups, hall, cooler))
      }
    }
  }

  circuits
}

fn circuits_to(
  plant: Plant,
  lost: [Bool],
  groups: [Int],
  hall: Size,
  cooler: Machine,
) -> List<Circuit> {
  proved require is_grouping(live_mains(plant, lost), groups)
  proved require hall < plant.halls.size
    and plant.halls[hall].coolers.has(cooler)
    and can_run(cooler, lost)
  claim every it in result { it.hall == hall and is_intact(plant, lost, it) }
  claim every it: Circuit {
    if it.hall == hall and it.cooler == cooler and is_intact(plant, lost, it) { result.has(it) }
  }

  var circuits = List<Circuit>()
  for chiller in plant.chillers {
    if not can_run(chiller, lost) or not feeds(groups, chiller, cooler) { continue }
    for pump in plant.pumps {
      if can_run(pump, lost) and feeds(groups, cooler, pump) and feeds(groups, pump, chiller) {
        circuits.push(Circuit { pump, chiller, cooler, hall })
      }
    }
  }

  circuits
}

fn feeds(groups: [Int], from: Machine, to: Machine) -> Bool {
  groups[from.outlet] == groups[to.inlet]
}

// The plant could really run like this: each flow has a whole circuit, and nothing is overloaded.
pub spec fn is_workable(plant: Plant, lost: [Bool], flows: [Flow]) -> Bool {
  (every flow in flows { is_intact(plant, lost, flow.circuit) })
    and (every machine: Machine { total_through(flows, machine) <= machine.rating })
}

// The circuit's hall has its load, or one of its machines is used up by that hall and earlier ones.
pub spec fn is_full(plant: Plant, flows: [Flow], circuit: Circuit) -> Bool {
  ahead = flows.filter(flow => flow.circuit.hall <= circuit.hall)

  total_to(flows, circuit.hall) >= (plant.halls.get(circuit.hall)?.load else 0)
    or total_through(ahead, circuit.pump) >= circuit.pump.rating
    or total_through(ahead, circuit.chiller) >= circuit.chiller.rating
    or total_through(ahead, circuit.cooler) >= circuit.cooler.rating
}

// No hall gets more than its load, and none is left short while a whole circuit to it has room, or
// would have if it weren't for a later hall.
pub spec fn is_shared_in_turn(plant: Plant, lost: [Bool], flows: [Flow]) -> Bool {
  (every index, hall in plant.halls { total_to(flows, index) <= hall.load })
    and (every circuit: Circuit {
      if is_intact(plant, lost, circuit) { is_full(plant, flows, circuit) }
    })
}

// How much more a circuit could usefully carry.
fn room_on(plant: Plant, flows: [Flow], circuit: Circuit) -> Int {
  require circuit.hall < plant.halls.size

  wanted = plant.halls[circuit.hall].load - received(flows, circuit.hall)
  in_plant = min(unused(flows, circuit.pump), unused(flows, circuit.chiller))
  min(wanted, min(in_plant, unused(flows, circuit.cooler)))
}

fn unused(flows: [Flow], machine: Machine) -> Int { machine.rating - carried(flows, machine) }

// A circuit's chance to bring its hall's cooling up to this many kW, or with none, to its load.
pub data Turn { circuit: Circuit, up_to: Int? = none }

// Fills each circuit in turn. So the last machines stand by when there's plenty, and the last halls
// go short when there isn't.
fn fill(plant: Plant, turns: [Turn]) -> List<Flow> {
  require every turn in turns { turn.circuit.hall < plant.halls.size }
  proved require is_in_hall_order(turns.map(turn => turn.circuit))
  claim every flow in result {
    any turn in turns { turn.circuit == flow.circuit }
  }

  claim every machine: Machine { total_through(result, machine) <= machine.rating }
  claim every index, hall in plant.halls { total_to(result, index) <= hall.load }

  // No hall is left short while a circuit to it has room.
  claim every turn in turns {
    if turn.up_to is none { is_full(plant, result, turn.circuit) }
  }

  var flows = List<Flow>()
  for done, turn in turns {
    invariant every flow in flows {
      any taken in turns[..done] { taken.circuit == flow.circuit }
    }

    // No machine is ever overloaded.
    invariant every machine: Machine { total_through(flows, machine) <= machine.rating }

    // No hall ever has more than it needs.
    invariant every index, hall in plant.halls { total_to(flows, index) <= hall.load }
    invariant every taken in turns[..done] {
      if taken.up_to is none { is_full(plant, flows, taken.circuit) }
    }

    circuit = turn.circuit
    var kw = room_on(plant, flows, circuit)
    if turn.up_to is some(most) { kw = min(kw, most - received(flows, circuit.hall)) }
    if kw > 0 { flows.push(Flow { circuit, kw }) }
  }

  flows
}

pub fn share_cooling(plant: Plant, lost: [Bool]) -> List<Flow> {
  claim is_workable(plant, lost, result)
  claim is_shared_in_turn(plant, lost, result)

  circuits = intact_circuits(plant, lost)
  plain = circuits.map(circuit => Turn { circuit })
  flows = fill(plant, plain)
  if circuits.all(it => received(flows, it.hall) == plant.halls[it.hall].load) { return flows }

  // An earlier hall may have taken machines that a later one needs, when it could have had others.
  chosen = best_turns(plant, circuits, group_parts(plant.parts.size, live_mains(plant, lost)))
  if chosen.is_empty() { return flows }
  fill(plant, (chosen + plain).sorted_by(turn => turn.circuit.hall))
}
