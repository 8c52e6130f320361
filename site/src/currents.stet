// Which way the water moves in each pipe. This is only for the drawing, and decides nothing.
import ./cooling { Flow }
import ./design { Design }
import ./names { Item, Main, Tee }
import ./pipework { pipes_along }

// Water is moving in the pipe that runs clockwise between these tees.
pub data Current { from: Tee, to: Tee, is_clockwise: Bool }

pub fn currents(design: Design, main: Main, lost: Set<Item>, flows: [Flow]) -> List<Current> {
  pipes = pipes_along(design, main)

  // Each pipe carries what the tees before it have added, less what they've drawn off.
  var totals = List<Int>(), total = 0
  for (from, _) in pipes {
    total += added_at(from, flows)
    totals.push(total)
  }

  // A ring also has a current that goes all the way round. It's whatever leaves a shut pipe still,
  // or if none is shut, whatever balances the two ways round.
  shut =
    pipes.find_where(((from, _)) => lost.has(:part(:pipe(from))) or lost.has(:part(:tee(from))))
  still = match (design.layout, shut) {
    (:branching, _) => 0
    (:ring, some(index)) => totals[index]
    (:ring, none) => totals.sum() / totals.size
  }

  var moving = List<Current>()
  for index, (from, to) in pipes {
    if totals[index] != still {
      moving.push(Current { from, to, is_clockwise: totals[index] > still })
    }
  }

  moving
}

fn added_at(tee: Tee, flows: [Flow]) -> Int {
  var kw = 0
  for flow in flows {
    machines = [flow.circuit.pump, flow.circuit.chiller, flow.circuit.cooler]
    if machines.any(machine => machine.unit == tee.unit) { kw += flow.kw }
  }

  if tee.end == :outlet { kw } else { -kw }
}
