import ./design { Design }
import ./isolation { isolate }
import ./pipework { build }
import ./samples { Sketch, sound, tagged }

pub fn by_hall(plant: Plant, flows: [Flow]) -> List<Int> {
  List.filled_by(plant.halls.size, hall => received(flows, hall))
}

// The kW that each hall gets when these parts are lost.
pub fn shares(plant: Plant, lost: [Bool]) -> List<Int> {
  by_hall(plant, share_cooling(plant, lost))
}

fn during_repair(design: Design, tag: Str) -> List<Int> {
  plant = build(design)
  shares(plant, isolate(plant, tagged(plant, tag)).lost)
}

test "a spare takes over, and without one the last halls go short" {
  expect during_repair(sound, "CH1") == [700, 600, 500]
  expect during_repair(Design { ..sound, chillers: 2 }, "CH1") == [700, 300, 0]
  expect during_repair(Design { ..sound, pumps: 2 }, "P2") == [700, 250, 0]
}

test "water goes the other way round a ring, but a branch is cut off" {
  branching = Design { ..sound, layout: :branching }
  expect during_repair(sound, "SP-A2") == [700, 600, 500]
  expect during_repair(branching, "SP-A2") == [700, 600, 0]
  expect during_repair(branching, "SP-CH1") == [0, 600, 0]
}

test "a hall gets nothing if its water can't return" {
  expect during_repair(Design { ..sound, layout: :branching }, "RP-A2") == [700, 600, 0]
}

test "each side of a cut main has only its own chillers" {
  // CH1 is left with halls A and C, while CH2 and CH3 have only B.
  expect during_repair(Design { ..sound, layout: :branching }, "SP-CH2") == [700, 600, 300]
}

test "a chiller whose tee is lost can't run, though it's outside the valves" {
  expect during_repair(Design { ..sound, pattern: :single }, "V-CH2-6") == [700, 300, 0]
}

// A model that knows nothing of groups or circuits. It pushes water from part to part, and can take
// back an earlier choice of pump or chiller to make room. It never takes back a choice of cooler.
type Model { room: List<Map<Int, Int>> }

fn Model.new(plant: Plant, lost: [Bool]) -> Model {
  var model = Model { room: List.filled(plant.parts.size, Map<Int, Int>()) }
  for joint in plant.joints {
    if joint.site.arm == :branch or lost[joint.a] or lost[joint.b] { continue }
    model.room[joint.a][joint.b] = 1_000_000
    model.room[joint.b][joint.a] = 1_000_000
  }

  for machine in plant.pumps + plant.chillers {
    if is_whole(machine, lost) { model.room[machine.inlet][machine.outlet] = machine.rating }
  }

  model
}

fn is_whole(machine: Machine, lost: [Bool]) -> Bool {
  not (lost[machine.part] or lost[machine.inlet] or lost[machine.outlet])
}

fn Model.push(edit self, from: Int, to: Int, most: Int, edit seen: Set<Int>) -> Int {
  if from == to { return most }
  seen.add(from)
  for next, room in copy @room[from] {
    if room == 0 or seen.has(next) { continue }
    pushed = @push(next, to, min(most, room), edit seen)
    if pushed == 0 { continue }
    @room[from][next] = room - pushed
    @room[next].get_or_insert(from, 0) += pushed
    return pushed
  }

  0
}

fn Model.serve(edit self, load: Int, coolers: [Machine]) -> Int {
  var served = 0
  for cooler in coolers {
    while served < load {
      var seen = Set<Int>()
      pushed = @push(cooler.outlet, cooler.inlet, load - served, edit seen)
      if pushed == 0 { break }
      served += pushed
    }
  }

  served
}

// What's lost in each of a sample of the plant's repairs.
fn some_losses(sketch: Sketch, plant: Plant) -> List<List<Bool>> {
  sketch.some_items(plant, one_in: 9).map(item => isolate(plant, item).lost)
}

test "each hall gets as much as a flow model can find for it" (sketch: Sketch) {
  set_time_limit(120s)
  plant = build(sketch.design())
  for lost in some_losses(sketch, plant) {
    var model = Model(plant, lost), expected = List<Int>()
    for hall in plant.halls {
      expected.push(model.serve(hall.load, hall.coolers.filter(it => is_whole(it, lost))))
    }

    expect shares(plant, lost) == expected
  }
}

fn are_same_or_apart(a: Set<Machine>, b: Set<Machine>) -> Bool {
  a == b or not a.any(machine => b.has(machine))
}

// This is why one repair calls for no choice of pools. Any of a hall's pumps can feed any of its
// chillers, and two halls share all of those pumps or chillers, or none. So it can't matter which
// it takes.
test "each hall draws on one pool of pumps and one of chillers" (sketch: Sketch) {
  set_time_limit(120s)
  plant = build(sketch.design())
  for lost in some_losses(sketch, plant) {
    circuits = intact_circuits(plant, lost)
    var pools = List<Set<Machine>>()
    for hall in 0..plant.halls.size {
      own = circuits.filter(it => it.hall == hall)
      (pumps, chillers) = (Set.of(own.map(it => it.pump)), Set.of(own.map(it => it.chiller)))
      expect Set.of(own.map(it => (it.pump, it.chiller))).size == pumps.size * chillers.size
      pools.extend([pumps, chillers])
    }

    expect pools.all(a => pools.all(b => are_same_or_apart(a, b)))
  }
}

pub fn fill_in_order(plant: Plant, lost: [Bool]) -> List<Flow> {
  fill(plant, intact_circuits(plant, lost).map(circuit => Turn { circuit }))
}

test "during one repair, the machines are simply filled in order" (sketch: Sketch) {
  set_time_limit(120s)
  plant = build(sketch.design())
  for lost in some_losses(sketch, plant) {
    expect share_cooling(plant, lost) == fill_in_order(plant, lost)
  }
}
