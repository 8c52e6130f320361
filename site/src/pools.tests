import random
import ./cooling { intact_circuits, received, share_cooling }
import ./design { Design, HallLoad, kw_per_liter }
import ./names { End, Item, Main, Part }
import ./pipework { build, pipes_along }
import ./samples { roomy }

fn shares(plant: Plant, lost: [Bool]) -> List<Int> {
  flows = share_cooling(plant, lost)
  List.filled_by(plant.halls.size, hall => received(flows, hall))
}

fn without(design: Design, tags: [Str]) -> List<Int> {
  plant = build(design)
  shares(plant, plant.parts.map(part => tags.has(Item.part(part).tag())))
}

test "a hall leaves the machines that a later one needs, if it can have others" {
  expect without(roomy, ["PP-P2", "PP-CH2", "SP-CH2", "SP-C2"]) == [700, 600, 500, 400]
}

test "a hall with a cooler on each piece draws on both" {
  // A1 has only CH1 and P1. A2 has the others, along with the rest of the halls.
  cuts = ["PP-P2", "PP-CH1", "SP-CH2", "SP-A1", "RP-P2", "RP-A1"]
  expect without(Design { ..roomy, hall_loads: [1500, 1000, 1000, 1000] }, cuts)
    == [1500, 1000, 1000, 100]
}

// The model deals in lots of this many kW, so the plants' sizes are all a few of those.
const lot = kw_per_liter

// A model that knows nothing of pools. It gives each hall one lot at a time for as long as it can,
// and keeps every way that the machines could be loaded by then.
fn by_trying_everything(plant: Plant, lost: [Bool]) -> List<Int> {
  circuits = intact_circuits(plant, lost)
  machines = plant.pumps + plant.chillers
  var ways = Set.of([machines.map(machine => Int(machine.rating))]), given = List<Int>()
  for index, hall in plant.halls {
    pairs = Set.of(
      circuits
        .filter(it => it.hall == index)
        .map(it => [it.pump, it.chiller].filter_map(machine => machines.find(machine)))
    )

    var kw = 0
    while kw < hall.load {
      var next = Set<List<Int>>()
      for room in ways {
        for pair in pairs {
          if pair.any(at => room[at] < lot) { continue }
          var less = copy room
          for at in pair { less[at] -= lot }
          next.add(less)
        }
      }

      if next.is_empty() { break }
      ways = next
      kw += lot
    }

    given.push(kw)
  }

  given
}

// Most mains are cut once at each of their two kinds of machine, which leaves two pieces that work.
fn draw_cuts(design: Design, edit rng: random.Rng) -> List<Part> {
  var cuts = List<Part>()
  for main in Main.all {
    pipes = pipes_along(design, main).filter(((from, to)) => from.end == to.end)
    for end in [End.inlet, End.outlet] {
      choices = pipes.filter(((from, _)) => from.end == end)
      if choices.is_empty() or rng.below(8) == 0 { continue }
      cuts.push(:pipe(choices[rng.below(choices.size)].0))
    }
  }

  cuts
}

// Draws a plant whose machines and halls have up to this many lots, and the parts that it has lost.
fn draw_cut_plant(seed: u32, machines: Int, lots: Int) -> (Plant, List<Bool>) {
  var rng = random.new(seed)
  design = Design {
    layout: if rng.below(6) == 0 { :branching } else { :ring },
    chillers: 2 + rng.below(machines - 1),
    chiller_kw: lot * (1 + rng.below(lots)),
    pumps: 2 + rng.below(machines - 1),
    pump_flow: 1 + rng.below(lots),
    hall_loads: List.filled_by(1 + rng.below(6), _ => HallLoad(lot * (1 + rng.below(lots)))),
    pattern: :double,
  }

  (plant, cuts) = (build(design), draw_cuts(design, edit rng))
  lost = plant.parts.map(part => cuts.has(part) or rng.below(100) == 0)
  (plant, lost)
}

test "each hall gets the most that any sharing could give it, after those before it" (seed: u32) {
  set_time_limit(120s)
  (plant, lost) = if seed % 2 == 0 {
    draw_cut_plant(seed, 4, 2)
  } else {
    draw_cut_plant(seed, 3, 4)
  }

  expect shares(plant, lost) == by_trying_everything(plant, lost)
}

// The model is too slow for these, but a hall's share can't depend on those after it.
test "in a plant of any size, no hall gives way to a later one" (seed: u32) {
  set_time_limit(120s)
  (plant, lost) = draw_cut_plant(seed, 6, 2000)
  given = shares(plant, lost)
  for count in 1..plant.halls.size {
    expect shares(Plant { ..plant, halls: plant.halls[..count] }, lost) == given[..count]
  }
}
