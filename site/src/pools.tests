import random
import ./cooling { by_hall, fill_in_order, intact_circuits, shares }
import ./design { Design, HallLoad, kw_per_liter }
import ./names { End, Item, Main, Part }
import ./pipework { build, pipes_along }
import ./samples { roomy }

fn without(design: Design, tags: [Str]) -> List<Int> {
  plant = build(design)
  shares(plant, plant.parts.map(part => tags.has(Item.part(part).tag())))
}

test "a hall leaves the machines that a later one needs, if it can have others" {
  expect without(roomy, ["PP-P2", "PP-CH2", "SP-CH2", "SP-C2"]) == [700, 600, 500, 400]
}

test "a hall with a cooler on each piece draws on both" {
  // A1 has only CH1 and P1. A2 has the others, along with the rest of the halls.
  cuts = ["PP-P2", "PP-CH1", "SP-CH2", "SP-A1", "RP-P2", "RP-A1"]
  expect without(Design { ..roomy, hall_loads: [1500, 1000, 1000, 1000] }, cuts)
    == [1500, 1000, 1000, 100]
}

// The model deals in lots of this many kW, so the plants' sizes are all a few of those.
const lot = kw_per_liter

// A model that knows nothing of pools. It gives each hall one lot at a time for as long as it can,
// and keeps every way that the machines could be loaded by then.
fn by_trying_everything(plant: Plant, lost: [Bool]) -> List<Int> {
  circuits = intact_circuits(plant, lost)
  machines = plant.pumps + plant.chillers
  var ways = Set.of([machines.map(machine => Int(machine.rating))]), given = List<Int>()
  for index, hall in plant.halls {
    pairs = Set.of(
      circuits
        .filter(it => it.hall == index)
        .map(it => [it.pump, it.chiller].filter_map(machine => machines.find(machine)))
    )

    var kw = 0
    while kw < hall.load {
      var next = Set<List<Int>>()
      for room in ways {
        for pair in pairs {
          if pair.any(at => room[at] < lot) { continue }
          var less = copy room
          for at in pair { less[at] -= lot }
          next.add(less)
        }
      }

      if next.is_empty() { break }
      ways = next
      kw += lot
    }

    given.push(kw)
  }

  given
}

// A main that's cut among each of its two kinds of machine is left with two pieces that work. The
// halls on those only compete if another main joins them, so one is usually left whole.
fn draw_cuts(design: Design, edit rng: random.Rng) -> List<Part> {
  whole = [Main.supply, :supply, :returning, :returning, :pumped].get(rng.below(6))
  var cuts = List<Part>()
  for main in Main.all.filter(main => main != whole) {
    for end in End.all {
      pipes = pipes_along(design, main).filter(((from, to)) => from.end == end and to.end == end)
      cuts.push(:pipe(pipes[rng.below(pipes.size)].0))
    }
  }

  cuts
}

// Draws a plant whose machines and halls have up to this many lots, and the parts that it has lost.
fn draw_cut_plant(seed: u32, machines: Int, lots: Int) -> (Plant, List<Bool>) {
  var rng = random.new(seed)
  design = Design {
    layout: if rng.below(3) == 0 { :branching } else { :ring },
    chillers: machines - rng.below(2),
    chiller_kw: lot * (1 + rng.below(lots)),
    pumps: machines - rng.below(2),
    pump_flow: 1 + rng.below(lots),
    hall_loads: List.filled_by(2 + rng.below(5), _ => HallLoad(lot * (1 + rng.below(lots)))),
    pattern: :double,
  }

  (plant, cuts) = (build(design), draw_cuts(design, edit rng))
  lost = plant.parts.map(part => cuts.has(part) or rng.below(300) == 0)
  (plant, lost)
}

// Few plants call for a choice, so this takes many, and counts those where filling in order fails.
test "each hall gets the most that any sharing could give it, after those before it" {
  set_time_limit(120s)
  (machines, lots) = each((4, 2), (4, 3), (6, 1))
  var hard_ones = 0
  for seed in 0..6000 {
    (plant, lost) = draw_cut_plant(u32(seed), machines, lots)
    best = by_trying_everything(plant, lost)
    expect (seed, shares(plant, lost)) == (seed, best)
    if by_hall(plant, fill_in_order(plant, lost)) != best { hard_ones += 1 }
  }

  expect hard_ones >= 20
}

// The model is too slow for these, but a hall's share can't depend on those after it.
test "in a plant of any size, no hall gives way to a later one" (seed: u32) {
  set_time_limit(120s)
  (plant, lost) = draw_cut_plant(seed, 6, 2000)
  given = shares(plant, lost)
  for count in 1..plant.halls.size {
    expect shares(Plant { ..plant, halls: plant.halls[..count] }, lost) == given[..count]
  }
}
