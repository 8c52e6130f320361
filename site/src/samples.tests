// Plants and names for the other tests to share.
import random
import ./design { Design, HallLoad, Layout, MachineCount }
import ./jobs { Job, has_possible_jobs, job_on }
import ./names { Arm, End, HallIndex, Item, Site, Tee, Unit }
import ./pipework { build }
import ./plant { Plant }

// Two of its three chillers and two of its three pumps carry the 1,800 kW, and it has every valve.
pub const sound = Design {
  layout: :ring,
  chillers: 3,
  chiller_kw: 1000,
  pumps: 3,
  pump_flow: 38,
  hall_loads: [700, 600, 500],
  pattern: :double,
}

// The page's first plant with two valves between tees, which makes it maintainable.
pub const roomy = Design {
  ..sound,
  chiller_kw: 1200,
  pump_flow: 50,
  hall_loads: [700, 600, 500, 400],
}

pub const roomy_link = "ring_3_1200_3_50_700.600.500.400_double__end"

pub const largest = Design { ..sound, chillers: 6, pumps: 6, hall_loads: List.filled(6, 700) }

pub fn site(unit: Unit, end: End, arm: Arm) -> Site { Site { tee: Tee { unit, end }, arm } }

pub fn tagged(plant: Plant, tag: Str) -> Item {
  plant.items().first_where(item => item.tag() == tag) else panic("nothing has that tag")
}

pub fn with_jobs(design: Design, tags: [Str]) -> Design {
  plant = build(design)
  Design { ..design, jobs: tags.map(tag => tagged(plant, tag)) }
}

pub fn jobs_in(design: Design) -> List<Job> {
  plant = build(design)
  design.jobs.map(item => job_on(plant, item))
}

pub type Hundreds = Int where 1 <= it <= 12

// Round sizes often tie. The others come to the kilowatt: a few of them, a few hundred, or as many
// as a hall may have. Tight machines carry the load with less than one unit each to spare or to
// find.
pub type Sizes = round | tiny | uneven | huge | tight

// A design for a test to generate. Its sizes are close enough to compete, and its valves are
// scattered, so that isolations of every size come up.
pub data Sketch {
  layout: Layout,
  chillers: MachineCount,
  chiller_size: Hundreds,
  pumps: MachineCount,
  pump_size: Hundreds,
  last_hall: HallIndex,
  sizes: Sizes,
  seed: u16,
}

// For page tests, which are too slow to run on hundreds. Any twelve in a row have each number of
// chillers, of pumps and of halls, in both layouts.
pub fn Sketch.numbered(number: Size) -> Sketch {
  var rng = random.new(number)
  shape = number / 2
  Sketch {
    layout: Layout.all[number % 2],
    chillers: 1 + shape % 6,
    chiller_size: 4 + rng.below(9),
    pumps: 6 - (shape + 3) % 6,
    pump_size: 4 + rng.below(9),
    last_hall: (shape + 3 * number) % 6,
    sizes: Sizes.all[number % Sizes.all.size],
    seed: u16(rng.below(65_536)),
  }
}

pub fn Sketch.design(self) -> Design {
  var rng = random.new(@seed)
  var design = Design {
    layout: @layout,
    chillers: @chillers,
    chiller_kw: @chiller_size * 100,
    pumps: @pumps,
    pump_flow: @pump_size * 4,
    hall_loads: List.filled_by(@last_hall + 1, _ => HallLoad(100 + 100 * rng.below(5))),
    pattern: :double,
  }

  match @sizes {
    :round => {}
    :tiny => scatter_sizes(edit design, 30, edit rng)
    :uneven => scatter_sizes(edit design, 500, edit rng)
    :huge => scatter_sizes(edit design, 50_000, edit rng)
    :tight => {
      scatter_sizes(edit design, 500, edit rng)
      design.chiller_kw = tight_size(design.load(), @chillers, edit rng)
      design.pump_flow = tight_size(design.load().ceil_div(25), @pumps, edit rng)
    }
  }

  tenths_missing = rng.below(7)
  for joint in build(design).joints {
    if rng.below(10) < tenths_missing { design.set_valve(joint.site, false) }
  }

  design
}

// The sketch's plant, with up to five jobs under way.
pub fn Sketch.at_work(self) -> Design {
  var design = @design(), rng = random.new(@seed)
  items = build(design).items()
  for _ in 0..1 + rng.below(5) {
    design.jobs.push(items[rng.below(items.size)])
    if not has_possible_jobs(design) { _ = design.jobs.pop() }
  }

  design
}

// A plant has up to 264 repairs, which is too many to try on each of hundreds of plants. These are
// spread evenly over its machines, tees, pipes and valves, and the seed varies which they are.
pub fn Sketch.some_items(self, plant: Plant, one_in: Int) -> List<Item> {
  items = plant.items()
  var chosen = List<Item>()
  for index in Int(@seed) % one_in..items.size by one_in { chosen.push(items[index]) }
  chosen
}

fn scatter_sizes(edit design: Design, most_load: Int, edit rng: random.Rng) {
  design.hall_loads = design.hall_loads.map(_ => HallLoad(1 + rng.below(most_load)))
  design.chiller_kw = 1 + rng.below(2 * most_load - 1)
  design.pump_flow = 1 + rng.below(2 * most_load / 25)
}

// The size at which all but one of the machines just carry the load, or just don't.
fn tight_size(load: Int, machines: Int, edit rng: random.Rng) -> Int {
  max(1, load.ceil_div(max(1, machines - 1)) - rng.below(2))
}
