// Plants and names for the other tests to share.
import random
import ./design { Design, HallLoad, Layout, MachineCount }
import ./names { Arm, End, HallIndex, Item, Site, Tee, Unit }
import ./pipework { build }
import ./plant { Plant }

// Two of its three chillers and two of its three pumps carry the 1,800 kW, and it has every valve.
pub const sound = Design {
  layout: :ring,
  chillers: 3,
  chiller_kw: 1000,
  pumps: 3,
  pump_flow: 38,
  hall_loads: [700, 600, 500],
  pattern: :double,
}

pub const largest = Design { ..sound, chillers: 6, pumps: 6, hall_loads: List.filled(6, 700) }

pub fn site(unit: Unit, end: End, arm: Arm) -> Site { Site { tee: Tee { unit, end }, arm } }

pub fn tagged(plant: Plant, tag: Str) -> Item {
  plant.items().first_where(item => item.tag() == tag) else panic("nothing has that tag")
}

pub type Hundreds = Int where 1 <= it <= 12

// A design for a test to generate. Its sizes are close enough to compete, and its valves are
// scattered, so that isolations of every size come up.
pub data Sketch {
  layout: Layout,
  chillers: MachineCount,
  chiller_size: Hundreds,
  pumps: MachineCount,
  pump_size: Hundreds,
  last_hall: HallIndex,
  seed: u16,
}

pub fn Sketch.design(self) -> Design {
  var rng = random.new(@seed)
  var design = Design {
    layout: @layout,
    chillers: @chillers,
    chiller_kw: @chiller_size * 100,
    pumps: @pumps,
    pump_flow: @pump_size * 4,
    hall_loads: List.filled_by(@last_hall + 1, _ => HallLoad(100 + 100 * rng.below(5))),
    pattern: :double,
  }

  tenths_missing = rng.below(7)
  for joint in build(design).joints {
    if rng.below(10) < tenths_missing { design.set_valve(joint.site, false) }
  }

  design
}
