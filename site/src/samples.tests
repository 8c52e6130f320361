// Plants and names for the other tests to share.
import ./design { Design }
import ./names { Arm, End, Item, Site, Tee, Unit }
import ./plant { Plant }

// Two of its three chillers and two of its three pumps carry the 1,800 kW, and it has every valve.
pub const sound = Design {
  layout: :ring,
  chillers: 3,
  chiller_kw: 1000,
  pumps: 3,
  pump_flow: 38,
  hall_loads: [700, 600, 500],
  pattern: :double,
}

pub fn site(unit: Unit, end: End, arm: Arm) -> Site { Site { tee: Tee { unit, end }, arm } }

pub fn tagged(plant: Plant, tag: Str) -> Item {
  plant.items().first_where(item => item.tag() == tag) else panic("nothing has that tag")
}
