// A plant as a network of parts, with a place for a valve wherever two of them meet. A part is
// known by its position in `parts`.
import ./names { Item, Part, Site, Unit }

pub data Joint { site: Site, a: Size, b: Size, has_valve: Bool }

// `inlet` and `outlet` are the machine's tees, and `rating` is the most that it can carry, in kW.
pub data Machine { unit: Unit, part: Size, inlet: Size, outlet: Size, rating: Size }

pub data Hall { load: Size, coolers: List<Machine> }

pub data Plant {
  parts: List<Part>,
  joints: List<Joint>,
  pumps: List<Machine>,
  chillers: List<Machine>,
  halls: List<Hall>,
} where joints.all(joint => joint.a < parts.size and joint.b < parts.size)

pub fn Plant.valves(self) -> List<Joint> { @joints.filter(joint => joint.has_valve) }

pub fn Plant.machines(self) -> List<Machine> {
  @chillers + @pumps + @halls.flat_map(hall => hall.coolers)
}

// Everything that may need repair, which includes the valves themselves.
pub fn Plant.items(self) -> List<Item> {
  claim every part in @parts { result.has(:part(part)) }
  claim every joint in @joints {
    if joint.has_valve { result.has(:valve(joint.site)) }
  }

  @parts.map(part => Item.part(part)) + @valves().map(joint => Item.valve(joint.site))
}
