// A plant as a network of parts, with a place for a valve wherever two of them meet. A part is
// known by its position in `parts`.
import ./names { Item, Part, Site, Unit }

pub data Joint { site: Site, a: Size, b: Size, has_valve: Bool }

// `inlet` and `outlet` are the machine's tees, and `rating` is the most that it can carry, in kW.
pub data Machine { unit: Unit, part: Size, inlet: Size, outlet: Size, rating: Size }

pub data Hall { load: Size, coolers: List<Machine> }

// Every joint is between two of its parts, and has a site to itself.
pub data Plant {
  parts: List<Part>,
  joints: List<Joint>,
  pumps: List<Machine>,
  chillers: List<Machine>,
  halls: List<Hall>,
}
  where joints.all(joint => joint.a < parts.size and joint.b < parts.size)
    and joints.all(joint => joints.count(other => other.site == joint.site) == 1)

pub fn Plant.valves(self) -> List<Joint> {
  claim every joint: Joint {
    result.has(joint) == (@joints.has(joint) and joint.has_valve)
  }

  // The drawing has a symbol for each of these, so none is drawn twice.
  claim every joint in result { result.count(other => other.site == joint.site) == 1 }

  @joints.filter(joint => joint.has_valve)
}

pub fn Plant.machines(self) -> List<Machine> {
  claim every machine: Machine {
    is_cooler = any hall in @halls { hall.coolers.has(machine) }
    result.has(machine) == (@pumps.has(machine) or @chillers.has(machine) or is_cooler)
  }

  @chillers + @pumps + @halls.flat_map(hall => hall.coolers)
}

// Everything that may need repair, which includes the valves themselves.
pub fn Plant.items(self) -> List<Item> {
  claim every part in @parts { result.has(:part(part)) }
  claim every joint in @valves() { result.count(item => item == :valve(joint.site)) == 1 }
  claim every item in result {
    match item {
      :part(part) => @parts.has(part)
      :valve(site) => any joint in @valves() { joint.site == site }
    }
  }

  @parts.map(part => Item.part(part)) + @valves().map(joint => Item.valve(joint.site))
}
