// Finds the nearest valves that shut off a part, and all that's lost inside them.
import ./groups { are_joined, group_parts }
import ./names { Item }
import ./plant { Joint, Plant }

// `lost` says for each of the plant's parts whether it's inside the `closed` valves.
pub data Isolation { lost: List<Bool>, closed: List<Joint> }

pub fn Isolation.nothing(plant: Plant) -> Isolation {
  claim result.lost.size == plant.parts.size and not result.lost.has(true)
  claim result.closed.is_empty()

  Isolation { lost: List.filled(plant.parts.size, false), closed: [] }
}

// The parts that have to be dry before work on an item can start. A valve can't isolate itself, so
// it needs the parts on both of its sides.
pub spec fn must_be_dry(plant: Plant, item: Item, position: Int) -> Bool {
  match item {
    :part(part) => plant.parts.get(position) == some(part)
    :valve(site) => any joint in plant.joints {
      joint.site == site and (position == joint.a or position == joint.b)
    }
  }
}

fn parts_to_drain(plant: Plant, item: Item) -> List<Size> {
  claim every position in result { position < plant.parts.size }
  claim every position in 0..plant.parts.size {
    result.has(position) == must_be_dry(plant, item, position)
  }

  var found = List<Size>()
  match item {
    :part(wanted) => for position, part in plant.parts {
      if part == wanted { found.push(position) }
    }
    :valve(site) => for joint in plant.joints {
      if joint.site == site { found.extend([joint.a, joint.b]) }
    }
  }

  found
}

pub fn open_joints(plant: Plant) -> List<Joint> {
  claim every joint: Joint {
    result.has(joint) == (plant.joints.has(joint) and not joint.has_valve)
  }

  plant.joints.filter(joint => not joint.has_valve)
}

pub spec fn isolates(plant: Plant, item: Item, isolation: Isolation) -> Bool {
  lost = isolation.lost

  lost.size == plant.parts.size
    and (every part in 0..lost.size {
      if must_be_dry(plant, item, part) { lost[part] }
    })
    // Water can't get in, since every way in has a valve that's closed.
    and (every joint in plant.joints {
      if lost[joint.a] != lost[joint.b] { joint.has_valve and isolation.closed.has(joint) }
    })
    // No other valve is closed.
    and (every joint in isolation.closed {
      plant.joints.has(joint) and lost[joint.a] != lost[joint.b]
    })
    // They're the nearest, since all that's lost can be reached without passing any valve.
    and (every part in 0..lost.size {
      if lost[part] {
        any start in 0..lost.size {
          must_be_dry(plant, item, start) and are_joined(open_joints(plant), start, part)
        }
      }
    })
}

pub fn isolate(plant: Plant, item: Item) -> Isolation {
  claim isolates(plant, item, result)

  // Nobody is told to hold the water back with the very valve that they're taking out.
  claim every joint in result.closed { item != :valve(joint.site) }

  // Each valve to close is really fitted, and is named once.
  claim every joint in result.closed {
    joint.has_valve and result.closed.count(other => other.site == joint.site) == 1
  }

  groups = group_parts(plant.parts.size, open_joints(plant))
  drained = parts_to_drain(plant, item)
  lost = groups.map(group => drained.any(part => groups[part] == group))
  closed = plant.joints.filter(joint => lost[joint.a] != lost[joint.b])
  Isolation { lost, closed }
}

// The parts that are lost, and the valves that have those on both sides.
pub fn items_inside(plant: Plant, isolation: Isolation) -> List<Item> {
  require isolation.lost.size == plant.parts.size
  claim every position, part in plant.parts {
    if isolation.lost[position] { result.has(:part(part)) }
  }

  claim every joint in plant.joints {
    if joint.has_valve and isolation.lost[joint.a] and isolation.lost[joint.b] {
      result.has(:valve(joint.site))
    }
  }

  claim every item in result {
    match item {
      :part(listed) => any position, part in plant.parts {
        part == listed and isolation.lost[position]
      }
      :valve(site) => any joint in plant.joints {
        joint.site == site
          and joint.has_valve
          and isolation.lost[joint.a]
          and isolation.lost[joint.b]
      }
    }
  }

  var inside = List<Item>()
  for position, part in plant.parts {
    if isolation.lost[position] { inside.push(:part(part)) }
  }

  for joint in plant.valves() {
    if isolation.lost[joint.a] and isolation.lost[joint.b] { inside.push(:valve(joint.site)) }
  }

  inside
}
