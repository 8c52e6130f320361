// Finds which parts are joined to which.
import ./plant { Joint }

// No joint leads from inside the fence to outside it.
pub spec fn is_sealed(joints: [Joint], fence: SpecSet<Int>) -> Bool {
  every joint in joints { fence.has(joint.a) == fence.has(joint.b) }
}

// There's a way from one part to another just when no sealed fence can be put between them.
pub spec fn are_joined(joints: [Joint], a: Size, b: Size) -> Bool {
  every fence: SpecSet<Int> {
    if is_sealed(joints, fence) { fence.has(a) == fence.has(b) }
  }
}

// Two parts have the same number just when there's a way from one to the other.
pub spec fn is_grouping(joints: [Joint], groups: [Int]) -> Bool {
  every a: Size {
    every b: Size {
      if a < groups.size and b < groups.size {
        (groups[a] == groups[b]) == are_joined(joints, a, b)
      }
    }
  }
}

// Gives each part a number, which it shares with just the parts that these joints lead to.
pub fn group_parts(count: Size, joints: [Joint]) -> List<Int> {
  require every joint in joints { joint.a < count and joint.b < count }
  claim result.size == count
  claim is_grouping(joints, result)

  var groups = List.filled_by(count, part => Int(part))
  for joint in joints {
    (kept, merged) = (groups[joint.a], groups[joint.b])
    for edit group in groups {
      if group == merged { group = kept }
    }
  }

  // Groups are only merged at a joint, so the parts in one have a way between them.
  prove every a in 0..count {
    every b in 0..count {
      if groups[a] == groups[b] { are_joined(joints, a, b) }
    }
  }

  // No joint leads out of a group, so parts in different groups have no way between them.
  prove every joint in joints { groups[joint.a] == groups[joint.b] }
  prove every a in 0..count {
    every b in 0..count {
      if groups[a] != groups[b] { not are_joined(joints, a, b) }
    }
  } by {
    fence_off(joints, groups, a, b)
  }

  groups
}

// A fence round one group is sealed, and has the other groups outside it.
proof fn fence_off(joints: [Joint], groups: [Int], a: Size, b: Size) {
  require a < groups.size and b < groups.size
  require every joint in joints {
    joint.a < groups.size and joint.b < groups.size and groups[joint.a] == groups[joint.b]
  }

  claim if groups[a] != groups[b] { not are_joined(joints, a, b) }

  fence = SpecSet.of(range_list(0, groups.size).filter(part => groups.get(part) == groups[a]))
  prove every part in 0..groups.size { fence.has(part) == (groups[part] == groups[a]) }

  // Both ends of a joint are in one group, so none crosses the fence.
  prove is_sealed(joints, fence)
}
