// Finds which parts are joined to which.
import ./plant { Joint }

// No joint leads from inside the fence to outside it.
pub spec fn is_sealed(joints: [Joint], fence: Set<Size>) -> Bool {
  every joint in joints { fence.has(joint.a) == fence.has(joint.b) }
}

// There's a way from one part to another just when no sealed fence can be put between them.
pub spec fn are_joined(joints: [Joint], a: Size, b: Size) -> Bool {
  every fence: Set<Size> {
    if is_sealed(joints, fence) { fence.has(a) == fence.has(b) }
  }
}

// Gives each part a number, which it shares with just the parts that these joints lead to.
pub fn group_parts(count: Size, joints: [Joint]) -> List<Int> {
  require every joint in joints { joint.a < count and joint.b < count }
  claim result.size == count
  claim every joint in joints { result[joint.a] == result[joint.b] }
  claim every a in 0..count {
    every b in 0..count {
      if result[a] == result[b] { are_joined(joints, a, b) }
    }
  }

  var groups = List.filled_by(count, part => Int(part))
  for joint in joints {
    (kept, merged) = (groups[joint.a], groups[joint.b])
    for edit group in groups {
      if group == merged { group = kept }
    }
  }

  groups
}
