import ./design { Layout }
import ./samples { sound }

fn order(main: Main) -> Text { tees_along(sound, main).map(tee => tee.unit.tag()).join(" ") }

test "each main passes its machines clockwise" {
  expect order(:pumped) == "P3 P2 P1 CH1 CH2 CH3"
  expect order(:supply) == "B2 B1 CH3 CH2 CH1 A1 A2 C1 C2"
  expect order(:returning) == "B2 B1 P3 P2 P1 A1 A2 C1 C2"
}

test "a branching plant lacks one pipe of each ring" {
  // Each of the 12 machines has two tees, two pipes and six joints.
  ring = build(sound)
  expect (ring.parts.size, ring.joints.size) == (60, 72)
  branching = build(Design { ..sound, layout: :branching })
  expect (branching.parts.size, branching.joints.size) == (57, 66)
}

test "the machines have the sizes that were chosen" {
  plant = build(sound)
  expect plant.chillers.map(it => it.rating) == [1000, 1000, 1000]
  expect plant.pumps.map(it => it.rating) == [950, 950, 950]
  expect plant.halls[1].coolers.map(it => it.rating) == [600, 600]
}

test "no two things share a tag, in a plant of any shape" {
  design = Design {
    ..sound,
    layout: each(Layout.ring, Layout.branching),
    chillers: each(1..=6),
    pumps: each(1..=6),
    hall_loads: List.filled(each(1..=6), 100),
  }

  tags = build(design).items().map(item => item.tag())
  expect Set.of(tags).size == tags.size
}
