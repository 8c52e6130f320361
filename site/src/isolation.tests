import ./design { Design }
import ./pipework { build }
import ./samples { site, sound, tagged }

// Describes an isolation as "the valves to close: the parts that are lost".
fn shut_off(design: Design, tag: Str) -> Text {
  plant = build(design)
  isolation = isolate(plant, tagged(plant, tag))
  var lost = List<Text>()
  for position, part in plant.parts {
    if isolation.lost[position] { lost.push(Item.part(part).tag()) }
  }

  closed = isolation.closed.map(joint => joint.site.tag())
  "{closed.sorted().join(" ")}: {lost.sorted().join(" ")}"
}

test "a part with valves of its own is lost alone" {
  expect shut_off(sound, "CH2") == "V-CH2-1 V-CH2-2: CH2"
  expect shut_off(sound, "ST-CH2") == "V-CH2-2 V-CH2-5 V-CH2-6: ST-CH2"
  expect shut_off(sound, "SP-CH1") == "V-A1-3 V-CH1-6: SP-CH1"
}

test "a valve is isolated by the valves beyond it, on both sides" {
  expect shut_off(sound, "V-CH2-2") == "V-CH2-1 V-CH2-5 V-CH2-6: CH2 ST-CH2"
}

test "a single valve between two tees takes both of them with it" {
  expect shut_off(Design { ..sound, pattern: :single }, "V-CH2-6")
    == "V-CH1-2 V-CH1-6 V-CH2-2 V-CH3-6: SP-CH2 SP-CH3 ST-CH1 ST-CH2"
}

test "a missing valve lets the loss spread to the next ones" {
  var design = copy sound
  design.set_valve(site(:pump(0), :inlet, :branch), false)
  expect shut_off(design, "P1") == "V-P1-2 V-P1-3 V-P1-4: P1 RT-P1"
}

test "a lone valve on a ring shuts nothing off, so the whole plant is lost" {
  var design = Design { ..sound, pattern: :bare }
  design.set_valve(site(:chiller(0), :outlet, :after), true)
  plant = build(design)
  isolation = isolate(plant, tagged(plant, "CH1"))
  expect isolation.closed.is_empty() and not isolation.lost.has(false)
}
