import ./design { Design }
import ./pipework { build }
import ./samples { Sketch, site, sound }

fn blocked_tags(design: Design) -> List<Text> {
  review_plant(build(design)).blocked.map(repair => repair.item.tag()).sorted()
}

test "the spares have to cover the load to the last kilowatt" {
  expect blocked_tags(Design { ..sound, chiller_kw: 900, pump_flow: 36 }).is_empty()
  expect blocked_tags(Design { ..sound, chiller_kw: 899 }).has("CH3")
  expect blocked_tags(Design { ..sound, pump_flow: 35 }).has("P3")
}

test "one blocked repair is enough to make a plant unmaintainable" {
  var design = copy sound
  design.set_valve(site(:chiller(0), :outlet, :before), false)
  expect blocked_tags(design) == ["V-CH2-6"]
  expect not review_plant(build(design)).is_maintainable()
}

test "with one valve between tees, those between a machine and its spare can't be repaired" {
  expect blocked_tags(Design { ..sound, pattern: :single }).join(" ")
    == "V-A1-4 V-A1-6 V-B2-4 V-B2-6 V-C1-4 V-C1-6 V-CH1-4 V-CH2-4 V-CH2-6 V-CH3-6 "
      + "V-P2-4 V-P2-6 V-P3-4 V-P3-6"
}

test "with no valves, nothing can be repaired" {
  expect blocked_tags(Design { ..sound, pattern: :bare }).size == 60
}

test "a ring with every valve is maintainable just when it has both spares" (sketch: Sketch) {
  set_time_limit(120s)
  design = Design { ..sketch.design(), layout: :ring, exceptions: [] }
  has_spares = design.chillers > design.chillers_needed() and design.pumps > design.pumps_needed()
  expect review_plant(build(design)).is_maintainable() == has_spares
}
