import random
import ./names { hall_letter }
import ./pipework { build }
import ./samples { Sketch, largest, roomy, site, sound }

test "the machines that are needed are rounded up, unless they carry the load exactly" {
  expect Design { ..sound, chiller_kw: 900 }.chillers_needed() == 2
  expect Design { ..sound, chiller_kw: 899 }.chillers_needed() == 3
  expect Design { ..sound, pump_flow: 36 }.pumps_needed() == 2
  expect Design { ..sound, pump_flow: 35 }.pumps_needed() == 3
}

test "choosing a pattern forgets the valves that were set by hand" {
  var design = copy sound
  inlet = site(:pump(0), :inlet, :branch)
  design.set_valve(inlet, false)
  expect not design.has_valve(inlet)
  design.set_pattern(:machines)
  expect design.has_valve(inlet)
  expect not design.has_valve(site(:pump(0), :inlet, :after))
}

test "removing a hall forgets the valves of one that the minus button took, but not a pump's" {
  (inlet, on_the_main) = (site(:cooler(3, 0), :inlet, :branch), site(:cooler(3, 0), :inlet, :after))
  at_a_pump = site(:pump(5), :inlet, :branch)
  var design = Design { ..roomy, exceptions: [inlet, on_the_main, at_a_pump] }
  design.set_hall_count(3)
  design.remove_hall(0)
  expect design == Design { ..roomy, hall_loads: [600, 500], exceptions: [at_a_pump] }
}

// The model has a row for each hall, which says whether each of these valves is fitted.
fn valves_by_hall(design: Design, numbers: [Int]) -> List<List<Bool>> {
  List.filled_by(max_halls, hall => {
    tags = ["1", "2"].flat_map(cooler => numbers.map(it => "V-{hall_letter(hall)}{cooler}-{it}"))
    tags.map(tag => design.has_valve(Site.from_tag(tag) else panic("that's a valve's tag")))
  })
}

test "removing a hall takes out its row of coolers' valves, and the last row of the mains'" (
  sketch: Sketch,
  pattern: Pattern,
) {
  var before = Design { ..sketch.design(), pattern }, rng = random.new(sketch.seed)
  count = before.hall_loads.size
  if count == 1 { return }

  // A link may name a site twice, or one that its plant hasn't got.
  joints = build(largest).joints
  for _ in 0..30 { before.exceptions.push(joints[rng.below(joints.size)].site) }
  removed = rng.below(count)
  var after = copy before
  after.remove_hall(removed)

  expect after.hall_loads == before.hall_loads[..removed] + before.hall_loads[removed + 1..]
  expect Design { ..after, hall_loads: before.hall_loads, exceptions: before.exceptions } == before
  kinds: List<(List<Int>, Int)> = [([1, 2], removed), ([3, 4, 5, 6], count - 1)]
  for (numbers, lost_row) in kinds {
    var rows = valves_by_hall(before, numbers)
    rows.truncate(count)
    _ = rows.remove(lost_row)
    usual = valves_by_hall(Design { ..before, exceptions: [] }, numbers)
    expect valves_by_hall(after, numbers) == rows + usual[count - 1..]
  }

  for joint in joints {
    if joint.site.tee.unit is :cooler(_, _) { continue }
    expect after.has_valve(joint.site) == before.has_valve(joint.site)
  }
}
