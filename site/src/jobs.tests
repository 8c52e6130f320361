import ./samples { Sketch, roomy, site, with_jobs }

fn in_the_way(before: Design, after: Design) -> Text {
  first_in_the_way(before, after)?.tag() else ""
}

fn with_valve(take design: Design, at: Site, is_fitted: Bool) -> Design {
  design.set_valve(at, is_fitted)
  design
}

test "a change can't remove a job's part or its valves, and the earliest job is named" {
  busy = with_jobs(roomy, ["P1", "CH3", "CH2"])
  expect in_the_way(busy, Design { ..busy, chillers: 1 }) == "CH3"
  expect in_the_way(busy, Design { ..busy, pattern: :bare }) == "P1"
  expect in_the_way(busy, with_valve(busy, site(:chiller(1), :inlet, :branch), false)) == "CH2"
}

test "a valve that's being repaired stays, though its job would close the same ones without it" {
  busy = with_jobs(roomy, ["V-CH1-1"])
  expect in_the_way(busy, with_valve(busy, site(:chiller(0), :inlet, :branch), false)) == "V-CH1-1"
}

test "a pipe that's being repaired can't be led to a new machine, or taken out with the rings" {
  busy = with_jobs(roomy, ["PP-CH3"])
  expect in_the_way(busy, Design { ..busy, chillers: 4 }) == "PP-CH3"
  expect in_the_way(busy, Design { ..busy, layout: :branching }) == "PP-CH3"
}

test "nothing can be added inside a job's valves, though they'd stay the same" {
  busy = with_jobs(Design { ..roomy, pattern: :machines }, ["ST-A1"])
  on_the_ring = site(:chiller(0), :outlet, :after)
  expect in_the_way(busy, with_valve(busy, on_the_ring, true)) == "ST-A1"
}

test "sizes, loads and whatever is outside the jobs' valves can be changed" {
  busy = with_jobs(roomy, ["CH3", "A1", "SP-A2"])
  for after in [
    Design { ..busy, chiller_kw: 1, pump_flow: 1, hall_loads: [9000, 1, 1] },
    Design { ..busy, chillers: 6, pumps: 1, layout: :branching },
    with_valve(busy, site(:chiller(2), :inlet, :after), false),
  ] {
    expect in_the_way(busy, after) == ""
  }
}

test "a change that goes through leaves jobs that can be saved and shared" (
  sketch: Sketch,
  other: Sketch,
) {
  set_time_limit(120s)
  busy = sketch.at_work()
  joints = build(busy).joints
  joint = joints[other.seed % joints.size]
  for after in [
    Design { ..busy, layout: other.layout },
    Design { ..busy, chillers: other.chillers },
    Design { ..busy, pumps: other.pumps },
    Design { ..busy, hall_loads: other.design().hall_loads },
    with_valve(busy, joint.site, not joint.has_valve),
  ] {
    if first_in_the_way(busy, after) is none { expect has_possible_jobs(after) }
  }
}

fn in_the_way_of_removing(hall: HallIndex, before: Design) -> Text {
  var after = copy before
  after.remove_hall(hall)
  first_in_the_way(before, after, removed_hall: hall)?.tag() else ""
}

test "a hall can't be removed from under a job, though other coolers would take over its tags" {
  for tag in ["B1", "V-B2-2", "ST-B1", "C2", "V-C1-1", "RT-C1", "V-C1-3", "D1", "SP-D1"] {
    expect in_the_way_of_removing(1, with_jobs(roomy, ["CH1", tag])) == tag
  }

  expect in_the_way_of_removing(1, with_jobs(roomy, ["SP-D1", "B1"])) == "SP-D1"
  expect in_the_way_of_removing(1, with_jobs(roomy, ["B1", "SP-D1"])) == "B1"
}

test "a hall can be removed past jobs on earlier halls, and on pipes that stay where they are" {
  busy = with_jobs(roomy, ["CH1", "A2", "ST-A2", "SP-B2", "RP-C1"])
  expect in_the_way_of_removing(1, busy) == ""
}

// A job's part, its valves and what's inside them. Each cooler, with its inlet and outlet valves,
// has its hall's name from `halls` beside its tag, so that another hall's can't pass for it.
fn work_of(item: Item, design: Design, halls: [Str]) -> List<Text> {
  plant = build(design)
  if not plant.items().has(item) { return [] }
  isolation = isolate(plant, item)
  shut = isolation.closed.map(joint => "shut {named(:valve(joint.site), halls)}")
  (shut + items_inside(plant, isolation).map(inside => named(inside, halls))).sorted()
}

fn named(item: Item, halls: [Str]) -> Text {
  unit = match item {
    :part(:machine(machine)) => machine
    :valve(at) if at.arm == :branch => at.tee.unit
    else => return item.tag()
  }

  if unit is :cooler(hall, _) { "{item.tag()} of {halls[hall]}" } else { item.tag() }
}

test "a hall is removed just when every job keeps the very same things, under the same tags" (
  sketch: Sketch,
) {
  set_time_limit(120s)
  before = sketch.at_work()
  if before.hall_loads.size == 1 { return }
  halls: List<Str> = ["ash", "birch", "cedar", "deal", "elm", "fir"]
  for hall in 0..before.hall_loads.size {
    var after = copy before
    after.remove_hall(hall)
    left = halls.filter(name => name != halls[hall])
    harmed =
      before.jobs.first_where(job => work_of(job, before, halls) != work_of(job, after, left))
    expect first_in_the_way(before, after, removed_hall: hall) == harmed
    if harmed is none { expect has_possible_jobs(after) }
  }
}
