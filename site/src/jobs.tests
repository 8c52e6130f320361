import ./samples { Sketch, roomy, site, with_jobs }

fn in_the_way(before: Design, after: Design) -> Text {
  first_in_the_way(before, after)?.tag() else ""
}

fn with_valve(take design: Design, at: Site, is_fitted: Bool) -> Design {
  design.set_valve(at, is_fitted)
  design
}

test "a change can't remove a job's part or its valves, and the earliest job is named" {
  busy = with_jobs(roomy, ["P1", "CH3", "CH2"])
  expect in_the_way(busy, Design { ..busy, chillers: 1 }) == "CH3"
  expect in_the_way(busy, Design { ..busy, pattern: :bare }) == "P1"
  expect in_the_way(busy, with_valve(busy, site(:chiller(1), :inlet, :branch), false)) == "CH2"
}

test "a valve that's being repaired stays, though its job would close the same ones without it" {
  busy = with_jobs(roomy, ["V-CH1-1"])
  expect in_the_way(busy, with_valve(busy, site(:chiller(0), :inlet, :branch), false)) == "V-CH1-1"
}

test "a pipe that's being repaired can't be led to a new machine, or taken out with the rings" {
  busy = with_jobs(roomy, ["PP-CH3"])
  expect in_the_way(busy, Design { ..busy, chillers: 4 }) == "PP-CH3"
  expect in_the_way(busy, Design { ..busy, layout: :branching }) == "PP-CH3"
}

test "nothing can be added inside a job's valves, though they'd stay the same" {
  busy = with_jobs(Design { ..roomy, pattern: :machines }, ["ST-A1"])
  on_the_ring = site(:chiller(0), :outlet, :after)
  expect in_the_way(busy, with_valve(busy, on_the_ring, true)) == "ST-A1"
}

test "sizes, loads and whatever is outside the jobs' valves can be changed" {
  busy = with_jobs(roomy, ["CH3", "A1", "SP-A2"])
  for after in [
    Design { ..busy, chiller_kw: 1, pump_flow: 1, hall_loads: [9000, 1, 1] },
    Design { ..busy, chillers: 6, pumps: 1, layout: :branching },
    with_valve(busy, site(:chiller(2), :inlet, :after), false),
  ] {
    expect in_the_way(busy, after) == ""
  }
}

test "a change that goes through leaves jobs that can be saved and shared" (
  sketch: Sketch,
  other: Sketch,
) {
  set_time_limit(120s)
  busy = sketch.at_work()
  joints = build(busy).joints
  joint = joints[other.seed % joints.size]
  for after in [
    Design { ..busy, layout: other.layout },
    Design { ..busy, chillers: other.chillers },
    Design { ..busy, pumps: other.pumps },
    Design { ..busy, hall_loads: other.design().hall_loads },
    with_valve(busy, joint.site, not joint.has_valve),
  ] {
    if first_in_the_way(busy, after) is none { expect has_possible_jobs(after) }
  }
}
