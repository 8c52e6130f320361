import ./cooling { by_hall }
import ./design { Design }
import ./examples { first_design }
import ./isolation { isolate }
import ./jobs { has_possible_jobs }
import ./pipework { build }
import ./review { plan_repair, review_plant }
import ./samples { Sketch, jobs_in, roomy, tagged, with_jobs }

// Describes a repair as "its answer; what the halls get; the jobs that it waits for".
fn prospect(design: Design, started: [Str], tag: Str) -> Text {
  (plant, jobs) = (build(design), jobs_in(with_jobs(design, started)))
  repair = plan_repair(plant, tagged(plant, tag))
  Outlook { now, outage } = judge(plant, jobs, repair)
  kw = by_hall(plant, outage.flows).map(it => "{it}")
  awaited = if now == :wait { waits_for(plant, jobs, repair) } else { [] }
  "{now.label}; {kw.join(" ")}; {awaited.map(item => item.tag()).join(" ")}"
}

// How many repairs are Yes, Wait, No and Under way.
fn tally(design: Design) -> List<Int> {
  (plant, jobs) = (build(design), jobs_in(design))
  answers = review_plant(plant).repairs.map(repair => judge(plant, jobs, repair).now)
  Now.all.map(now => Int(answers.count(answer => answer == now)))
}

test "with a chiller out, whatever would stop another has to wait" {
  expect tally(with_jobs(roomy, ["CH1"])) == [133, 20, 0, 1]
  expect tally(with_jobs(first_design, ["CH1"])) == [91, 18, 16, 1]
  expect tally(with_jobs(roomy, ["P1", "CH1"])) == [112, 40, 0, 2]
  expect prospect(roomy, ["CH1"], "P1") == "Yes; 700 600 500 400; "
  expect prospect(roomy, ["CH1"], "CH2") == "Wait; 700 500 0 0; CH1"
}

test "a clash has to wait, whichever of the two is the valve" {
  expect prospect(roomy, ["CH1"], "V-CH1-1") == "Wait; 700 600 500 400; CH1"
  expect prospect(roomy, ["V-CH1-1"], "CH1") == "Wait; 700 600 500 400; V-CH1-1"
}

test "a repair waits for each job that alone is in its way, in their order" {
  expect prospect(Design { ..roomy, chillers: 4 }, ["CH2", "P1", "CH1"], "CH3")
    == "Wait; 700 500 0 0; CH2 CH1"
  expect prospect(roomy, ["CH2", "PT-CH2"], "CH1") == "Wait; 700 500 0 0; "
}

test "two cuts in a ring can cut off a hall, or leave two pieces that work" {
  expect prospect(roomy, ["SP-A2"], "SP-C2") == "Wait; 700 600 0 400; SP-A2"
  expect prospect(roomy, ["PP-P2", "PP-CH2", "SP-CH2"], "SP-C2") == "Yes; 700 600 500 400; "
}

test "with no jobs, each repair has the answer and the flows that it has alone" (sketch: Sketch) {
  set_time_limit(120s)
  plant = build(sketch.design())
  items = plant.items()
  repair = plan_repair(plant, items[sketch.seed % items.size])
  outage = Outage { lost: repair.isolation.lost, flows: repair.flows }
  expect judge(plant, [], repair)
    == Outlook { now: if repair.is_safe { :yes } else { :no }, outage }
}

// The design could have these jobs, and they'd leave every hall its load.
fn is_harmless(design: Design) -> Bool {
  plant = build(design)
  var lost = List.filled(plant.parts.size, false)
  for item in design.jobs {
    for part, is_lost in isolate(plant, item).lost {
      if is_lost { lost[part] = true }
    }
  }

  has_possible_jobs(design)
    and share_cooling(plant, lost).sum(flow => Int(flow.kw)) == design.load()
}

test "each answer is borne out by starting the repair" (sketch: Sketch, is_roomy: Bool) {
  set_time_limit(120s)
  drawn = sketch.at_work()
  design = if is_roomy { Design { ..drawn, chiller_kw: 99_999, pump_flow: 9_999 } } else { drawn }
  (plant, jobs) = (build(design), jobs_in(design))
  for item in sketch.some_items(plant, one_in: 19) {
    repair = plan_repair(plant, item)
    now = judge(plant, jobs, repair).now
    expect (now == :under_way) == design.jobs.has(item)
    if now == :under_way { continue }
    expect (now == :yes) == is_harmless(Design { ..design, jobs: design.jobs + [item] })
    expect (now == :no) == not is_harmless(Design { ..design, jobs: [item] })
    if now != :wait { continue }
    expect waits_for(plant, jobs, repair) == design.jobs.filter(gone => is_harmless(Design {
      ..design,
      jobs: design.jobs.filter(it => it != gone) + [item],
    }))
  }
}
