import ./cooling { share_cooling }
import ./isolation { isolate, items_inside }
import ./outlook { outage_for }
import ./pipework { build }
import ./samples { Sketch, jobs_in, sound, tagged }

fn supply_during(design: Design, tag: Str) -> Text {
  plant = build(design)
  isolation = isolate(plant, tagged(plant, tag))
  lost = Set.of(items_inside(plant, isolation))
  currents(design, :supply, lost, share_cooling(plant, isolation.lost))
    .map(it => "{it.from.unit.tag()}{if it.is_clockwise { ">" } else { "<" }}{it.to.unit.tag()}")
    .join(" ")
}

test "water takes the long way round a ring that's shut near the chillers" {
  expect supply_during(sound, "SP-CH1") == "B2<B1 B1<CH3 CH3<CH2 CH2<CH1 A1<A2 A2<C1 C1<C2 C2<B2"
}

test "water goes out along each branch as far as the last cooler that's running" {
  expect supply_during(Design { ..sound, layout: :branching }, "CH3")
    == "B1<CH3 CH3<CH2 CH2>CH1 CH1>A1 A1>A2 A2>C1"
}

test "no water moves in or out of anything that's lost" (sketch: Sketch, main: Main) {
  design = sketch.design()
  plant = build(design)
  items = plant.items()
  isolation = isolate(plant, items[sketch.seed % items.size])
  lost = Set.of(items_inside(plant, isolation))
  for current in currents(design, main, lost, share_cooling(plant, isolation.lost)) {
    expect not lost.has(:part(:pipe(current.from)))
    expect not lost.has(:part(:tee(current.from))) and not lost.has(:part(:tee(current.to)))
  }
}

test "no water moves in or out of any of several jobs" (sketch: Sketch, main: Main) {
  design = sketch.at_work()
  plant = build(design)
  jobs = jobs_in(design)
  lost = Set.of(jobs.flat_map(job => items_inside(plant, job.isolation)))
  for current in currents(design, main, lost, outage_for(plant, jobs).flows) {
    expect not lost.has(:part(:pipe(current.from)))
    expect not lost.has(:part(:tee(current.from))) and not lost.has(:part(:tee(current.to)))
  }
}
