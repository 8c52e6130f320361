import random
import ./design { Pattern }
import ./samples { Sketch, largest, sound, tagged }
import ./wording { describe_remedy }

fn advice(design: Design, tag: Str) -> Text {
  describe_remedy(design, allow_repair(Survey(design), tagged(build(design), tag)))
}

test "the advice for a repair names only what that repair needs" {
  poor = Design { ..sound, layout: :branching, chillers: 2, pumps: 2, pattern: :single }
  expect advice(poor, "CH1") == "add 1 chiller"
  expect advice(poor, "P1") == "add 1 pump"
  expect advice(poor, "ST-C1") == "close the mains into rings"
  expect advice(poor, "V-C1-4")
    == "close the mains into rings and fit V-C2-3 (Supply valve west of C2)"
  expect advice(poor, "A1") == "change nothing"
}

test "the smallest plant can be made to carry the largest load" {
  tiny = Design {
    ..largest,
    chillers: 1,
    chiller_kw: 1,
    pumps: 1,
    pump_flow: 1,
    hall_loads: List.filled(6, 50_000),
  }

  expect describe_remedy(tiny, make_maintainable(tiny))
    == "add 5 chillers, use 60,000 kW chillers, add 5 pumps and use 2,400 L/s pumps"
}

fn only_adds(before: Design, after: Design) -> Bool {
  kept = Set.of(build(after).items())
  after.hall_loads == before.hall_loads and build(before).items().all(item => kept.has(item))
}

test "there's a remedy for any design, and it takes nothing away" (sketch: Sketch) {
  set_time_limit(120s)
  design = sketch.design()
  items = build(design).items()
  expect only_adds(design, allow_repair(Survey(design), items[sketch.seed % items.size]))
  expect only_adds(design, make_maintainable(design))
}

// The tags of the schedule's lines that say Yes. Something that has gone isn't among them.
fn possible_tags(design: Design) -> List<Text> {
  Survey(design).entries.filter(entry => entry.is_safe).map(entry => entry.tag)
}

// The sketch's plant, in which a new machine or ring would come with the pattern's valves. For half
// of the sketches, some of those were changed by hand before it was taken away.
fn with_pattern(sketch: Sketch, pattern: Pattern) -> Design {
  design = sketch.design()
  var rng = random.new(sketch.seed)
  sites = build(largest).joints.map(joint => joint.site)
  exceptions = sites.filter(_ => sketch.seed % 2 == 0 and rng.below(3) == 0)
  var same_plant = Design { ..design, pattern, exceptions }
  for joint in build(design).joints { same_plant.set_valve(joint.site, joint.has_valve) }
  same_plant
}

// The same drawn plant, from which nothing was ever removed.
fn with_no_past(design: Design) -> Design {
  var same_plant = Design { ..design, exceptions: [] }
  for joint in build(design).joints { same_plant.set_valve(joint.site, joint.has_valve) }
  same_plant
}

// What the fix makes of a design, and the advice for one of its repairs.
fn remedies(design: Design, seed: Int) -> List<Design> {
  items = build(design).items()
  [make_maintainable(design), allow_repair(Survey(design), items[seed % items.size])]
}

test "a remedy adds the same things to the same drawn plant, and names or counts its extra valves" (
  sketch: Sketch,
  pattern: Pattern,
) {
  set_time_limit(240s)
  before = with_pattern(Sketch { ..sketch, seed: sketch.seed / 2 * 2 }, pattern)
  fresh = with_no_past(before)
  wanted = remedies(fresh, sketch.seed)
  for index, after in remedies(before, sketch.seed) {
    expect build(after) == build(wanted[index])
    words = describe_remedy(before, after)
    expect words == describe_remedy(fresh, wanted[index])
    joints = build(after).joints
    expect joints.all(joint => joint.has_valve or not fresh.has_valve(joint.site))
    match joints.filter(joint => joint.has_valve and not fresh.has_valve(joint.site)) {
      [] => expect not words.contains("fit ")
      [only] => expect words.contains("fit {only.site.tag()} ")
      several => expect words.ends_with("fit {several.size} extra valves")
    }

    // What's still missing would come back as it was.
    for site in build(largest).joints.map(joint => joint.site) {
      if joints.any(joint => joint.site == site) { continue }
      expect after.has_valve(site) == before.has_valve(site)
    }
  }
}

// A design, the tags of the repairs that its advice has to allow, and the design that's advised.
data Advised { before: Design, wanted: List<Text>, after: Design }

fn advise(sketch: Sketch, pattern: Pattern) -> Advised? {
  before = with_pattern(sketch, pattern)
  survey = Survey(before)
  blocked = survey.review.blocked
  if blocked.is_empty() { return none }
  picked = blocked[sketch.seed % blocked.size].item
  wanted = possible_tags(before) + [picked.tag()]
  Advised { wanted, after: allow_repair(survey, picked), before }
}

fn Advised.blocked_in(self, design: Design) -> List<Text> {
  possible = possible_tags(design)
  @wanted.filter(tag => not possible.has(tag))
}

test "advice allows its repair, and blocks none that was possible" (
  sketch: Sketch,
  pattern: Pattern,
) {
  set_time_limit(120s)
  advised = advise(sketch, pattern) else return
  expect advised.blocked_in(advised.after) == []
}

test "nothing that the advice adds can be taken back" (sketch: Sketch, pattern: Pattern) {
  set_time_limit(120s)
  advised = advise(sketch, pattern) else return
  Advised { before, after, .. } = advised
  var trials = [
    Design { ..after, layout: before.layout },
    Design { ..after, chillers: max(before.chillers, after.chillers - 1) },
    Design { ..after, chiller_kw: max(before.chiller_kw, after.chiller_kw - 1) },
    Design { ..after, pumps: max(before.pumps, after.pumps - 1) },
    Design { ..after, pump_flow: max(before.pump_flow, after.pump_flow - 1) },
  ].filter(trial => trial != after)
  fresh = with_no_past(before)
  for joint in build(after).valves() {
    if not fresh.has_valve(joint.site) { trials.push(after.without_valve(joint.site)) }
  }

  expect trials.filter(trial => advised.blocked_in(trial).is_empty()) == []
}

test "advice turns to rings, then machines, then larger ones, only when nothing cheaper would do" (
  sketch: Sketch,
  pattern: Pattern,
) {
  set_time_limit(120s)
  advised = advise(sketch, pattern) else return
  Advised { before, after, .. } = advised
  valved = Design { ..after, pattern: :double, exceptions: [] }
  ringed = Design { ..valved, layout: :ring }
  var cheaper = List<Design>()
  if after.layout != before.layout { cheaper.push(Design { ..valved, layout: before.layout }) }
  if after.chillers > before.chillers {
    cheaper.push(Design { ..ringed, chillers: after.chillers - 1 })
  }

  if after.pumps > before.pumps { cheaper.push(Design { ..ringed, pumps: after.pumps - 1 }) }
  if after.chiller_kw > before.chiller_kw {
    cheaper.push(Design { ..ringed, chillers: 6, chiller_kw: after.chiller_kw - 1 })
  }

  if after.pump_flow > before.pump_flow {
    cheaper.push(Design { ..ringed, pumps: 6, pump_flow: after.pump_flow - 1 })
  }

  expect cheaper.filter(trial => advised.blocked_in(trial).is_empty()) == []
}

test "a new chiller gets a valve of its own, where that does the job of those on the mains" {
  sketch = Sketch {
    layout: :ring,
    chillers: 4,
    chiller_size: 1,
    pumps: 4,
    pump_size: 1,
    last_hall: 2,
    sizes: :uneven,
    seed: 27,
  }

  design = with_pattern(sketch, :bare)
  better = allow_repair(Survey(design), tagged(build(design), "V-CH4-5"))
  added = build(better).valves().filter(joint => not design.has_valve(joint.site))
  expect better.chillers == 5
  expect added.map(joint => joint.site.tag()) == ["V-CH5-2", "V-CH5-6"]
}
