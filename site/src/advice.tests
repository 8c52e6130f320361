import ./design { Pattern }
import ./remedy { with_no_past, with_pattern }
import ./samples { Sketch, sound, tagged }
import ./wording { describe_remedy }

fn advice(design: Design, tag: Str) -> Text {
  describe_remedy(allow_repair(Survey(design), tagged(build(design), tag)))
}

test "the advice for a repair names only what that repair needs" {
  poor = Design { ..sound, layout: :branching, chillers: 2, pumps: 2, pattern: :single }
  expect advice(poor, "CH1") == "add 1 chiller"
  expect advice(poor, "P1") == "add 1 pump"
  expect advice(poor, "ST-C1") == "close the mains into rings"
  expect advice(poor, "V-C1-4")
    == "close the mains into rings and fit V-C2-3 (Supply valve west of C2)"
  expect advice(poor, "A1") == "change nothing"
}

// The tags of the schedule's lines that say Yes. Something that has gone isn't among them.
fn possible_tags(design: Design) -> List<Text> {
  Survey(design).entries.filter(entry => entry.is_safe).map(entry => entry.tag)
}

// A design, the tags of the repairs that its advice has to allow, and the design that's advised.
data Advised { before: Design, wanted: List<Text>, after: Design }

fn advise(sketch: Sketch, pattern: Pattern) -> Advised? {
  before = with_pattern(sketch, pattern)
  survey = Survey(before)
  blocked = survey.review.blocked
  if blocked.is_empty() { return none }
  picked = blocked[sketch.seed % blocked.size].item
  wanted = possible_tags(before) + [picked.tag()]
  Advised { wanted, after: allow_repair(survey, picked).after, before }
}

fn Advised.blocked_in(self, design: Design) -> List<Text> {
  possible = possible_tags(design)
  @wanted.filter(tag => not possible.has(tag))
}

test "advice allows its repair, and blocks none that was possible" (
  sketch: Sketch,
  pattern: Pattern,
) {
  set_time_limit(120s)
  advised = advise(sketch, pattern) else return
  expect advised.blocked_in(advised.after) == []
}

test "nothing that the advice adds can be taken back" (sketch: Sketch, pattern: Pattern) {
  set_time_limit(120s)
  advised = advise(sketch, pattern) else return
  Advised { before, after, .. } = advised
  var trials = [
    Design { ..after, layout: before.layout },
    Design { ..after, chillers: max(before.chillers, after.chillers - 1) },
    Design { ..after, chiller_kw: max(before.chiller_kw, after.chiller_kw - 1) },
    Design { ..after, pumps: max(before.pumps, after.pumps - 1) },
    Design { ..after, pump_flow: max(before.pump_flow, after.pump_flow - 1) },
  ].filter(trial => trial != after)
  fresh = with_no_past(before)
  for joint in build(after).valves() {
    if not fresh.has_valve(joint.site) { trials.push(after.without_valve(joint.site)) }
  }

  expect trials.filter(trial => advised.blocked_in(trial).is_empty()) == []
}

test "advice turns to rings, then machines, then larger ones, only when nothing cheaper would do" (
  sketch: Sketch,
  pattern: Pattern,
) {
  set_time_limit(120s)
  advised = advise(sketch, pattern) else return
  Advised { before, after, .. } = advised
  valved = Design { ..after, pattern: :double, exceptions: [] }
  ringed = Design { ..valved, layout: :ring }
  var cheaper = List<Design>()
  if after.layout != before.layout { cheaper.push(Design { ..valved, layout: before.layout }) }
  if after.chillers > before.chillers {
    cheaper.push(Design { ..ringed, chillers: after.chillers - 1 })
  }

  if after.pumps > before.pumps { cheaper.push(Design { ..ringed, pumps: after.pumps - 1 }) }
  if after.chiller_kw > before.chiller_kw {
    cheaper.push(Design { ..ringed, chillers: 6, chiller_kw: after.chiller_kw - 1 })
  }

  if after.pump_flow > before.pump_flow {
    cheaper.push(Design { ..ringed, pumps: 6, pump_flow: after.pump_flow - 1 })
  }

  expect cheaper.filter(trial => advised.blocked_in(trial).is_empty()) == []
}

test "a new chiller gets a valve of its own, where that does the job of those on the mains" {
  sketch = Sketch {
    layout: :ring,
    chillers: 4,
    chiller_size: 1,
    pumps: 4,
    pump_size: 1,
    last_hall: 2,
    sizes: :uneven,
    seed: 27,
  }

  design = with_pattern(sketch, :bare)
  better = allow_repair(Survey(design), tagged(build(design), "V-CH4-5")).after
  added = build(better).valves().filter(joint => not design.has_valve(joint.site))
  expect better.chillers == 5
  expect added.map(joint => joint.site.tag()) == ["V-CH5-2", "V-CH5-6"]
}
