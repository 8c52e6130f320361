import random
import ./advice { allow_repair }
import ./design { Pattern }
import ./fix { make_maintainable }
import ./pipework { build }
import ./samples { Sketch, largest }
import ./survey { Survey }
import ./wording { describe_remedy }

fn only_adds(before: Design, after: Design) -> Bool {
  kept = Set.of(build(after).items())
  after.hall_loads == before.hall_loads and build(before).items().all(item => kept.has(item))
}

test "there's a remedy for any design, and it takes nothing away" (sketch: Sketch) {
  set_time_limit(120s)
  design = sketch.design()
  items = build(design).items()
  expect only_adds(design, allow_repair(Survey(design), items[sketch.seed % items.size]).after)
  expect only_adds(design, make_maintainable(design).after)
}

// The sketch's plant, in which a new machine or ring would come with the pattern's valves. For half
// of the sketches, some of those were changed by hand before it was taken away.
pub fn with_pattern(sketch: Sketch, pattern: Pattern) -> Design {
  design = sketch.design()
  var rng = random.new(sketch.seed)
  sites = build(largest).joints.map(joint => joint.site)
  exceptions = sites.filter(_ => sketch.seed % 2 == 0 and rng.below(3) == 0)
  var same_plant = Design { ..design, pattern, exceptions }
  for joint in build(design).joints { same_plant.set_valve(joint.site, joint.has_valve) }
  same_plant
}

// The same drawn plant, from which nothing was ever removed.
pub fn with_no_past(design: Design) -> Design {
  var same_plant = Design { ..design, exceptions: [] }
  for joint in build(design).joints { same_plant.set_valve(joint.site, joint.has_valve) }
  same_plant
}

// What the fix makes of a design, and the advice for one of its repairs.
fn remedies(design: Design, seed: Int) -> List<Remedy> {
  items = build(design).items()
  [make_maintainable(design), allow_repair(Survey(design), items[seed % items.size])]
}

test "a remedy adds the same things to the same drawn plant, and names or counts its extra valves" (
  sketch: Sketch,
  pattern: Pattern,
) {
  set_time_limit(240s)
  before = with_pattern(Sketch { ..sketch, seed: sketch.seed / 2 * 2 }, pattern)
  fresh = with_no_past(before)
  wanted = remedies(fresh, sketch.seed)
  for index, remedy in remedies(before, sketch.seed) {
    after = remedy.after
    expect build(after) == build(wanted[index].after)
    words = describe_remedy(remedy)
    expect words == describe_remedy(wanted[index])
    joints = build(after).joints
    expect joints.all(joint => joint.has_valve or not fresh.has_valve(joint.site))
    match joints.filter(joint => joint.has_valve and not fresh.has_valve(joint.site)) {
      [] => expect not words.contains("fit ")
      [only] => expect words.contains("fit {only.site.tag()} ")
      several => expect words.ends_with("fit {several.size} extra valves")
    }

    // What's still missing would come back as it was.
    for site in build(largest).joints.map(joint => joint.site) {
      if joints.any(joint => joint.site == site) { continue }
      expect after.has_valve(site) == before.has_valve(site)
    }
  }
}
