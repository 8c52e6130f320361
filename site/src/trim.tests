import ./fix { make_maintainable }
import ./samples { Sketch, sound }

test "a trimmed plant needs every valve that it has left on its mains" {
  set_time_limit(120s)
  lean = trim_valves(Design { ..sound, chillers: each(3, 5) })
  for joint in build(lean).valves() {
    if joint.site.arm != :branch { expect not is_maintainable(lean.without_valve(joint.site)) }
  }
}

test "whatever the plant, no valve on its mains is left to spare after trimming" (sketch: Sketch) {
  set_time_limit(120s)
  lean = trim_valves(make_maintainable(sketch.design()).after)
  on_mains = build(lean).valves().filter(joint => joint.site.arm != :branch)
  expect not is_maintainable(lean.without_valve(on_mains[sketch.seed % on_mains.size].site))
}
