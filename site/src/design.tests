import ./samples { site, sound }

test "the machines that are needed are rounded up, unless they carry the load exactly" {
  expect Design { ..sound, chiller_kw: 900 }.chillers_needed() == 2
  expect Design { ..sound, chiller_kw: 899 }.chillers_needed() == 3
  expect Design { ..sound, pump_flow: 36 }.pumps_needed() == 2
  expect Design { ..sound, pump_flow: 35 }.pumps_needed() == 3
}

test "choosing a pattern forgets the valves that were set by hand" {
  var design = copy sound
  inlet = site(:pump(0), :inlet, :branch)
  design.set_valve(inlet, false)
  expect not design.has_valve(inlet)
  design.set_pattern(:machines)
  expect design.has_valve(inlet)
  expect not design.has_valve(site(:pump(0), :inlet, :after))
}
