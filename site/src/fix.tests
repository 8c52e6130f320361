import ./samples { largest }
import ./wording { describe_remedy }

test "the smallest plant can be made to carry the largest load" {
  tiny = Design {
    ..largest,
    chillers: 1,
    chiller_kw: 1,
    pumps: 1,
    pump_flow: 1,
    hall_loads: List.filled(6, 50_000),
  }

  expect describe_remedy(make_maintainable(tiny))
    == "add 5 chillers, use 60,000 kW chillers, add 5 pumps and use 2,400 L/s pumps"
}
