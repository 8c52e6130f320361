// A design as a short text for a link, such as "ring_3_1200_3_50_700.600_single_V-CH1-5_end".
import ./design { Design, HallLoad, Kilowatts, Layout, LitersPerSecond, MachineCount, Pattern }
import ./names { Site, max_halls }

pub fn write_link(design: Design) -> Text {
  machines = "{design.chillers}_{design.chiller_kw}_{design.pumps}_{design.pump_flow}"
  loads = design.hall_loads.map(load => "{load}").join(".")
  tags = design.exceptions.map(site => site.tag()).join(".")

  // The last word shows that the link hasn't been cut short, which would lose valves unnoticed.
  "{design.layout.name}_{machines}_{loads}_{design.pattern.name}_{tags}_end"
}

pub fn read_link(text: Str) -> Design? {
  words = text.split('_').list()
  [layout, chillers, chiller_kw, pumps, pump_flow, loads, pattern, tags, "end"] =
    words else return none

  var hall_loads = List<HallLoad>(), exceptions = List<Site>()
  for load in loads.split('.') { hall_loads.push(try HallLoad.of(try load.to_int())) }
  if not (1 <= hall_loads.size <= max_halls) { return none }
  for tag in tags.split('.') {
    if not tag.is_empty() { exceptions.push(try Site.from_tag(tag)) }
  }

  Design {
    layout: try Layout.from_name(layout),
    chillers: try MachineCount.of(try chillers.to_int()),
    chiller_kw: try Kilowatts.of(try chiller_kw.to_int()),
    pumps: try MachineCount.of(try pumps.to_int()),
    pump_flow: try LitersPerSecond.of(try pump_flow.to_int()),
    hall_loads,
    pattern: try Pattern.from_name(pattern),
    exceptions,
  }
}
