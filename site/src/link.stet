// A design as a short text for a link, such as "ring_3_1200_3_50_700.600_single_V-CH1-5_end".
// If it has jobs, their tags come before the last word, as in "…_V-CH1-5_P1.CH1_end".
import ./design { Design, HallLoad, Kilowatts, Layout, LitersPerSecond, MachineCount, Pattern }
import ./jobs { has_possible_jobs }
import ./names { Site, max_halls }
import ./pipework { build }

const design_words = 8

pub fn write_link(design: Design) -> Text {
  machines = "{design.chillers}_{design.chiller_kw}_{design.pumps}_{design.pump_flow}"
  loads = design.hall_loads.map(load => "{load}").join(".")
  tags = design.exceptions.map(site => site.tag()).join(".")
  jobs = if design.jobs.is_empty() { "" } else { design.jobs.map(job => job.tag()).join(".") + "_" }

  // The last word shows that the link hasn't been cut short, which would lose valves unnoticed.
  "{design.layout.name}_{machines}_{loads}_{design.pattern.name}_{tags}_{jobs}end"
}

pub fn read_link(text: Str) -> Design? {
  words = text.split('_').list()
  [layout, chillers, chiller_kw, pumps, pump_flow, loads, pattern, tags, .., "end"] =
    words else return none

  // The jobs' word is optional, and is all that can come between the design's words and "end".
  jobs: Str? = match words[design_words..words.size - 1] {
    [] => none
    [word] => word
    else => return none
  }

  var hall_loads = List<HallLoad>(), exceptions = List<Site>()
  for load in loads.split('.') { hall_loads.push(try HallLoad.of(try load.to_int())) }
  if not (1 <= hall_loads.size <= max_halls) { return none }
  for tag in tags.split('.') {
    if not tag.is_empty() { exceptions.push(try Site.from_tag(tag)) }
  }

  var design = Design {
    layout: try Layout.from_name(layout),
    chillers: try MachineCount.of(try chillers.to_int()),
    chiller_kw: try Kilowatts.of(try chiller_kw.to_int()),
    pumps: try MachineCount.of(try pumps.to_int()),
    pump_flow: try LitersPerSecond.of(try pump_flow.to_int()),
    hall_loads,
    pattern: try Pattern.from_name(pattern),
    exceptions,
  }

  job_tags = jobs else return design
  items = build(design).items()
  for tag in job_tags.split('.') {
    design.jobs.push(try items.first_where(it => it.tag() == tag))
  }

  if has_possible_jobs(design) { design } else { none }
}
