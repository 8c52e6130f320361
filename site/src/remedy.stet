// What the advice and the fix have in common.
import ./blueprint { calls_for_site }
import ./design { Design, kw_per_liter }
import ./names { Site, max_machines }
import ./remembered { is_given }

// The halls ask for just as much, the jobs are the same, and no machine or ring has gone or shrunk.
pub spec fn keeps_equipment(before: Design, after: Design) -> Bool {
  after.hall_loads == before.hall_loads
    and after.jobs == before.jobs
    and after.chillers >= before.chillers
    and after.chiller_kw >= before.chiller_kw
    and after.pumps >= before.pumps
    and after.pump_flow >= before.pump_flow
    and (after.layout == :ring or before.layout == :branching)
}

// No valve is taken out, and what's new has the pattern's. What's still missing keeps its own.
pub spec fn has_given_valves(before: Design, after: Design) -> Bool {
  every site: Site {
    if calls_for_site(after, site) {
      if is_given(before, site) { after.has_valve(site) }
    } else {
      after.has_valve(site) == before.has_valve(site)
    }
  }
}

// Machines are only made larger if there's no room for enough of the present size.
pub fn with_rings_and_spares(take design: Design, spares: Int = 1) -> Design {
  require 0 <= spares <= 1
  claim keeps_equipment(old design, result)
  claim result.pattern == (old design).pattern and result.exceptions == (old design).exceptions

  least_kw = design.load().ceil_div(max_machines - spares)
  design.layout = :ring
  design.chiller_kw = max(design.chiller_kw, least_kw)
  design.pump_flow = max(design.pump_flow, least_kw.ceil_div(kw_per_liter))
  design.chillers = max(design.chillers, design.chillers_needed() + spares)
  design.pumps = max(design.pumps, design.pumps_needed() + spares)
  design
}
