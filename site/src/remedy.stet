// What the advice and the fix both make, which is a design with things added and nothing taken out.
//
// A design remembers the valves of parts that have been removed, so that a plus button or Ring can
// bring them back. A remedy never brings them back, and never forgets those of a part that's still
// missing. The searches and the wording leave all of that to this module.
import ./blueprint { calls_for_site }
import ./design { Design, kw_per_liter }
import ./names { Site, max_machines }
import ./sites { no_site_is_lost, sites_of }

// The halls ask for just as much, the jobs are the same, and no machine or ring has gone or shrunk.
pub spec fn keeps_equipment(before: Design, after: Design) -> Bool {
  after.hall_loads == before.hall_loads
    and after.jobs == before.jobs
    and after.chillers >= before.chillers
    and after.chiller_kw >= before.chiller_kw
    and after.pumps >= before.pumps
    and after.pump_flow >= before.pump_flow
    and (after.layout == :ring or before.layout == :branching)
}

// A valve here is drawn already, or else the pattern would give one to a new machine or ring.
pub spec fn has_drawn_or_pattern_valve(design: Design, site: Site) -> Bool {
  if calls_for_site(design, site) {
    design.has_valve(site)
  } else {
    Design { ..design, exceptions: [] }.has_valve(site)
  }
}

// `after` is always the very design that someone would get. `extra_valves` are in the order fitted.
pub type Remedy {
  pub readonly before: Design,
  pub readonly after: Design,
  pub readonly extra_valves: List<Site>,
}
  claim keeps_equipment(@before, @after) and @after.pattern == @before.pattern
  // No valve is taken out, what's new has the pattern's, and all others are counted as extra.
  claim every site: Site {
    if calls_for_site(@after, site) {
      @after.has_valve(site)
        == (has_drawn_or_pattern_valve(@before, site) or @extra_valves.has(site))
    }
  }
  claim every site in @extra_valves {
    calls_for_site(@after, site) and not has_drawn_or_pattern_valve(@before, site)
  }
  // A part that's still missing would come back with the valves that it had.
  claim every site: Site {
    if not calls_for_site(@after, site) { @after.has_valve(site) == @before.has_valve(site) }
  }

// Gives `before` the machines and the layout of `equipped`, with no extra valves.
pub fn Remedy.new(before: Design, equipped: Design) -> Remedy {
  proved require keeps_equipment(before, equipped)
  claim result.before == before and result.extra_valves.is_empty()

  sites = sites_of(before)
  drawn = before.exceptions.filter(site => sites.has(site))
  remedy_from(before, Design { ..equipped, pattern: before.pattern, exceptions: drawn }, [])
}

// Fits an extra valve at each of these sites that hasn't got one.
pub fn Remedy.fit(edit self, sites: [Site]) {
  claim @before == old @before

  empty = sites.filter(site => not @after.has_valve(site))
  self = remedy_from(@before, @after.with_valves(empty, true), @extra_valves + empty)
}

pub fn Remedy.take_back_valves(edit self, sites: [Site]) {
  proved require every site in sites { @extra_valves.has(site) }
  claim @before == old @before

  left = @extra_valves.filter(site => not sites.has(site))
  self = remedy_from(@before, @after.with_valves(sites, false), left)
}

// Makes do with the machines and the layout of `lesser`.
pub fn Remedy.take_back_equipment(edit self, lesser: Design) {
  proved require keeps_equipment(@before, lesser) and keeps_equipment(lesser, @after)
  claim @before == old @before

  prove every site: Site {
    if calls_for_site(lesser, site) { calls_for_site(@after, site) }
  } by {
    no_site_is_lost(lesser, @after, site)
  }

  draft = Design { ..lesser, pattern: @after.pattern, exceptions: @after.exceptions }
  self = remedy_from(@before, draft, @extra_valves)
}

// What's drawn is as in the draft, and the valves of its missing parts are as they were before.
fn remedy_from(take before: Design, draft: Design, extra_valves: [Site]) -> Remedy {
  proved require keeps_equipment(before, draft) and draft.pattern == before.pattern
  proved require every site: Site {
    if calls_for_site(draft, site) {
      if has_drawn_or_pattern_valve(before, site) {
        draft.has_valve(site) and not extra_valves.has(site)
      } else {
        draft.has_valve(site) == extra_valves.has(site)
      }
    }
  }

  claim result.before == old before
  claim every site in result.extra_valves { extra_valves.has(site) }

  sites = sites_of(draft)
  drawn = draft.exceptions.filter(site => sites.has(site))
  remembered = before.exceptions.filter(site => not sites.has(site))
  after = Design { ..draft, exceptions: drawn + remembered }
  prove every site: Site { calls_for_site(after, site) == calls_for_site(draft, site) }
  Remedy { before, after, extra_valves: extra_valves.filter(site => sites.has(site)) }
}

// Machines are only made larger if there's no room for enough of the present size.
pub fn with_rings_and_spares(take design: Design, spares: Int = 1) -> Design {
  require 0 <= spares <= 1
  claim keeps_equipment(old design, result)
  claim result.pattern == (old design).pattern and result.exceptions == (old design).exceptions

  least_kw = design.load().ceil_div(max_machines - spares)
  design.layout = :ring
  design.chiller_kw = max(design.chiller_kw, least_kw)
  design.pump_flow = max(design.pump_flow, least_kw.ceil_div(kw_per_liter))
  design.chillers = max(design.chillers, design.chillers_needed() + spares)
  design.pumps = max(design.pumps, design.pumps_needed() + spares)
  design
}
