// A design remembers the valves of parts that have been removed, so that a plus button or Ring can
// bring them back. This tells those apart from the valves that are drawn.
import ./blueprint { calls_for_site }
import ./design { Design, differs_only_in_valves }
import ./names { Site }
import ./sites { sites_of }

// The valve is drawn already, or else it's one that a new machine or ring would come with.
pub spec fn is_given(design: Design, site: Site) -> Bool {
  if calls_for_site(design, site) {
    design.has_valve(site)
  } else {
    Design { ..design, exceptions: [] }.has_valve(site)
  }
}

pub spec fn is_drawn_alike(a: Design, b: Design) -> Bool {
  differs_only_in_valves(a, b) and every site: Site {
    if calls_for_site(a, site) { a.has_valve(site) == b.has_valve(site) }
  }
}

// The same plant, to which a machine or a ring would be added with just the pattern's valves.
pub fn as_drawn(design: Design) -> Design {
  claim differs_only_in_valves(design, result)
  claim every site: Site { result.has_valve(site) == is_given(design, site) }

  remembering(design, [])
}

// The same plant, whose missing parts would come back with these exceptions in place of its own.
pub fn remembering(design: Design, exceptions: [Site]) -> Design {
  claim is_drawn_alike(design, result)
  claim every site: Site { calls_for_site(result, site) == calls_for_site(design, site) }
  claim every site: Site {
    result.exceptions.has(site)
      == if calls_for_site(design, site) { design.exceptions.has(site) } else { exceptions.has(site) }
  }

  sites = sites_of(design)
  shown = design.exceptions.filter(site => sites.has(site))
  Design { ..design, exceptions: shown + exceptions.filter(site => not sites.has(site)) }
}
