// The trim, which takes out the valves that a maintainable plant doesn't need.
import ./design { Design, differs_only_in_valves }
import ./names { Site, Tee }
import ./pipework { build }
import ./review { plan_repair, review_plant }

// Takes valves off a maintainable design's mains until it needs every one that's left there.
// Another choice of valves might be smaller still.
pub fn trim_valves(design: Design) -> Design {
  claim is_maintainable(result)
  claim differs_only_in_valves(design, result)
  claim every site: Site {
    if result.has_valve(site) { design.has_valve(site) }
  }

  // A machine that could be shut off by its own inlet or outlet valve still can.
  claim every tee: Tee {
    own = Site { tee, arm: :branch }
    result.has_valve(own) == design.has_valve(own)
  }

  on_mains = build(design).valves().map(joint => joint.site).filter(site => site.arm != :branch)
  lean = design.with_valves(unneeded_valves(design, on_mains), false)
  if not is_maintainable(lean) { panic("only valves that no repair needs were taken out") }
  lean
}

pub fn is_maintainable(design: Design) -> Bool { review_plant(build(design)).is_maintainable() }

// Those of the valves that a maintainable design can do without, if they're tried in this order.
pub fn unneeded_valves(design: Design, sites: [Site]) -> List<Site> {
  claim every site in result { sites.has(site) }

  var lean = design, unneeded = List<Site>()
  for site in sites {
    trial = lean.without_valve(site)
    if not allows_repairs_near(trial, site) { continue }
    lean = trial
    unneeded.push(site)
  }

  unneeded
}

// Taking a valve out affects only the parts that it now lets water between, and their valves.
fn allows_repairs_near(design: Design, site: Site) -> Bool {
  plant = build(design)
  merged = plan_repair(plant, :part(:tee(site.tee)))
  merged.is_safe
    and merged.isolation.closed.all(joint => plan_repair(plant, :valve(joint.site)).is_safe)
}
