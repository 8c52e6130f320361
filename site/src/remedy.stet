// Suggests changes to a design. Each search starts from a plant that has everything, and takes back
// whatever turns out not to be needed. Its answer is then judged as any other design would be.
import ./design { Design, kw_per_liter }
import ./names { Item, Site, max_machines }
import ./pipework { build }
import ./plant { Plant }
import ./review { plan_repair, review_plant }

// The halls ask for just as much, and no machine or ring has gone or shrunk.
spec fn keeps_equipment(before: Design, after: Design) -> Bool {
  after.hall_loads == before.hall_loads
    and after.chillers >= before.chillers
    and after.chiller_kw >= before.chiller_kw
    and after.pumps >= before.pumps
    and after.pump_flow >= before.pump_flow
    and (after.layout == :ring or before.layout == :branching)
}

spec fn keeps_valves(before: Design, after: Design) -> Bool {
  every site: Site {
    if before.has_valve(site) { after.has_valve(site) }
  }
}

spec fn differs_only_in_valves(before: Design, after: Design) -> Bool {
  after == Design { ..before, exceptions: after.exceptions }
}

// The picked repair is possible, and so is every one that was before. What's new needn't be.
spec fn serves(before: Design, picked: Item, after: Design) -> Bool {
  allows(after, picked) and every item in build(before).items() {
    if allows(before, item) { allows(after, item) }
  }
}

// Nothing that was added can be taken back. The valves that a new machine or ring comes with are
// part of it.
spec fn has_nothing_to_spare(before: Design, picked: Item, after: Design) -> Bool {
  (every lesser: Design {
    if is_a_step_back(before, after, lesser) { not serves(before, picked, lesser) }
  })
    and (every site: Site {
      if after.has_valve(site) and not before.has_valve(site) {
        not serves(before, picked, with_valves(after, [site], false))
      }
    })
}

// `lesser` is `after` without one added machine, 1 kW or 1 L/s of added size, or the added rings.
spec fn is_a_step_back(before: Design, after: Design, lesser: Design) -> Bool {
  steps = (after.chillers - lesser.chillers)
    + (after.chiller_kw - lesser.chiller_kw)
    + (after.pumps - lesser.pumps)
    + (after.pump_flow - lesser.pump_flow)
    + Int(after.layout != lesser.layout)

  keeps_equipment(before, lesser)
    and keeps_equipment(lesser, after)
    and steps == 1
    and lesser.pattern == after.pattern
    and lesser.exceptions == after.exceptions
}

// Returns the design with what it needs for this repair to be done while running, and for the
// repairs that were possible to stay so.
pub fn allow_repair(design: Design, item: Item) -> Design {
  claim serves(design, item, result)
  claim has_nothing_to_spare(design, item, result)
  claim keeps_equipment(design, result) and keeps_valves(design, result)

  plant = build(design)
  wanted = [item] + plant.items().filter(other => plan_repair(plant, other).is_safe)
  equipped = with_equipment_for(design, item)

  // A valve never blocks another repair, so only those that need one have to be watched.
  equipped_plant = build(equipped)
  at_risk = wanted.filter(other => not plan_repair(equipped_plant, other).is_safe)
  added = valves_worth_trying(plant, equipped, item)
  var better = with_valves(equipped, added, true)
  for site in added {
    keep_if_it_allows(at_risk, with_valves(better, [site], false), edit better)
  }

  if not allows_all(better, wanted) {
    panic("valves round a repair and round all that's new allow it, and block nothing")
  }

  better
}

// Adds the machines and rings that no valves could make up for.
fn with_equipment_for(design: Design, item: Item) -> Design {
  claim keeps_equipment(design, result)
  claim result.pattern == design.pattern and result.exceptions == design.exceptions

  // The dearest things are the first to be taken back.
  var better = with_rings_and_spares(design)
  better.set_pattern(:double)
  keep_if_it_allows(
    [item],
    Design { ..better, chillers: design.chillers, chiller_kw: design.chiller_kw },
    edit better,
  )
  keep_if_it_allows(
    [item],
    Design { ..better, pumps: design.pumps, pump_flow: design.pump_flow },
    edit better,
  )
  keep_if_it_allows([item], Design { ..better, layout: design.layout }, edit better)
  Design { ..better, pattern: design.pattern, exceptions: design.exceptions }
}

// The empty sites nearest to the item, and those at new machines and pipes, which would otherwise
// let water between parts that were apart. They're in the order to do without them, so a new
// machine keeps valves of its own rather than some on the mains.
fn valves_worth_trying(before: Plant, equipped: Design, item: Item) -> List<Site> {
  claim every site in result { not equipped.has_valve(site) }

  complete = build(Design { ..equipped, pattern: :double, exceptions: [] })
  nearest = plan_repair(complete, item).isolation.closed.map(joint => joint.site)
  known = Set.of(before.joints.map(joint => joint.site) + nearest)
  fresh = complete.joints.map(joint => joint.site).filter(site => not known.has(site))
  sites = fresh.sorted_by(site => site.arm == :branch) + nearest
  sites.filter(site => not equipped.has_valve(site))
}

fn allows(design: Design, item: Item) -> Bool { plan_repair(build(design), item).is_safe }

fn allows_all(design: Design, items: [Item]) -> Bool {
  claim result == every item in items { allows(design, item) }

  plant = build(design)
  items.all(item => plan_repair(plant, item).is_safe)
}

fn keep_if_it_allows(items: [Item], take trial: Design, edit best: Design) {
  claim best == old trial or best == old best

  if allows_all(trial, items) { best = trial }
}

// Returns the design with what it needs for every repair. Nothing is taken out of it.
pub fn make_maintainable(design: Design) -> Design {
  claim is_maintainable(result)
  claim keeps_equipment(design, result) and keeps_valves(design, result)

  better = with_rings_and_spares(design)
  added = build(better).joints.filter(joint => not joint.has_valve).map(joint => joint.site)
  without_unneeded(with_valves(better, added, true), added)
}

// Takes valves out of a maintainable design until it needs every one that's left. Another choice of
// valves might be smaller still.
pub fn trim_valves(design: Design) -> Design {
  claim is_maintainable(result)
  claim differs_only_in_valves(design, result) and keeps_valves(result, design)

  // People expect a machine to have valves of its own, so those go last.
  sites = build(design).valves().map(joint => joint.site)
  without_unneeded(design, sites.sorted_by(site => site.arm == :branch))
}

fn is_maintainable(design: Design) -> Bool { review_plant(build(design)).is_maintainable() }

fn without_unneeded(design: Design, sites: [Site]) -> Design {
  claim is_maintainable(result)
  claim differs_only_in_valves(design, result) and keeps_valves(result, design)
  claim every site: Site {
    sites.has(site) or result.has_valve(site) == design.has_valve(site)
  }

  var lean = design
  for site in sites {
    trial = with_valves(lean, [site], false)
    if allows_repairs_near(trial, site) { lean = trial }
  }

  if not is_maintainable(lean) { panic("only valves that no repair needs were taken out") }
  lean
}

// Taking a valve out affects only the parts that it now lets water between, and their valves.
fn allows_repairs_near(design: Design, site: Site) -> Bool {
  plant = build(design)
  merged = plan_repair(plant, :part(:tee(site.tee)))
  merged.is_safe
    and merged.isolation.closed.all(joint => plan_repair(plant, :valve(joint.site)).is_safe)
}

fn with_valves(take design: Design, sites: [Site], is_fitted: Bool) -> Design {
  claim differs_only_in_valves(old design, result)
  claim every site: Site {
    result.has_valve(site) == if sites.has(site) { is_fitted } else { (old design).has_valve(site) }
  }

  for site in sites { design.set_valve(site, is_fitted) }
  design
}

// Machines are only made larger if there's no room for enough of the present size.
fn with_rings_and_spares(take design: Design) -> Design {
  claim keeps_equipment(old design, result)
  claim result.pattern == (old design).pattern and result.exceptions == (old design).exceptions

  least_kw = design.load().ceil_div(max_machines - 1)
  design.layout = :ring
  design.chiller_kw = max(design.chiller_kw, least_kw)
  design.pump_flow = max(design.pump_flow, least_kw.ceil_div(kw_per_liter))
  design.chillers = max(design.chillers, design.chillers_needed() + 1)
  design.pumps = max(design.pumps, design.pumps_needed() + 1)
  design
}
