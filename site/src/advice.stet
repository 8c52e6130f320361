// The advice for one blocked repair. The search starts from a plant that has everything, and takes
// back whatever turns out not to be needed. Its answer is then judged as any other design would be.
import ./design { Design }
import ./names { Item, Site }
import ./pipework { build }
import ./plant { Plant }
import ./remedy { has_given_valves, keeps_equipment, with_rings_and_spares }
import ./remembered { as_drawn, is_drawn_alike, is_given, remembering }
import ./review { plan_repair }
import ./survey { Survey }

spec fn keeps_valves(before: Design, after: Design) -> Bool {
  every site: Site {
    if before.has_valve(site) { after.has_valve(site) }
  }
}

// The picked repair is possible, and so is every one that was before. What's new needn't be.
spec fn serves(before: Survey, picked: Item, after: Design) -> Bool {
  allows(after, picked) and every repair in before.review.repairs {
    if repair.is_safe { allows(after, repair.item) }
  }
}

// Nothing that was added can be taken back. The pattern's valves at a new machine or ring are part
// of it.
spec fn has_nothing_to_spare(before: Survey, picked: Item, after: Design) -> Bool {
  (every lesser: Design {
    if is_a_step_back(before.design, after, lesser) { not serves(before, picked, lesser) }
  })
    and (every site: Site {
      if after.has_valve(site) and not is_given(before.design, site) {
        not serves(before, picked, after.without_valve(site))
      }
    })
}

// `lesser` is `after` without one added machine, 1 kW or 1 L/s of added size, or the added rings.
spec fn is_a_step_back(before: Design, after: Design, lesser: Design) -> Bool {
  steps = (after.chillers - lesser.chillers)
    + (after.chiller_kw - lesser.chiller_kw)
    + (after.pumps - lesser.pumps)
    + (after.pump_flow - lesser.pump_flow)
    + Int(after.layout != lesser.layout)

  keeps_equipment(before, lesser)
    and keeps_equipment(lesser, after)
    and steps == 1
    and lesser.pattern == after.pattern
    and lesser.exceptions == after.exceptions
}

// Returns the design with what it needs for this repair to be done while running, and for the
// repairs that were possible to stay so.
pub fn allow_repair(survey: Survey, item: Item) -> Design {
  claim serves(survey, item, result)
  claim any alike: Design {
    is_drawn_alike(alike, result) and has_nothing_to_spare(survey, item, alike)
  }

  claim keeps_equipment(survey.design, result) and has_given_valves(survey.design, result)

  Survey { plant, review, .. } = survey
  design = as_drawn(survey.design)
  possible = review.repairs.filter(repair => repair.is_safe).map(repair => repair.item)
  equipped = with_equipment_for(design, item)

  // A valve never blocks a repair, so only those that new equipment blocks have to be watched.
  var watched: List<Item> = [item]
  if equipped != design { watched.append(blocked_among(equipped, possible)) }
  added = valves_worth_trying(plant, equipped, item)
  lean = pare_down(design, equipped.with_valves(added, true), added, watched)
  better = remembering(lean, survey.design.exceptions)
  prove every other in watched {
    other == item or any repair in review.repairs { repair.is_safe and repair.item == other }
  }

  prove is_drawn_alike(lean, better) and has_nothing_to_spare(survey, item, lean)
  if not allows_all(better, [item] + possible) {
    panic("valves round a repair and round all that's new allow it, and block nothing")
  }

  better
}

// Takes back what `after` adds to `before`, until the items' repairs need all that's left. Its
// added valves are at the sites in `added`, and the first of those are the first to go.
fn pare_down(before: Design, take after: Design, added: [Site], items: [Item]) -> Design {
  proved require keeps_equipment(before, after) and keeps_valves(before, after)
  proved require every site: Site {
    added.has(site) == (after.has_valve(site) and not before.has_valve(site))
  }

  claim keeps_equipment(before, result) and keeps_valves(before, result)
  claim result.pattern == (old after).pattern
  claim every lesser: Design {
    if is_a_step_back(before, result, lesser) {
      any item in items { not allows(lesser, item) }
    }
  }

  claim every site: Site {
    if result.has_valve(site) and not before.has_valve(site) {
      any item in items { not allows(result.without_valve(site), item) }
    }
  }

  loop {
    invariant every site: Site {
      if after.has_valve(site) { before.has_valve(site) or added.has(site) }
    }

    fitted = added.filter(site => after.has_valve(site))
    trials = fitted.map(site => after.without_valve(site)) + steps_back(before, after)
    after = trials.first_where(trial => allows_all(trial, items)) else return after
  }
}

fn steps_back(before: Design, after: Design) -> List<Design> {
  proved require keeps_equipment(before, after)
  claim every design: Design { result.has(design) == is_a_step_back(before, after, design) }

  var lesser = List<Design>()
  if after.layout != before.layout { lesser.push(Design { ..after, layout: before.layout }) }
  if after.chillers > before.chillers {
    lesser.push(Design { ..after, chillers: after.chillers - 1 })
  }

  if after.chiller_kw > before.chiller_kw {
    lesser.push(Design { ..after, chiller_kw: after.chiller_kw - 1 })
  }

  if after.pumps > before.pumps { lesser.push(Design { ..after, pumps: after.pumps - 1 }) }
  if after.pump_flow > before.pump_flow {
    lesser.push(Design { ..after, pump_flow: after.pump_flow - 1 })
  }

  lesser
}

// Adds the machines and rings that no valves could make up for.
fn with_equipment_for(design: Design, item: Item) -> Design {
  claim keeps_equipment(design, result)
  claim result.pattern == design.pattern and result.exceptions == design.exceptions

  // The dearest things are the first to be taken back, which are the spares.
  Design { chillers, chiller_kw, pumps, pump_flow, .. } = with_rings_and_spares(design, spares: 0)
  var better = with_rings_and_spares(design)
  better.set_pattern(:double)
  keep_if_it_allows(item, Design { ..better, chillers, chiller_kw }, edit better)
  keep_if_it_allows(item, Design { ..better, pumps, pump_flow }, edit better)
  keep_if_it_allows(item, Design { ..better, layout: design.layout }, edit better)
  Design { ..better, pattern: design.pattern, exceptions: design.exceptions }
}

// The empty sites nearest to the item, and those at new machines and pipes, which would otherwise
// let water between parts that were apart. They're in the order to do without them, so a new
// machine keeps valves of its own rather than some on the mains.
fn valves_worth_trying(before: Plant, equipped: Design, item: Item) -> List<Site> {
  claim every site in result { not equipped.has_valve(site) }

  complete = build(Design { ..equipped, pattern: :double, exceptions: [] })
  nearest = plan_repair(complete, item).isolation.closed.map(joint => joint.site)
  known = Set.of(before.joints.map(joint => joint.site) + nearest)
  fresh = complete.joints.map(joint => joint.site).filter(site => not known.has(site))
  sites = fresh.sorted_by(site => site.arm == :branch) + nearest
  sites.filter(site => not equipped.has_valve(site))
}

fn allows(design: Design, item: Item) -> Bool { plan_repair(build(design), item).is_safe }

fn allows_all(design: Design, items: [Item]) -> Bool {
  claim result == every item in items { allows(design, item) }

  plant = build(design)
  items.all(item => plan_repair(plant, item).is_safe)
}

fn blocked_among(design: Design, items: [Item]) -> List<Item> {
  claim every item in result { items.has(item) }

  plant = build(design)
  items.filter(item => not plan_repair(plant, item).is_safe)
}

fn keep_if_it_allows(item: Item, take trial: Design, edit best: Design) {
  claim best == old trial or best == old best

  if allows(trial, item) { best = trial }
}
