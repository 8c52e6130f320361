// The advice for one blocked repair. The search starts from a plant that has everything, and takes
// back whatever turns out not to be needed. Its answer is then judged as any other design would be.
import ./design { Design }
import ./names { Item, Site }
import ./pipework { build }
import ./plant { Plant }
import ./remedy { Remedy, keeps_equipment, with_rings_and_spares }
import ./review { plan_repair }
import ./survey { Survey }

// The picked repair is possible, and so is every one that was before. What's new needn't be.
spec fn serves(before: Survey, picked: Item, after: Design) -> Bool {
  allows(after, picked) and every repair in before.review.repairs {
    if repair.is_safe { allows(after, repair.item) }
  }
}

// Nothing that was added can be taken back. The pattern's valves at a new machine or ring are part
// of it.
spec fn has_nothing_to_spare(before: Survey, picked: Item, remedy: Remedy) -> Bool {
  (every lesser: Design {
    if is_a_step_back(before.design, remedy.after, lesser) { not serves(before, picked, lesser) }
  })
    and (every site in remedy.extra_valves {
      not serves(before, picked, remedy.after.without_valve(site))
    })
}

// `lesser` is `after` without one added machine, 1 kW or 1 L/s of added size, or the added rings.
spec fn is_a_step_back(before: Design, after: Design, lesser: Design) -> Bool {
  steps = (after.chillers - lesser.chillers)
    + (after.chiller_kw - lesser.chiller_kw)
    + (after.pumps - lesser.pumps)
    + (after.pump_flow - lesser.pump_flow)
    + Int(after.layout != lesser.layout)

  keeps_equipment(before, lesser)
    and keeps_equipment(lesser, after)
    and steps == 1
    and lesser.pattern == after.pattern
    and lesser.exceptions == after.exceptions
}

// Adds what the design needs for this repair to be done while running, and for the repairs that
// were possible to stay so.
pub fn allow_repair(survey: Survey, item: Item) -> Remedy {
  claim result.before == survey.design
  claim serves(survey, item, result.after)
  claim has_nothing_to_spare(survey, item, result)

  Survey { design, plant, review, .. } = survey
  possible = review.repairs.filter(repair => repair.is_safe).map(repair => repair.item)
  equipped = with_equipment_for(design, item)
  var remedy = Remedy(design, equipped)

  // A valve never blocks a repair, so only those that new equipment blocks have to be watched.
  var watched: List<Item> = [item]
  if equipped != design { watched.append(blocked_among(remedy.after, possible)) }
  remedy.fit(valves_worth_trying(plant, equipped, item))
  pare_down(edit remedy, watched)
  prove every other in watched {
    other == item or any repair in review.repairs { repair.is_safe and repair.item == other }
  }

  if not allows_all(remedy.after, [item] + possible) {
    panic("valves round a repair and round all that's new allow it, and block nothing")
  }

  remedy
}

// Takes back what a remedy adds, until the items' repairs need all that's left. The valves that
// were fitted first are the first to go.
fn pare_down(edit remedy: Remedy, items: [Item]) {
  claim remedy.before == old remedy.before
  claim every lesser: Design {
    if is_a_step_back(remedy.before, remedy.after, lesser) {
      any item in items { not allows(lesser, item) }
    }
  }

  claim every site in remedy.extra_valves {
    any item in items { not allows(remedy.after.without_valve(site), item) }
  }

  loop {
    Remedy { before, after, extra_valves } = remedy
    if extra_valves.first_where(it => allows_all(after.without_valve(it), items)) is some(site) {
      remedy.take_back_valves([site])
    } else {
      lesser = steps_back(before, after).first_where(it => allows_all(it, items)) else return
      remedy.take_back_equipment(lesser)
    }
  }
}

fn steps_back(before: Design, after: Design) -> List<Design> {
  proved require keeps_equipment(before, after)
  claim every design: Design { result.has(design) == is_a_step_back(before, after, design) }

  var lesser = List<Design>()
  if after.layout != before.layout { lesser.push(Design { ..after, layout: before.layout }) }
  if after.chillers > before.chillers {
    lesser.push(Design { ..after, chillers: after.chillers - 1 })
  }

  if after.chiller_kw > before.chiller_kw {
    lesser.push(Design { ..after, chiller_kw: after.chiller_kw - 1 })
  }

  if after.pumps > before.pumps { lesser.push(Design { ..after, pumps: after.pumps - 1 }) }
  if after.pump_flow > before.pump_flow {
    lesser.push(Design { ..after, pump_flow: after.pump_flow - 1 })
  }

  lesser
}

// Adds the machines and rings that no valves could make up for.
fn with_equipment_for(design: Design, item: Item) -> Design {
  claim keeps_equipment(design, result)
  claim result.pattern == design.pattern and result.exceptions == design.exceptions

  // The dearest things are the first to be taken back, which are the spares.
  Design { chillers, chiller_kw, pumps, pump_flow, .. } = with_rings_and_spares(design, spares: 0)
  var better = with_rings_and_spares(design)
  better.set_pattern(:double)
  keep_if_it_allows(item, Design { ..better, chillers, chiller_kw }, edit better)
  keep_if_it_allows(item, Design { ..better, pumps, pump_flow }, edit better)
  keep_if_it_allows(item, Design { ..better, layout: design.layout }, edit better)
  Design { ..better, pattern: design.pattern, exceptions: design.exceptions }
}

// The sites nearest to the item, and those at new machines and pipes, which would otherwise let
// water between parts that were apart. They're in the order to do without them, so a new machine
// keeps valves of its own rather than some on the mains.
fn valves_worth_trying(before: Plant, equipped: Design, item: Item) -> List<Site> {
  complete = build(Design { ..equipped, pattern: :double, exceptions: [] })
  nearest = plan_repair(complete, item).isolation.closed.map(joint => joint.site)
  known = Set.of(before.joints.map(joint => joint.site) + nearest)
  fresh = complete.joints.map(joint => joint.site).filter(site => not known.has(site))
  fresh.sorted_by(site => site.arm == :branch) + nearest
}

fn allows(design: Design, item: Item) -> Bool { plan_repair(build(design), item).is_safe }

fn allows_all(design: Design, items: [Item]) -> Bool {
  claim result == every item in items { allows(design, item) }

  plant = build(design)
  items.all(item => plan_repair(plant, item).is_safe)
}

fn blocked_among(design: Design, items: [Item]) -> List<Item> {
  claim every item in result { items.has(item) }

  plant = build(design)
  items.filter(item => not plan_repair(plant, item).is_safe)
}

fn keep_if_it_allows(item: Item, take trial: Design, edit best: Design) {
  claim best == old trial or best == old best

  if allows(trial, item) { best = trial }
}
