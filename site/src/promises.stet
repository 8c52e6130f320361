// What someone can count on, all the way from their design to its verdict and its schedule. These
// are worded by the harm to avoid, and not by how the code avoids it.
import ./blueprint { calls_for_part, calls_for_site, is_installed }
import ./cooling { Flow, is_intact, live_mains, total_through, total_to }
import ./design { Design, HallLoad }
import ./isolation { Isolation, isolates, items_inside }
import ./jobs { Job }
import ./names { Item, Site, Tee }
import ./outlook { Outage, judge }
import ./plant { Machine, Plant }
import ./review { Repair }
import ./survey { Survey }

spec fn calls_for(design: Design, item: Item) -> Bool {
  match item {
    :part(part) => calls_for_part(design, part)
    :valve(site) => design.has_valve(site) and calls_for_site(design, site)
  }
}

// No repair goes untried, and none is tried of something that isn't there.
pub proof fn every_repair_is_tried(survey: Survey, item: Item) {
  claim calls_for(survey.design, item)
    == any repair in survey.review.repairs { repair.item == item }

  prove calls_for(survey.design, item) == survey.plant.items().has(item) by { cases item }
}

// Whoever orders valves from the schedule gets one for each that the design has, and no others.
pub proof fn the_schedule_has_each_valve_once(survey: Survey, site: Site) {
  claim survey.entries.count(entry => entry.tag == site.tag())
    == if calls_for(survey.design, :valve(site)) { 1 } else { 0 }
}

// A plant is never passed above a line that says No, or failed when they all say Yes.
pub proof fn the_verdict_agrees_with_the_schedule(survey: Survey) {
  claim survey.review.is_maintainable() == every entry in survey.entries { entry.is_safe }
  claim survey.review.blocked.size == survey.entries.count(entry => not entry.is_safe)
}

// No hall counts on a machine that the plan lists as lost, or on one whose tee it lists.
pub proof fn nothing_lost_is_relied_on(survey: Survey, repair: Repair, flow: Flow) {
  require survey.review.repairs.has(repair) and repair.flows.has(flow)
  claim if items_inside(survey.plant, repair.isolation) returns lost {
    every unit in [flow.circuit.pump.unit, flow.circuit.chiller.unit, flow.circuit.cooler.unit] {
      not lost.has(:part(:machine(unit)))
        and not lost.has(:part(:tee(Tee { unit, end: :inlet })))
        and not lost.has(:part(:tee(Tee { unit, end: :outlet })))
    }
  }

  plant = survey.plant
  prove is_intact(plant, repair.isolation.lost, flow.circuit)
  prove every machine in [flow.circuit.pump, flow.circuit.chiller, flow.circuit.cooler] {
    is_installed(plant.parts, machine, machine.unit, machine.rating)
  }
}

// A Yes gives each hall its load, without anything that's inside the repair's valves or a job's.
pub proof fn a_yes_warms_no_hall(plant: Plant, jobs: [Job], repair: Repair, out: Isolation) {
  require out == repair.isolation or any job in jobs { job.isolation == out }
  claim if judge(plant, jobs, repair) returns outlook and outlook.now == :yes {
    Outage { lost, flows } = outlook.outage
    (every index, hall in plant.halls { total_to(flows, index) >= hall.load })
      and (every machine: Machine { total_through(flows, machine) <= machine.rating })
      and (every flow in flows { is_intact(plant, lost, flow.circuit) })
      and (every flow in flows {
        every machine in [flow.circuit.pump, flow.circuit.chiller, flow.circuit.cooler] {
          every part in [machine.part, machine.inlet, machine.outlet] { out.lost.get(part) != true }
        }
      })
  }
}

// No answer counts on water passing a valve that a job holds shut, and no Yes takes one out.
pub proof fn a_held_valve_stays_shut(plant: Plant, jobs: [Job], repair: Repair, job: Job) {
  require jobs.has(job) and isolates(plant, job.item, job.isolation)
  claim if judge(plant, jobs, repair) returns outlook {
    every joint in job.isolation.closed {
      not live_mains(plant, outlook.outage.lost).has(joint)
        and (outlook.now != :yes or repair.item != :valve(joint.site))
    }
  }
}

// However it's piped, a plant is never passed unless it could do without a chiller.
pub proof fn a_maintainable_plant_has_a_spare_chiller(survey: Survey) {
  require survey.review.is_maintainable()
  claim (survey.design.chillers - 1) * survey.design.chiller_kw
    >= survey.design.hall_loads.sum(kw => Int(kw))

  Survey { design, plant, review, .. } = survey
  item = Item.part(:machine(:chiller(0)))
  every_repair_is_tried(survey, item)
  if review.repairs.first_where(it => it.item == item) is some(repair) {
    prove repair.is_safe and repair.isolation.lost[plant.chillers[0].part]

    // With the first chiller out, all the cooling goes through the others.
    prove every flow in repair.flows { plant.chillers[1..].has(flow.circuit.chiller) }
    machines_carry_the_load(repair.flows, design.hall_loads, plant.chillers[1..], design.chiller_kw)
  }
}

// Nor unless it could do without a pump.
pub proof fn a_maintainable_plant_has_a_spare_pump(survey: Survey) {
  require survey.review.is_maintainable()
  claim (survey.design.pumps - 1) * (survey.design.pump_flow * 25)
    >= survey.design.hall_loads.sum(kw => Int(kw))

  Survey { design, plant, review, .. } = survey
  item = Item.part(:machine(:pump(0)))
  every_repair_is_tried(survey, item)
  if review.repairs.first_where(it => it.item == item) is some(repair) {
    prove repair.is_safe and repair.isolation.lost[plant.pumps[0].part]

    // With the first pump out, all the cooling goes through the others.
    prove every flow in repair.flows { plant.pumps[1..].has(flow.circuit.pump) }
    machines_carry_the_load(
      repair.flows,
      design.hall_loads,
      plant.pumps[1..],
      design.pump_flow * 25,
    )
  }
}

proof fn machines_carry_the_load(
  flows: [Flow],
  loads: [HallLoad],
  machines: [Machine],
  rating: Int,
) {
  require every hall, load in loads { total_to(flows, hall) >= load }
  require every machine in machines { total_through(flows, machine) <= rating }
  require every flow in flows { uses_one_of(flow, machines) }
  claim loads.sum(kw => Int(kw)) <= machines.size * rating

  halls_get_no_more_than_flows(flows, loads)
  machines_limit_flows(flows, machines, rating)
}

proof fn halls_get_no_more_than_flows(flows: [Flow], loads: [HallLoad]) {
  require every hall, load in loads { total_to(flows, hall) >= load }
  claim loads.sum(kw => Int(kw))
    <= flows.sum(flow => if flow.circuit.hall < loads.size { Int(flow.kw) } else { 0 })

  if loads.size > 0 { halls_get_no_more_than_flows(flows, loads[..loads.size - 1]) }
}

spec fn uses_one_of(flow: Flow, machines: [Machine]) -> Bool {
  machines.has(flow.circuit.pump) or machines.has(flow.circuit.chiller)
}

proof fn machines_limit_flows(flows: [Flow], machines: [Machine], rating: Int) {
  require every machine in machines { total_through(flows, machine) <= rating }
  claim flows.sum(flow => if uses_one_of(flow, machines) { Int(flow.kw) } else { 0 })
    <= machines.size * rating

  if machines.size > 0 { machines_limit_flows(flows, machines[1..], rating) }
}
